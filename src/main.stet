// The command: reads three surveys of one line, and prints or saves their profile.
import cli
import io
import system
import ./picture
import ./profile { Profile, Surveys }
import ./report
import ./survey { Survey }
import ./units { Meters }

type Step = Meters where it > 0, "must be more than 0"

// Draws a pipeline's on, off and native potentials as an SVG profile. Each survey is a CSV file
// with the columns chainage_m, potential_mv and marker.
data Options {
  native: cli.File,             // potentials from before protection
  on: cli.File,                 // this year's on potentials
  off: cli.File,                // this year's instant-off potentials
  gap: Step = 10,               // readings further apart than this have a gap between them
  width: picture.Width = 1400,  // the picture's width
  out: cli.File?,               // save the picture here, and don't print it
}

Options is cli.Cli {
  native as "--native FILE",
  on as "--on FILE",
  off as "--off FILE",
  gap as "--gap METERS",
  width as "--width PIXELS",
  out as "-o --out FILE"
}

// Why a run stopped, with its exit code.
table Cause   | exit_code: u8 {
  bad_surveys | 1
  unreadable  | 2
  bad_options | 2
  unwritable  | 3
}

data Failure { cause: Cause, message: Text }

fn load(file: cli.File) -> Survey {
  text = io.read_text(file.path()) catch e { fail Failure { cause: :unreadable, message: "{e}" } }
  survey.parse(text) catch e {
    fail Failure { cause: :bad_surveys, message: "{file.path()}: {e.message}" }
  }
}

fn refuse_to_overwrite_surveys(options: Options) {
  out = options.out else return
  for file in [options.native, options.on, options.off] {
    is_same = io.is_same_file(out.path(), file.path()) catch e {
      fail Failure { cause: :unreadable, message: "{e}" }
    }

    if is_same {
      fail Failure { cause: :bad_options, message: "--out is one of the surveys" }
    }
  }
}

fn run(options: Options) {
  refuse_to_overwrite_surveys(options)
  surveys = Surveys { native: load(options.native), on: load(options.on), off: load(options.off) }
  profile = Profile(surveys, options.gap.units) catch e {
    fail Failure { cause: :bad_surveys, message: report.describe_misaligned(e) }
  }

  for warning in report.warnings(profile) {
    Log.line("shift-profile: {system.unquoted_line(warning)}")
  }

  svg = picture.draw(profile, options.width)
  io.save_or_print(options.out?.path(), add => add(svg)) catch e {
    fail Failure { cause: :unwritable, message: "can't write the picture: {e}" }
  }
}

fn main() -> u8 {
  options = cli.read<Options>("shift-profile") catch e { return cli.report(e) }
  run(options) catch e {
    return io.report(e.cause.exit_code, "shift-profile: {system.unquoted_line(e.message)}")
  }

  0
}
