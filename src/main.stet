// The command: reads three surveys of one line, and prints or saves their profile, or lists its
// stretches.
import cli
import io
import system
import ./listing { Listing }
import ./listing_csv
import ./picture
import ./profile { Profile, Surveys }
import ./report
import ./survey { Survey }
import ./units { Meters }

type Step = Meters where it > 0, "must be more than 0"

// Draws a pipeline's on, off and native potentials as an SVG profile. Each survey is a CSV file
// with the columns chainage_m, potential_mv and marker.
data Options {
  native: cli.File,  // potentials from before protection
  on: cli.File,  // this year's on potentials
  off: cli.File,  // this year's instant-off potentials
  gap: Step = 10,  // readings further apart than this have a gap between them
  width: picture.Width = 1400,  // the picture's width
  out: cli.File?,  // save the picture here, and don't print it
  list: Bool,  // print a CSV list of the stretches in place of the picture
  halfway: Bool,  // extend short stretches halfway to the next off reading, if not hatched
}

Options is cli.Cli {
  native as "--native FILE",
  on as "--on FILE",
  off as "--off FILE",
  gap as "--gap METERS",
  width as "--width PIXELS",
  out as "-o --out FILE",
  list as "--list",
  halfway as "--halfway"
}

// Why a run stopped, with its exit code.
table Cause   | exit_code: u8 {
  bad_surveys | 1
  unreadable  | 2
  bad_options | 2
  unwritable  | 3
}

data Failure { cause: Cause, message: Text }

fn cannot_write(output: Str, error: io.Error) -> Failure {
  Failure { cause: :unwritable, message: "can't write the {output}: {error}" }
}

fn read_survey(file: cli.File) -> Text {
  io.read_text(file.path()) catch e { fail Failure { cause: :unreadable, message: "{e}" } }
}

// A file that ends in a digit may have lost the rest of its last number.
data Loaded { survey: Survey, ends_in_digit: Bool }

fn load(file: cli.File) -> Loaded {
  claim if succeeds {
    last read_survey(source) returned whole
      and source == file
      and result.ends_in_digit == (whole.size > 0 and '0' <= whole[whole.size - 1] <= '9')
  }

  text = read_survey(file)
  parsed = survey.parse(text) catch e {
    fail Failure { cause: :bad_surveys, message: "{file.path()}: {e.message}" }
  }

  Loaded { survey: parsed, ends_in_digit: text.bytes.last() is some(byte) and byte.is_digit() }
}

fn refuse_to_overwrite_surveys(options: Options) {
  out = options.out else return
  files = [options.native, options.on, options.off]
  for file in files {
    is_same = io.is_same_file(out.path(), file.path()) catch e {
      // Either name may be at fault. It's --out only if the surveys can be read.
      for input in files { _ = read_survey(input) }
      fail cannot_write("picture", e)
    }

    if is_same {
      fail Failure { cause: :bad_options, message: "--out is one of the surveys" }
    }
  }
}

fn warn(warnings: [Text]) {
  claim Log.line.calls.size == warnings.size

  for warning in warnings { Log.line("shift-profile: {system.unquoted_line(warning)}") }
}

fn run(options: Options) {
  // Each survey comes from its own option's file, and the gap and the ends are as asked for.
  claim before Profile.new(surveys, max_step, halfway) {
    max_step == options.gap.units
      and halfway == options.halfway
      and (any load(file) returned loaded {
        file == options.native and identical(loaded.survey, surveys.native)
      })
      and (any load(file) returned loaded {
        file == options.on and identical(loaded.survey, surveys.on)
      })
      and (any load(file) returned loaded {
        file == options.off and identical(loaded.survey, surveys.off)
      })
  }

  // What's drawn is the very profile that the rules were proved of.
  claim before picture.draw(drawn, _) { last Profile.new returned made and identical(made, drawn) }

  // So is what's listed, and that list is what's printed.
  claim before Listing.new(listed) { last Profile.new returned made and identical(made, listed) }
  claim before io.write_stdout(printed) {
    last Listing.new returned made
      and last listing_csv.write(written) returned csv
      and made == written
      and printed == csv.bytes
  }

  // The list waits until the picture that was asked for is saved.
  claim before io.write_stdout(_) { options.out is none or io.save_or_print returned _ }

  // No picture or list goes out until every lone marker has been reported.
  claim before io.save_or_print(_, _) {
    last Profile.new(surveys, _, _) returned _
      and last warn(lines) returned _
      and report.reports_lone_markers(lines, surveys)
  }

  claim before io.write_stdout(_) {
    last Profile.new(surveys, _, _) returned _
      and last warn(lines) returned _
      and report.reports_lone_markers(lines, surveys)
  }

  // The warnings are those of that same profile, so they agree with the picture's caution. Only
  // those about cut files come before them.
  claim before warn(lines) {
    last Profile.new returned made
      and last report.warnings(reported) returned due
      and identical(made, reported)
      and last report.cut_warnings returned cut
      and lines == cut + due
  }

  // Each of those is about the end of its own option's file.
  claim before report.cut_warnings(native, on, off) {
    (any load(file) returned loaded { file == options.native and loaded.ends_in_digit == native })
      and (any load(file) returned loaded { file == options.on and loaded.ends_in_digit == on })
      and (any load(file) returned loaded { file == options.off and loaded.ends_in_digit == off })
  }

  refuse_to_overwrite_surveys(options)
  (native, on, off) = (load(options.native), load(options.on), load(options.off))
  cut = report.cut_warnings(native.ends_in_digit, on.ends_in_digit, off.ends_in_digit)
  surveys = Surveys { native: native.survey, on: on.survey, off: off.survey }
  profile = Profile(surveys, options.gap.units, options.halfway) catch e {
    fail Failure { cause: :bad_surveys, message: report.describe_misaligned(e) }
  }

  warn(cut + report.warnings(profile))
  if not options.list or options.out is not none {
    svg = picture.draw(profile, options.width)
    io.save_or_print(options.out?.path(), add => add(svg)) catch e {
      fail cannot_write("picture", e)
    }
  }

  // This comes last, so that nothing is printed if the picture can't be saved.
  if options.list {
    io.write_stdout(listing_csv.write(Listing(profile))) catch e { fail cannot_write("list", e) }
  }
}

fn main() -> u8 {
  options = cli.read<Options>("shift-profile") catch e { return cli.report(e) }
  run(options) catch e {
    return io.report(e.cause.exit_code, "shift-profile: {system.unquoted_line(e.message)}")
  }

  0
}
