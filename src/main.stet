// The command: reads three surveys of one line.
import cli
import io
import system
import ./profile { Profile, Surveys }
import ./report
import ./survey { Survey }
import ./units { Meters }

type Step = Meters where it > 0, "must be more than 0"

// Reads three surveys of one line. Each is a CSV file with the columns chainage_m, potential_mv and
// marker.
data Options {
  native: cli.File,  // potentials from before protection
  on: cli.File,      // this year's on potentials
  off: cli.File,     // this year's instant-off potentials
  gap: Step = 10,    // readings further apart than this have a gap between them
}

Options is cli.Cli {
  native as "--native FILE", on as "--on FILE", off as "--off FILE", gap as "--gap METERS"
}

// Why a run stopped, with its exit code.
table Cause   | exit_code: u8 {
  bad_surveys | 1
  unreadable  | 2
}

data Failure { cause: Cause, message: Text }

fn load(file: cli.File) -> Survey {
  text = io.read_text(file.path()) catch e { fail Failure { cause: :unreadable, message: "{e}" } }
  survey.parse(text) catch e {
    fail Failure { cause: :bad_surveys, message: "{file.path()}: {e.message}" }
  }
}

fn run(options: Options) {
  surveys = Surveys { native: load(options.native), on: load(options.on), off: load(options.off) }
  profile = Profile(surveys, options.gap.units) catch e {
    fail Failure { cause: :bad_surveys, message: report.describe_misaligned(e) }
  }

  for warning in report.warnings(profile) {
    Log.line("shift-profile: {system.unquoted_line(warning)}")
  }

  for found in profile.shortfalls { Console.print(report.describe_stretch(found.stretch)) }
}

fn main() -> u8 {
  options = cli.read<Options>("shift-profile") catch e { return cli.report(e) }
  run(options) catch e {
    return io.report(e.cause.exit_code, "shift-profile: {system.unquoted_line(e.message)}")
  }

  0
}
