// The command: reads three surveys of one line.
import cli
import io
import system
import ./survey { Survey }

// Reads three surveys of one line. Each is a CSV file with the columns chainage_m, potential_mv and
// marker.
data Options {
  native: cli.File,  // potentials from before protection
  on: cli.File,      // this year's on potentials
  off: cli.File,     // this year's instant-off potentials
}

Options is cli.Cli {
  native as "--native FILE", on as "--on FILE", off as "--off FILE"
}

// Why a run stopped, with its exit code.
table Cause   | exit_code: u8 {
  bad_surveys | 1
  unreadable  | 2
}

data Failure { cause: Cause, message: Text }

fn load(file: cli.File) -> Survey {
  text = io.read_text(file.path()) catch e { fail Failure { cause: :unreadable, message: "{e}" } }
  survey.parse(text) catch e {
    fail Failure { cause: :bad_surveys, message: "{file.path()}: {e.message}" }
  }
}

fn run(options: Options) {
  for file in [options.native, options.on, options.off] {
    Console.print("{load(file).readings.size} readings")
  }
}

fn main() -> u8 {
  options = cli.read<Options>("shift-profile") catch e { return cli.report(e) }
  run(options) catch e {
    return io.report(e.cause.exit_code, "shift-profile: {system.unquoted_line(e.message)}")
  }

  0
}
