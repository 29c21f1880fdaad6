// The helpers for the tests in command/, which run the real main on a simulated machine.
import file_details
import io
import server/scenarios { CommandResult, run_command, write_file }
import ./chart { Chart, are_close }

pub const header = "chainage_m,potential_mv,marker\n"
pub const noted_header = "chainage_m,potential_mv,marker,note\n"
pub const surveys = "--native native.csv --on on.csv --off off.csv"

// The machine starts with three sound surveys, in which only the reading at 6 m is short.
pub fn with_surveys(scene: fn()) {
  scenarios.run(
    main,
    autostart: false,
    files: [
      ("native.csv", "{header}0,-600,A\n5,-600,\n10,-600,B\n"),
      ("on.csv", "{header}0,-900,A\n6,-900,\n12,-900,B\n"),
      ("off.csv", "{header}0,-700,A\n6,-699,\n12,-750,B\n"),
    ],
    scene,
  )
}

// Writes the three surveys from their rows, and runs the command on them.
pub fn run_on(native: Str, on: Str, off: Str, options: Str = "-o profile.svg") -> CommandResult {
  write_file("native.csv", "{header}{native}\n")
  write_file("on.csv", "{header}{on}\n")
  write_file("off.csv", "{header}{off}\n")
  run_command("{surveys} {options}")
}

// Runs the command with --list, and returns the lines under the header.
pub fn listed(native: Str, on: Str, off: Str, options: Str = "") -> List<Text> {
  result = run_on(native, on, off, "--list {options}")
  expect result.exit_code == 0 and result.stdout.ends_with("\n") and not result.stdout.has('\r')

  lines = result.stdout.lines()
  expect lines[0]
    == "status,rank,from_m,to_m,length_m,worst_m,shift_mv,native_mv,off_mv,on_mv,marker,offset_m"
  lines[1..].map(line => copy line)
}

// A run that saves its picture, with just these warnings.
pub fn warned(warnings: [Text]) -> CommandResult {
  CommandResult { stderr: warnings.map(warning => "shift-profile: {warning}\n").join("") }
}

// A run that stops with this message, and prints nothing else.
pub fn refused(message: Str, exit_code: Int = 1) -> CommandResult {
  CommandResult { exit_code, stderr: "shift-profile: {message}\n" }
}

// Returns the whole number of meters that's at this pixel.
pub fn meters(chart: Chart, x: F64) -> Int {
  List.filled_by(51, at => at).first_where(at => are_close(chart.x(1000 * at), x))
    else panic("{x} isn't at a whole meter")
}

// Returns each name that can be neither read nor written.
pub fn each_bad_name() -> Text {
  file_details.make_symlink("loop", "loop")
  io.make_folders("folder")
  each("loop", "loop/x", "x".repeat(300), "nowhere/x", "on.csv/x", "folder")
}
