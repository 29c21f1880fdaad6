// These tests run the real main on a simulated machine.
import file_details
import io
import server/scenarios { CommandResult, check_all_or_nothing, read_file, run_command, write_file }
import ./chart { Chart, are_close }

pub const header = "chainage_m,potential_mv,marker\n"
pub const noted_header = "chainage_m,potential_mv,marker,note\n"
pub const surveys = "--native native.csv --on on.csv --off off.csv"

// The machine starts with three sound surveys, in which only the reading at 6 m is short.
pub fn with_surveys(scene: fn()) {
  scenarios.run(
    main,
    autostart: false,
    files: [
      ("native.csv", "{header}0,-600,A\n5,-600,\n10,-600,B\n"),
      ("on.csv", "{header}0,-900,A\n6,-900,\n12,-900,B\n"),
      ("off.csv", "{header}0,-700,A\n6,-699,\n12,-750,B\n"),
    ],
    scene,
  )
}

// Writes the three surveys from their rows, and runs the command on them.
pub fn run_on(native: Str, on: Str, off: Str, options: Str = "-o profile.svg") -> CommandResult {
  write_file("native.csv", "{header}{native}\n")
  write_file("on.csv", "{header}{on}\n")
  write_file("off.csv", "{header}{off}\n")
  run_command("{surveys} {options}")
}

// Runs the command with --list, and returns the lines under the header.
pub fn listed(native: Str, on: Str, off: Str, options: Str = "") -> List<Text> {
  result = run_on(native, on, off, "--list {options}")
  expect result.exit_code == 0 and result.stdout.ends_with("\n") and not result.stdout.has('\r')

  lines = result.stdout.lines()
  expect lines[0]
    == "status,rank,from_m,to_m,length_m,worst_m,shift_mv,native_mv,off_mv,on_mv,marker,offset_m"
  lines[1..].map(line => copy line)
}

// A run that saves its picture, with just these warnings.
pub fn warned(warnings: [Text]) -> CommandResult {
  CommandResult { stderr: warnings.map(warning => "shift-profile: {warning}\n").join("") }
}

// A run that stops with this message, and prints nothing else.
pub fn refused(message: Str, exit_code: Int = 1) -> CommandResult {
  CommandResult { exit_code, stderr: "shift-profile: {message}\n" }
}

// Returns the whole number of meters that's at this pixel.
pub fn meters(chart: Chart, x: F64) -> Int {
  List.filled_by(51, at => at).first_where(at => are_close(chart.x(1000 * at), x))
    else panic("{x} isn't at a whole meter")
}

// Returns each name that can be neither read nor written.
pub fn each_bad_name() -> Text {
  file_details.make_symlink("loop", "loop")
  io.make_folders("folder")
  each("loop", "loop/x", "x".repeat(300), "nowhere/x", "on.csv/x", "folder")
}

test "prints the picture, or saves the same one" with scenarios {
  with_surveys(() => {
    printed = run_command(surveys)
    expect printed.exit_code == 0 and printed.stderr == "" and printed.stdout.starts_with("<svg ")
    expect run_command("{surveys} -o profile.svg") == CommandResult {}
    expect read_file("profile.svg") == printed.stdout
    expect run_command("{surveys} -o nowhere/profile.svg").exit_code == 3
  })
}

// The native wheel read half the distance. The off survey has a gap from 20 to 40 m.
test "the picture shows the files' own numbers, by its labeled scales" with scenarios {
  with_surveys(() => {
    write_file("native.csv", "{header}100,-600,A\n110,-640,\n115,,Old\n120,-620,\n125,-600,B\n")
    write_file("on.csv", "{header}1,-900,A\n11,-950,\n51,-920,B\n")
    write_file("off.csv", "{header}0,-700,A\n10,-719,\n20,-700,\n40,-690,\n50,-780,B\n")
    chart = Chart(run_command("{surveys} --width 2000").stdout)
    expect chart.svg.get("width") == "2000"

    expect_trace(chart, "Native, aligned", [[(0, -600), (20, -640), (40, -620), (50, -600)]])
    expect_trace(chart, "100 mV from native", [[(0, -700), (20, -740), (40, -720), (50, -700)]])
    expect_trace(chart, "On", [[(0, -900), (10, -950)], [(50, -920)]])
    expect_trace(chart, "Instant off", [
      [(0, -700), (10, -719), (20, -700)],
      [(40, -690), (50, -780)],
    ])

    expect chart.bands("shortfall")
        .map(band => (meters(chart, band.area.left), meters(chart, band.area.right), band.title))
      == [
        (40, 40, "Short at 40 m, least shift 70 mV"),
        (10, 20, "Short from 10 to 20 m, least shift 60 mV"),
      ]
    expect chart.bands("unknown")
        .map(band => (meters(chart, band.area.left), meters(chart, band.area.right)))
      == [(20, 40)]
    expect chart.ticks().map(tick => (meters(chart, tick.x), tick.label?.1, tick.is_hollow))
      == [(0, "A", false), (30, "Old", true), (50, "B", false)]
  })
}

const golden_picture: [u8] = embed "golden/profile.svg"

test "a picture with a little of everything is the same, byte for byte" with scenarios {
  with_surveys(() => {
    result = run_on(
      "100,-600,A\n105,-600,\n108,,Old fence\n110,-600,\n115,-600,\n120,-600,B",
      "0,-900,A\n10,-900,\n20,-900,\n30,-900,\n40,-900,B",
      "0,-750,A\n4,-699,\n6,-750,\n10,-600,\n12,-640,\n28,-750,\n32,-699,\n36,-3001,\n40,-750,B",
      "--width 1100",
    )
    expect result.exit_code == 0 and result.stdout == golden_picture.utf8_lossy()
    expect result.stderr.contains("marker Old fence at 16 m is only in the native survey")
  })
}

fn expect_trace(chart: Chart, key: Str, pieces: [List<(Int, Int)>]) {
  drawn = chart.trace(key)
  expect drawn.map(piece => piece.size) == pieces.map(piece => piece.size)
  for i, piece in pieces {
    for j, (at, potential) in piece { expect drawn[i][j].is_at(chart.spot(1000 * at, potential)) }
  }
}

test "a picture is saved whole or not at all" with scenarios {
  with_surveys(() => check_all_or_nothing("{surveys} -o profile.svg"))
}

test "never saves over a survey" with scenarios {
  with_surveys(() => {
    expect run_command("{surveys} -o ./{each("native", "on", "off")}.csv")
      == refused("--out is one of the surveys", exit_code: 2)
  })
}

test "a gap is more than 10 m, unless --gap says otherwise" with scenarios {
  with_surveys(() => {
    write_file("off.csv", "{header}0,-600,A\n10,-600,\n20.001,-600,B\n")
    expect short_titles(run_command(surveys).stdout)
      == ["Short from 0 to 10 m, least shift 0 mV", "Short at 20.001 m, least shift 0 mV"]
    expect short_titles(run_command("{surveys} --gap 10.001").stdout)
      == ["Short from 0 to 20.001 m, least shift 0 mV"]
  })
}

fn short_titles(svg: Str) -> List<Text> { Chart(svg).bands("shortfall").map(band => band.title) }

test "--width is from 1,100 to 1,000,000" with scenarios {
  with_surveys(() => {
    expect Chart(run_command(surveys).stdout).svg.get("width") == "1400"
    expect run_command("{surveys} --width {each(1100, 1_000_000)} -o profile.svg")
      == CommandResult {}
    result = run_command("{surveys} --width {each(1099, 1_000_001)}")
    expect result.exit_code == 2 and result.stdout == "" and result.stderr.contains("--width")
  })
}

test "--gap decides which readings have a native potential" with scenarios {
  with_surveys(() => {
    write_file("native.csv", "{header}0,-600,A\n10.001,-600,B\n")
    expect run_command(surveys).stderr
      == "shift-profile: the shift is unknown from 0 to 12 m, for lack of native or off readings\n"
    expect run_command("{surveys} --gap 10.001").stderr == ""
    expect run_command("{surveys} --gap 0").exit_code == 2
  })
}

test "an --out that can't be looked up is a picture that can't be written" with scenarios {
  with_surveys(() => {
    name = "{"x".repeat(296)}.svg"
    result = run_command("{surveys} -o {name}")
    expect result.exit_code == 3 and result.stdout == ""
    expect result.stderr.starts_with("shift-profile: can't write the picture: \"{name}")
  })
}

test "a bad --out exits with 3, whatever is wrong with it" with scenarios {
  with_surveys(() => {
    name = each_bad_name()
    result = run_command("{surveys} -o {name}")
    expect result.exit_code == 3 and result.stdout == ""
    expect result.stderr.starts_with("shift-profile: can't write the picture: \"{name}")
  })
}

test "no list is printed if the picture can't be saved" with scenarios {
  with_surveys(() => {
    result = run_command("{surveys} --list --out {each_bad_name()}")
    expect result.exit_code == 3 and result.stdout == ""
    expect result.stderr.starts_with("shift-profile: can't write the picture: ")
  })
}
