// These tests run the real main on a simulated machine.
import file_details
import io
import server/scenarios { CommandResult, check_all_or_nothing, read_file, run_command, write_file }
import ./chart { Chart, are_close }

pub const header = "chainage_m,potential_mv,marker\n"
pub const noted_header = "chainage_m,potential_mv,marker,note\n"
pub const surveys = "--native native.csv --on on.csv --off off.csv"

// The machine starts with three sound surveys, in which only the reading at 6 m is short.
pub fn with_surveys(scene: fn()) {
  scenarios.run(
    main,
    autostart: false,
    files: [
      ("native.csv", "{header}0,-600,A\n5,-600,\n10,-600,B\n"),
      ("on.csv", "{header}0,-900,A\n6,-900,\n12,-900,B\n"),
      ("off.csv", "{header}0,-700,A\n6,-699,\n12,-750,B\n"),
    ],
    scene,
  )
}

// Writes the three surveys from their rows, and runs the command on them.
pub fn run_on(native: Str, on: Str, off: Str, options: Str = "-o profile.svg") -> CommandResult {
  write_file("native.csv", "{header}{native}\n")
  write_file("on.csv", "{header}{on}\n")
  write_file("off.csv", "{header}{off}\n")
  run_command("{surveys} {options}")
}

// Runs the command with --list, and returns the lines under the header.
pub fn listed(native: Str, on: Str, off: Str, options: Str = "") -> List<Text> {
  result = run_on(native, on, off, "--list {options}")
  expect result.exit_code == 0 and result.stdout.ends_with("\n") and not result.stdout.has('\r')

  lines = result.stdout.lines()
  expect lines[0]
    == "status,rank,from_m,to_m,length_m,worst_m,shift_mv,native_mv,off_mv,on_mv,marker,offset_m"
  lines[1..].map(line => copy line)
}

// A run that saves its picture, with just these warnings.
pub fn warned(warnings: [Text]) -> CommandResult {
  CommandResult { stderr: warnings.map(warning => "shift-profile: {warning}\n").join("") }
}

// A run that stops with this message, and prints nothing else.
pub fn refused(message: Str, exit_code: Int = 1) -> CommandResult {
  CommandResult { exit_code, stderr: "shift-profile: {message}\n" }
}

// Returns the whole number of meters that's at this pixel.
fn meters(chart: Chart, x: F64) -> Int {
  List.filled_by(51, at => at).first_where(at => are_close(chart.x(1000 * at), x))
    else panic("{x} isn't at a whole meter")
}

// Returns each name that can be neither read nor written.
pub fn each_bad_name() -> Text {
  file_details.make_symlink("loop", "loop")
  io.make_folders("folder")
  each("loop", "loop/x", "x".repeat(300), "nowhere/x", "on.csv/x", "folder")
}

test "prints the picture, or saves the same one" with scenarios {
  with_surveys(() => {
    printed = run_command(surveys)
    expect printed.exit_code == 0 and printed.stderr == "" and printed.stdout.starts_with("<svg ")
    expect run_command("{surveys} -o profile.svg") == CommandResult {}
    expect read_file("profile.svg") == printed.stdout
    expect run_command("{surveys} -o nowhere/profile.svg").exit_code == 3
  })
}

// The native wheel read half the distance. The off survey has a gap from 20 to 40 m.
test "the picture shows the files' own numbers, by its labeled scales" with scenarios {
  with_surveys(() => {
    write_file("native.csv", "{header}100,-600,A\n110,-640,\n115,,Old\n120,-620,\n125,-600,B\n")
    write_file("on.csv", "{header}1,-900,A\n11,-950,\n51,-920,B\n")
    write_file("off.csv", "{header}0,-700,A\n10,-719,\n20,-700,\n40,-690,\n50,-780,B\n")
    chart = Chart(run_command("{surveys} --width 2000").stdout)
    expect chart.svg.get("width") == "2000"

    expect_trace(chart, "Native, aligned", [[(0, -600), (20, -640), (40, -620), (50, -600)]])
    expect_trace(chart, "100 mV from native", [[(0, -700), (20, -740), (40, -720), (50, -700)]])
    expect_trace(chart, "On", [[(0, -900), (10, -950)], [(50, -920)]])
    expect_trace(chart, "Instant off", [
      [(0, -700), (10, -719), (20, -700)],
      [(40, -690), (50, -780)],
    ])

    expect chart.bands("shortfall")
        .map(band => (meters(chart, band.area.left), meters(chart, band.area.right), band.title))
      == [
        (40, 40, "Short at 40 m, least shift 70 mV"),
        (10, 20, "Short from 10 to 20 m, least shift 60 mV"),
      ]
    expect chart.bands("unknown")
        .map(band => (meters(chart, band.area.left), meters(chart, band.area.right)))
      == [(20, 40)]
    expect chart.ticks().map(tick => (meters(chart, tick.x), tick.label?.1, tick.is_hollow))
      == [(0, "A", false), (30, "Old", true), (50, "B", false)]
  })
}

const golden_picture: [u8] = embed "golden/profile.svg"

test "a picture with a little of everything is the same, byte for byte" with scenarios {
  with_surveys(() => {
    result = run_on(
      "100,-600,A\n105,-600,\n108,,Old fence\n110,-600,\n115,-600,\n120,-600,B",
      "0,-900,A\n10,-900,\n20,-900,\n30,-900,\n40,-900,B",
      "0,-750,A\n4,-699,\n6,-750,\n10,-600,\n12,-640,\n28,-750,\n32,-699,\n36,-3001,\n40,-750,B",
      "--width 1100",
    )
    expect result.exit_code == 0 and result.stdout == golden_picture.utf8_lossy()
    expect result.stderr.contains("marker Old fence at 16 m is only in the native survey")
  })
}

fn expect_trace(chart: Chart, key: Str, pieces: [List<(Int, Int)>]) {
  drawn = chart.trace(key)
  expect drawn.map(piece => piece.size) == pieces.map(piece => piece.size)
  for i, piece in pieces {
    for j, (at, potential) in piece { expect drawn[i][j].is_at(chart.spot(1000 * at, potential)) }
  }
}

test "a picture is saved whole or not at all" with scenarios {
  with_surveys(() => check_all_or_nothing("{surveys} -o profile.svg"))
}

test "never saves over a survey" with scenarios {
  with_surveys(() => {
    expect run_command("{surveys} -o ./{each("native", "on", "off")}.csv")
      == refused("--out is one of the surveys", exit_code: 2)
  })
}

test "a gap is more than 10 m, unless --gap says otherwise" with scenarios {
  with_surveys(() => {
    write_file("off.csv", "{header}0,-600,A\n10,-600,\n20.001,-600,B\n")
    expect short_titles(run_command(surveys).stdout)
      == ["Short from 0 to 10 m, least shift 0 mV", "Short at 20.001 m, least shift 0 mV"]
    expect short_titles(run_command("{surveys} --gap 10.001").stdout)
      == ["Short from 0 to 20.001 m, least shift 0 mV"]
  })
}

fn short_titles(svg: Str) -> List<Text> { Chart(svg).bands("shortfall").map(band => band.title) }

test "--width is from 1,100 to 1,000,000" with scenarios {
  with_surveys(() => {
    expect Chart(run_command(surveys).stdout).svg.get("width") == "1400"
    expect run_command("{surveys} --width {each(1100, 1_000_000)} -o profile.svg")
      == CommandResult {}
    result = run_command("{surveys} --width {each(1099, 1_000_001)}")
    expect result.exit_code == 2 and result.stdout == "" and result.stderr.contains("--width")
  })
}

test "--gap decides which readings have a native potential" with scenarios {
  with_surveys(() => {
    write_file("native.csv", "{header}0,-600,A\n10.001,-600,B\n")
    expect run_command(surveys).stderr
      == "shift-profile: the shift is unknown from 0 to 12 m, for lack of native or off readings\n"
    expect run_command("{surveys} --gap 10.001").stderr == ""
    expect run_command("{surveys} --gap 0").exit_code == 2
  })
}

test "an --out that can't be looked up is a picture that can't be written" with scenarios {
  with_surveys(() => {
    name = "{"x".repeat(296)}.svg"
    result = run_command("{surveys} -o {name}")
    expect result.exit_code == 3 and result.stdout == ""
    expect result.stderr.starts_with("shift-profile: can't write the picture: \"{name}")
  })
}

test "a bad --out exits with 3, whatever is wrong with it" with scenarios {
  with_surveys(() => {
    name = each_bad_name()
    result = run_command("{surveys} -o {name}")
    expect result.exit_code == 3 and result.stdout == ""
    expect result.stderr.starts_with("shift-profile: can't write the picture: \"{name}")
  })
}

test "--list prints the short and unknown stretches in place of the picture" with scenarios {
  with_surveys(() => {
    expect listed(
      "0,-600,A\n10,-600,\n20,-600,\n30,-600,\n35,,B\n40,-600,\n45,-600,",
      "0,-900,A\n10,-900,\n20,-900,\n35,,B\n40,-900,\n45,-900,",
      "0,-750,A\n5,-680,\n10,-640,\n15,-699,\n20,-700,\n35,,B\n40,-750,\n45,-750,",
    )
      == [
        "short,1,5,15,10,10,40,-600,-640,-900,A,10",
        "unknown,,20,40,20,,,,,,B,-15",
        "total short,,,,10,,,,,,,",
        "total unknown,,,,20,,,,,,,",
        "whole line,,0,45,45,,,,,,,",
      ]
    expect run_command("{surveys} --list").stderr
      == "shift-profile: the shift is unknown from 20 to 40 m, for lack of native or off readings\n"
  })
}

test "a protected line lists only its totals, and --out saves the picture too" with scenarios {
  with_surveys(() => {
    expect listed(
      "97.5,-600,\n100,-600,A\n110,-600,B",
      "0,-900,A\n10,-900,B",
      "0,-700,A\n10,-750,B",
      "--out p.svg",
    ) == ["total short,,,,0,,,,,,,", "total unknown,,,,0,,,,,,,", "whole line,,-2.5,10,12.5,,,,,,,"]
    expect read_file("p.svg") == run_command(surveys).stdout
  })
}

test "the list and the picture rank the stretches alike" with scenarios {
  with_surveys(() => {
    expect listed(
      "0,-600,A\n10,-600,\n20,-600,B",
      "0,-900,A\n10,-900,\n20,-900,B",
      "0,-650,A\n2,-750,\n4,-650,\n6,-750,\n8,-660,\n10,-650,\n12,-750,\n14,-590,\n16,-750,\n"
        + "18,-699,\n20,-699,B",
    )
      == [
        "short,3,0,0,0,0,50,-600,-650,-900,A,0",
        "short,4,4,4,0,4,50,-600,-650,-900,A,4",
        "short,2,8,10,2,10,50,-600,-650,-900,A,10",
        "short,1,14,14,0,14,-10,-600,-590,-900,B,-6",
        "short,5,18,20,2,18,99,-600,-699,-900,B,-2",
        "total short,,,,4,,,,,,,",
        "total unknown,,,,0,,,,,,,",
        "whole line,,0,20,20,,,,,,,",
      ]
    ranks = Chart(run_command(surveys).stdout).ranks()
    expect ranks.sorted_by(rank => rank.area.left).map(rank => rank.number) == [3, 4, 2, 1, 5]
  })
}

// The shift is 49.75 mV at 2.5 m, and 49.25 mV at 7.5 m.
test "the worst reading is the first with the least rounded shift" with scenarios {
  with_surveys(() => {
    expect listed(
      "100,-600,A\n108,-601,B",
      "50,-900,A\n59,-903,B",
      "0,-750,A\n2.5,-650,\n7.5,-650,\n10,-750,B",
    )
      == [
        "short,1,2.5,7.5,5,2.5,49,-601,-650,-901,A,2.5",
        "total short,,,,5,,,,,,,",
        "total unknown,,,,0,,,,,,,",
        "whole line,,0,10,10,,,,,,,",
      ]
  })
}

// The native potential is -600.5 mV at 5 m.
test "a shift of 99.5 mV is listed as 99, here from a spreadsheet's export" with scenarios {
  with_surveys(() => {
    write_file(
      "native.csv",
      "\u{feff}Marker, Chainage_m,note,Potential_mV\r\n B ,110,wet,-601\r\n,,,\r\nA,100,,-600\r\n",
    )
    write_file("on.csv", "{header}0,-900,A\n10,-900,B\n")
    write_file("off.csv", "{header}0,-700,A\n5,-700,\n10,-701,B\n")
    result = run_command("{surveys} --list")
    expect result.exit_code == 0
    expect result.stdout.lines()[1..] == [
      "short,1,5,5,0,5,99,-601,-700,-900,A,5",
      "total short,,,,0,,,,,,,",
      "total unknown,,,,0,,,,,,,",
      "whole line,,0,10,10,,,,,,,",
    ]
  })
}

// The on survey has a gap there, so on_mv is blank.
test "a spot is found from the off survey's nearest marker, whose name is whole" with scenarios {
  with_surveys(() => {
    valve = `"Valve 12"", north side of the road"`
    expect listed(
      "0,-600,A\n10,-600,\n14,,Old fence\n20,-600,\n30,-600,B",
      "0,-900,A\n16,,Flag\n30,-900,B",
      "0,-750,A\n10,-750,\n15.125,-620,\n20,-750,\n22,,valve\n22,,{valve}\n30,-750,B",
    )
      == [
        "short,1,15.125,15.125,0,15.125,20,-600,-620,,{valve},-6.875",
        "total short,,,,0,,,,,,,",
        "total unknown,,,,0,,,,,,,",
        "whole line,,0,30,30,,,,,,,",
      ]
    expect run_command("{surveys} --list").stderr == run_command(surveys).stderr
  })
}

test "rows that begin at one spot are in order of their ends" with scenarios {
  with_surveys(() => {
    expect listed(
      "-20,-600,\n-15,-600,\n-10,-600,\n-5,-600,\n0,-600,A\n5,-600,\n10,-600,\n15,-600,\n"
        + "20,-600,B\n25,-600,\n30,-600,\n35,-600,",
      "0,-900,A\n5,-900,\n10,-900,\n15,-900,\n20,-900,B",
      "0,-650,A\n15,-630,\n20,-660,B",
      "--gap 5",
    )
      == [
        "unknown,,-20,0,20,,,,,,A,-20",
        "short,2,0,0,0,0,50,-600,-650,-900,A,0",
        "unknown,,0,15,15,,,,,,A,0",
        "short,1,15,20,5,15,30,-600,-630,-900,B,-5",
        "unknown,,20,35,15,,,,,,B,0",
        "total short,,,,5,,,,,,,",
        "total unknown,,,,50,,,,,,,",
        "whole line,,-20,35,55,,,,,,,",
      ]
  })
}

test "no list is printed if the picture can't be saved" with scenarios {
  with_surveys(() => {
    result = run_command("{surveys} --list --out {each_bad_name()}")
    expect result.exit_code == 3 and result.stdout == ""
    expect result.stderr.starts_with("shift-profile: can't write the picture: ")
  })
}

test "--halfway lets a short stretch reach halfway to the next off readings" with scenarios {
  with_surveys(() => {
    (native, on) = ("0,-600,A\n10,-600,B", "0,-900,A\n10,-900,B")
    off = "0,-750,A\n4,-650,\n10,-750,B"
    others: List<Text> = ["total unknown,,,,0,,,,,,,", "whole line,,0,10,10,,,,,,,"]
    expect listed(native, on, off, "--halfway")
      == ["short,1,2,7,5,4,50,-600,-650,-900,A,4", "total short,,,,5,,,,,,,"] + others
    expect listed(native, on, off)
      == ["short,1,4,4,0,4,50,-600,-650,-900,A,4", "total short,,,,0,,,,,,,"] + others
    expect listed(native, on, "0,-700,A\n10,-750,B", "--halfway")
      == ["total short,,,,0,,,,,,,"] + others
  })
}

test "--halfway is in the help, and takes no value" with scenarios {
  with_surveys(() => {
    expect run_command("--help").stdout.lines().any(line => {
      line.starts_with("  --halfway ") and line.contains("halfway to the next off reading")
    })

    expect run_command("{surveys} --halfway{each(" 5", "=5")}").exit_code == 2
  })
}

// Without --halfway, the stretch at 0 m is ranked before the one at 4 m.
test "with --halfway, the outermost ends stay, and ties go by the new lengths" with scenarios {
  with_surveys(() => {
    expect listed(
      "0,-600,A\n10,-600,\n20,-600,B",
      "0,-900,A\n10,-900,\n20,-900,B",
      "0,-650,A\n2,-750,\n4,-650,\n6,-750,\n8,-660,\n10,-650,\n12,-750,\n14,-590,\n16,-750,\n"
        + "18,-699,\n20,-699,B",
      "--halfway",
    )
      == [
        "short,4,0,1,1,0,50,-600,-650,-900,A,0",
        "short,3,3,5,2,4,50,-600,-650,-900,A,4",
        "short,2,7,11,4,10,50,-600,-650,-900,A,10",
        "short,1,13,15,2,14,-10,-600,-590,-900,B,-6",
        "short,5,17,20,3,18,99,-600,-699,-900,B,-2",
        "total short,,,,12,,,,,,,",
        "total unknown,,,,0,,,,,,,",
        "whole line,,0,20,20,,,,,,,",
      ]
    ranks = Chart(run_command("{surveys} --halfway").stdout).ranks()
    expect ranks.sorted_by(rank => rank.area.left).map(rank => rank.number) == [4, 3, 2, 1, 5]
  })
}

test "with --halfway, the picture shows the new ends, and may have a new worst" with scenarios {
  with_surveys(() => {
    expect listed(
      "0,-600,A\n10,-600,\n20,-600,\n30,-600,B",
      "0,-900,A\n10,-900,\n20,-900,\n30,-900,B",
      "0,-750,A\n1,-680,\n2,-670,\n3,-690,\n4,-700,\n12,-750,\n20,-670,\n30,-750,B",
      "--halfway",
    )
      == [
        "short,2,0.5,3.5,3,2,70,-600,-670,-900,A,2",
        "short,1,16,25,9,20,70,-600,-670,-900,B,-10",
        "total short,,,,12,,,,,,,",
        "total unknown,,,,0,,,,,,,",
        "whole line,,0,30,30,,,,,,,",
      ]

    chart = Chart(run_command("{surveys} --halfway").stdout)
    bands = chart.bands("shortfall")
    expect bands.map(band => band.title)
      == ["Short from 0.5 to 3.5 m, least shift 70 mV", "Short from 16 to 25 m, least shift 70 mV"]
    for area in [bands[1].area, bands[1].tab?.area else panic("a band has a tab")] {
      expect (meters(chart, area.left), meters(chart, area.right)) == (16, 25)
    }

    expect chart.heading()[1].text.ends_with("The worst, from 16 to 25 m, falls to 70 mV.")
    expect run_command(surveys).stdout.contains("The worst, from 1 to 3 m, falls to 70 mV.")
  })
}

test "a halfway point is rounded toward the stretch" with scenarios {
  with_surveys(() => {
    expect listed(
      "-6,-600,\n0,-600,A\n8,-600,",
      "-6,-900,\n0,-900,A\n8,-900,",
      "-5.001,-750,\n-2,-660,\n0,,A\n1.003,-750,\n4,-650,\n7.005,-750,",
      "--halfway",
    )
      == [
        "short,2,-3.5,-0.499,3.001,-2,60,-600,-660,-900,A,-2",
        "short,1,2.502,5.502,3,4,50,-600,-650,-900,A,4",
        "total short,,,,6.001,,,,,,,",
        "total unknown,,,,0,,,,,,,",
        "whole line,,-6,8,14,,,,,,,",
      ]
  })
}

test "a marker, a native reading or an on reading isn't a neighbor" with scenarios {
  with_surveys(() => {
    expect listed(
      "100,-600,A\n107,-600,\n109,-600,\n110,-600,B",
      "0,-900,A\n7.5,-900,\n8.5,-900,\n10,-900,B",
      "0,-750,A\n3,,Fence\n8,-620,\n10,-700,B",
      "--halfway --out p.svg",
    )
      == [
        "short,1,4,9,5,8,20,-600,-620,-900,B,-2",
        "total short,,,,5,,,,,,,",
        "total unknown,,,,0,,,,,,,",
        "whole line,,0,10,10,,,,,,,",
      ]
    printed = run_command("{surveys} --halfway")
    expect read_file("p.svg") == printed.stdout
    expect printed.stderr == "shift-profile: marker Fence at 3 m is only in the off survey\n"
  })
}

// The on survey's gap is no obstacle, and nor is a step of exactly --gap.
test "--halfway doesn't reach into a gap of the off survey" with scenarios {
  with_surveys(() => {
    (native, on) = ("0,-600,A\n10,-600,\n20,-600,\n30,-600,B", "0,-900,A\n30,-900,B")
    off = "0,-750,A\n10,-650,\n20.001,-640,\n30,-750,B"
    expect listed(native, on, off, "--halfway") == [
      "short,2,5,10,5,10,50,-600,-650,,A,10",
      "unknown,,10,20.001,10.001,,,,,,A,10",
      "short,1,20.001,25,4.999,20.001,40,-600,-640,,B,-9.999",
      "total short,,,,9.999,,,,,,,",
      "total unknown,,,,10.001,,,,,,,",
      "whole line,,0,30,30,,,,,,,",
    ]
    expect run_command("{surveys} --halfway").stderr == run_command(surveys).stderr
  })
}

test "with --halfway, the stretches on either side of a gap grow away from it" with scenarios {
  with_surveys(() => {
    expect listed(
      "0,-600,A\n10,-600,\n20,-600,\n30,-600,\n40,-600,B",
      "0,-900,A\n10,-900,\n20,-900,\n30,-900,\n40,-900,B",
      "0,-750,A\n8,-650,\n32,-630,\n40,-750,B",
      "--halfway",
    )
      == [
        "short,2,4,8,4,8,50,-600,-650,-900,A,8",
        "unknown,,8,32,24,,,,,,A,8",
        "short,1,32,36,4,32,30,-600,-630,-900,B,-8",
        "total short,,,,8,,,,,,,",
        "total unknown,,,,24,,,,,,,",
        "whole line,,0,40,40,,,,,,,",
      ]
    expect run_command("{surveys} --list --halfway").stderr
      == "shift-profile: the shift is unknown from 8 to 32 m, for lack of native or off readings\n"
  })
}

test "--halfway doesn't reach into pipe that's hatched for lack of native readings" with scenarios {
  with_surveys(() => {
    // The native survey ends, or has a gap, before the halfway point at 7 m or after it.
    native = "0,-600,A\n{each(4, 5, 8)},-600,{each("", "\n20,-600,")}"
    expect listed(native, "0,-900,A\n10,-900,", "0,-750,A\n4,-650,\n10,-750,", "--halfway")[..4]
      == [
        "short,1,2,4,2,4,50,-600,-650,-900,A,4",
        "unknown,,4,10,6,,,,,,A,4",
        "total short,,,,2,,,,,,,",
        "total unknown,,,,6,,,,,,,",
      ]
  })
}
