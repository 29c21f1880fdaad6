// Tests the picture that the command prints, with --gap and --width.
import server/scenarios { CommandResult, run_command, write_file }
import ../chart { Chart }
import ../main { header, meters, run_on, surveys, with_surveys }

const golden_picture: [u8] = embed "golden/profile.svg"

fn expect_trace(chart: Chart, key: Str, pieces: [List<(Int, Int)>]) {
  drawn = chart.trace(key)
  expect drawn.map(piece => piece.size) == pieces.map(piece => piece.size)
  for i, piece in pieces {
    for j, (at, potential) in piece { expect drawn[i][j].is_at(chart.spot(1000 * at, potential)) }
  }
}

fn short_titles(svg: Str) -> List<Text> { Chart(svg).bands("shortfall").map(band => band.title) }

// The native wheel read half the distance. The off survey has a gap from 20 to 40 m.
test "the picture shows the files' own numbers, by its labeled scales" with scenarios {
  with_surveys(() => {
    write_file("native.csv", "{header}100,-600,A\n110,-640,\n115,,Old\n120,-620,\n125,-600,B\n")
    write_file("on.csv", "{header}1,-900,A\n11,-950,\n51,-920,B\n")
    write_file("off.csv", "{header}0,-700,A\n10,-719,\n20,-700,\n40,-690,\n50,-780,B\n")
    chart = Chart(run_command("{surveys} --width 2000").stdout)
    expect chart.svg.get("width") == "2000"

    expect_trace(chart, "Native, aligned", [[(0, -600), (20, -640), (40, -620), (50, -600)]])
    expect_trace(chart, "100 mV from native", [[(0, -700), (20, -740), (40, -720), (50, -700)]])
    expect_trace(chart, "On", [[(0, -900), (10, -950)], [(50, -920)]])
    expect_trace(chart, "Instant off", [
      [(0, -700), (10, -719), (20, -700)],
      [(40, -690), (50, -780)],
    ])

    expect chart.bands("shortfall")
        .map(band => (meters(chart, band.area.left), meters(chart, band.area.right), band.title))
      == [
        (40, 40, "Short at 40 m, least shift 70 mV"),
        (10, 20, "Short from 10 to 20 m, least shift 60 mV"),
      ]
    expect chart.bands("unknown")
        .map(band => (meters(chart, band.area.left), meters(chart, band.area.right)))
      == [(20, 40)]
    expect chart.ticks().map(tick => (meters(chart, tick.x), tick.label?.1, tick.is_hollow))
      == [(0, "A", false), (30, "Old", true), (50, "B", false)]
  })
}

test "a picture with a little of everything is the same, byte for byte" with scenarios {
  with_surveys(() => {
    result = run_on(
      "100,-600,A\n105,-600,\n108,,Old fence\n110,-600,\n115,-600,\n120,-600,B",
      "0,-900,A\n10,-900,\n20,-900,\n30,-900,\n40,-900,B",
      "0,-750,A\n4,-699,\n6,-750,\n10,-600,\n12,-640,\n28,-750,\n32,-699,\n36,-3001,\n40,-750,B",
      "--width 1100",
    )
    expect result.exit_code == 0 and result.stdout == golden_picture.utf8_lossy()
    expect result.stderr.contains("marker Old fence at 16 m is only in the native survey")
  })
}

test "a gap is more than 10 m, unless --gap says otherwise" with scenarios {
  with_surveys(() => {
    write_file("off.csv", "{header}0,-600,A\n10,-600,\n20.001,-600,B\n")
    expect short_titles(run_command(surveys).stdout)
      == ["Short from 0 to 10 m, least shift 0 mV", "Short at 20.001 m, least shift 0 mV"]
    expect short_titles(run_command("{surveys} --gap 10.001").stdout)
      == ["Short from 0 to 20.001 m, least shift 0 mV"]
  })
}

test "--gap decides which readings have a native potential" with scenarios {
  with_surveys(() => {
    write_file("native.csv", "{header}0,-600,A\n10.001,-600,B\n")
    expect run_command(surveys).stderr
      == "shift-profile: the shift is unknown from 0 to 12 m, for lack of native or off readings\n"
    expect run_command("{surveys} --gap 10.001").stderr == ""
    expect run_command("{surveys} --gap 0").exit_code == 2
  })
}

test "--width is from 1,100 to 1,000,000" with scenarios {
  with_surveys(() => {
    expect Chart(run_command(surveys).stdout).svg.get("width") == "1400"
    expect run_command("{surveys} --width {each(1100, 1_000_000)} -o profile.svg")
      == CommandResult {}
    result = run_command("{surveys} --width {each(1099, 1_000_001)}")
    expect result.exit_code == 2 and result.stdout == "" and result.stderr.contains("--width")
  })
}
