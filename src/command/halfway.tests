// Tests --halfway.
import server/scenarios { read_file, run_command }
import ../chart { Chart }
import ../main { listed, meters, surveys, with_surveys }

test "--halfway is in the help, and takes no value" with scenarios {
  with_surveys(() => {
    expect run_command("--help").stdout.lines().any(line => {
      line.starts_with("  --halfway ") and line.contains("halfway to the next off reading")
    })

    expect run_command("{surveys} --halfway{each(" 5", "=5")}").exit_code == 2
  })
}

test "--halfway lets a short stretch reach halfway to the next off readings" with scenarios {
  with_surveys(() => {
    (native, on) = ("0,-600,A\n10,-600,B", "0,-900,A\n10,-900,B")
    off = "0,-750,A\n4,-650,\n10,-750,B"
    others: List<Text> = ["total unknown,,,,0,,,,,,,", "whole line,,0,10,10,,,,,,,"]
    expect listed(native, on, off, "--halfway")
      == ["short,1,2,7,5,4,50,-600,-650,-900,A,4", "total short,,,,5,,,,,,,"] + others
    expect listed(native, on, off)
      == ["short,1,4,4,0,4,50,-600,-650,-900,A,4", "total short,,,,0,,,,,,,"] + others
    expect listed(native, on, "0,-700,A\n10,-750,B", "--halfway")
      == ["total short,,,,0,,,,,,,"] + others
  })
}

test "a halfway point is rounded toward the stretch" with scenarios {
  with_surveys(() => {
    expect listed(
      "-6,-600,\n0,-600,A\n8,-600,",
      "-6,-900,\n0,-900,A\n8,-900,",
      "-5.001,-750,\n-2,-660,\n0,,A\n1.003,-750,\n4,-650,\n7.005,-750,",
      "--halfway",
    )
      == [
        "short,2,-3.5,-0.499,3.001,-2,60,-600,-660,-900,A,-2",
        "short,1,2.502,5.502,3,4,50,-600,-650,-900,A,4",
        "total short,,,,6.001,,,,,,,",
        "total unknown,,,,0,,,,,,,",
        "whole line,,-6,8,14,,,,,,,",
      ]
  })
}

test "a marker, a native reading or an on reading isn't a neighbor" with scenarios {
  with_surveys(() => {
    expect listed(
      "100,-600,A\n107,-600,\n109,-600,\n110,-600,B",
      "0,-900,A\n7.5,-900,\n8.5,-900,\n10,-900,B",
      "0,-750,A\n3,,Fence\n8,-620,\n10,-700,B",
      "--halfway --out p.svg",
    )
      == [
        "short,1,4,9,5,8,20,-600,-620,-900,B,-2",
        "total short,,,,5,,,,,,,",
        "total unknown,,,,0,,,,,,,",
        "whole line,,0,10,10,,,,,,,",
      ]
    printed = run_command("{surveys} --halfway")
    expect read_file("p.svg") == printed.stdout
    expect printed.stderr == "shift-profile: marker Fence at 3 m is only in the off survey\n"
  })
}

// The on survey's gap is no obstacle, and nor is a step of exactly --gap.
test "--halfway doesn't reach into a gap of the off survey" with scenarios {
  with_surveys(() => {
    (native, on) = ("0,-600,A\n10,-600,\n20,-600,\n30,-600,B", "0,-900,A\n30,-900,B")
    off = "0,-750,A\n10,-650,\n20.001,-640,\n30,-750,B"
    expect listed(native, on, off, "--halfway") == [
      "short,2,5,10,5,10,50,-600,-650,,A,10",
      "unknown,,10,20.001,10.001,,,,,,A,10",
      "short,1,20.001,25,4.999,20.001,40,-600,-640,,B,-9.999",
      "total short,,,,9.999,,,,,,,",
      "total unknown,,,,10.001,,,,,,,",
      "whole line,,0,30,30,,,,,,,",
    ]
    expect run_command("{surveys} --halfway").stderr == run_command(surveys).stderr
  })
}

test "with --halfway, the stretches on either side of a gap grow away from it" with scenarios {
  with_surveys(() => {
    expect listed(
      "0,-600,A\n10,-600,\n20,-600,\n30,-600,\n40,-600,B",
      "0,-900,A\n10,-900,\n20,-900,\n30,-900,\n40,-900,B",
      "0,-750,A\n8,-650,\n32,-630,\n40,-750,B",
      "--halfway",
    )
      == [
        "short,2,4,8,4,8,50,-600,-650,-900,A,8",
        "unknown,,8,32,24,,,,,,A,8",
        "short,1,32,36,4,32,30,-600,-630,-900,B,-8",
        "total short,,,,8,,,,,,,",
        "total unknown,,,,24,,,,,,,",
        "whole line,,0,40,40,,,,,,,",
      ]
    expect run_command("{surveys} --list --halfway").stderr
      == "shift-profile: the shift is unknown from 8 to 32 m, for lack of native or off readings\n"
  })
}

test "--halfway doesn't reach into pipe that's hatched for lack of native readings" with scenarios {
  with_surveys(() => {
    // The native survey ends, or has a gap, before the halfway point at 7 m or after it.
    native = "0,-600,A\n{each(4, 5, 8)},-600,{each("", "\n20,-600,")}"
    expect listed(native, "0,-900,A\n10,-900,", "0,-750,A\n4,-650,\n10,-750,", "--halfway")[..4]
      == [
        "short,1,2,4,2,4,50,-600,-650,-900,A,4",
        "unknown,,4,10,6,,,,,,A,4",
        "total short,,,,2,,,,,,,",
        "total unknown,,,,6,,,,,,,",
      ]
  })
}

// Without --halfway, the stretch at 0 m is ranked before the one at 4 m.
test "with --halfway, the outermost ends stay, and ties go by the new lengths" with scenarios {
  with_surveys(() => {
    expect listed(
      "0,-600,A\n10,-600,\n20,-600,B",
      "0,-900,A\n10,-900,\n20,-900,B",
      "0,-650,A\n2,-750,\n4,-650,\n6,-750,\n8,-660,\n10,-650,\n12,-750,\n14,-590,\n16,-750,\n"
        + "18,-699,\n20,-699,B",
      "--halfway",
    )
      == [
        "short,4,0,1,1,0,50,-600,-650,-900,A,0",
        "short,3,3,5,2,4,50,-600,-650,-900,A,4",
        "short,2,7,11,4,10,50,-600,-650,-900,A,10",
        "short,1,13,15,2,14,-10,-600,-590,-900,B,-6",
        "short,5,17,20,3,18,99,-600,-699,-900,B,-2",
        "total short,,,,12,,,,,,,",
        "total unknown,,,,0,,,,,,,",
        "whole line,,0,20,20,,,,,,,",
      ]
    ranks = Chart(run_command("{surveys} --halfway").stdout).ranks()
    expect ranks.sorted_by(rank => rank.area.left).map(rank => rank.number) == [4, 3, 2, 1, 5]
  })
}

test "with --halfway, the picture shows the new ends, and may have a new worst" with scenarios {
  with_surveys(() => {
    expect listed(
      "0,-600,A\n10,-600,\n20,-600,\n30,-600,B",
      "0,-900,A\n10,-900,\n20,-900,\n30,-900,B",
      "0,-750,A\n1,-680,\n2,-670,\n3,-690,\n4,-700,\n12,-750,\n20,-670,\n30,-750,B",
      "--halfway",
    )
      == [
        "short,2,0.5,3.5,3,2,70,-600,-670,-900,A,2",
        "short,1,16,25,9,20,70,-600,-670,-900,B,-10",
        "total short,,,,12,,,,,,,",
        "total unknown,,,,0,,,,,,,",
        "whole line,,0,30,30,,,,,,,",
      ]

    chart = Chart(run_command("{surveys} --halfway").stdout)
    bands = chart.bands("shortfall")
    expect bands.map(band => band.title)
      == ["Short from 0.5 to 3.5 m, least shift 70 mV", "Short from 16 to 25 m, least shift 70 mV"]
    for area in [bands[1].area, bands[1].tab?.area else panic("a band has a tab")] {
      expect (meters(chart, area.left), meters(chart, area.right)) == (16, 25)
    }

    expect chart.heading()[1].text.ends_with("The worst, from 16 to 25 m, falls to 70 mV.")
    expect run_command(surveys).stdout.contains("The worst, from 1 to 3 m, falls to 70 mV.")
  })
}
