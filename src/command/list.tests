// Tests --list.
import server/scenarios { read_file, run_command, write_file }
import ../chart { Chart }
import ../main { header, listed, surveys, with_surveys }

test "--list prints the short and unknown stretches in place of the picture" with scenarios {
  with_surveys(() => {
    expect listed(
      "0,-600,A\n10,-600,\n20,-600,\n30,-600,\n35,,B\n40,-600,\n45,-600,",
      "0,-900,A\n10,-900,\n20,-900,\n35,,B\n40,-900,\n45,-900,",
      "0,-750,A\n5,-680,\n10,-640,\n15,-699,\n20,-700,\n35,,B\n40,-750,\n45,-750,",
    )
      == [
        "short,1,5,15,10,10,40,-600,-640,-900,A,10",
        "unknown,,20,40,20,,,,,,B,-15",
        "total short,,,,10,,,,,,,",
        "total unknown,,,,20,,,,,,,",
        "whole line,,0,45,45,,,,,,,",
      ]
    expect run_command("{surveys} --list").stderr
      == "shift-profile: the shift is unknown from 20 to 40 m, for lack of native or off readings\n"
  })
}

test "a protected line lists only its totals, and --out saves the picture too" with scenarios {
  with_surveys(() => {
    expect listed(
      "97.5,-600,\n100,-600,A\n110,-600,B",
      "0,-900,A\n10,-900,B",
      "0,-700,A\n10,-750,B",
      "--out p.svg",
    ) == ["total short,,,,0,,,,,,,", "total unknown,,,,0,,,,,,,", "whole line,,-2.5,10,12.5,,,,,,,"]
    expect read_file("p.svg") == run_command(surveys).stdout
  })
}

test "the list and the picture rank the stretches alike" with scenarios {
  with_surveys(() => {
    expect listed(
      "0,-600,A\n10,-600,\n20,-600,B",
      "0,-900,A\n10,-900,\n20,-900,B",
      "0,-650,A\n2,-750,\n4,-650,\n6,-750,\n8,-660,\n10,-650,\n12,-750,\n14,-590,\n16,-750,\n"
        + "18,-699,\n20,-699,B",
    )
      == [
        "short,3,0,0,0,0,50,-600,-650,-900,A,0",
        "short,4,4,4,0,4,50,-600,-650,-900,A,4",
        "short,2,8,10,2,10,50,-600,-650,-900,A,10",
        "short,1,14,14,0,14,-10,-600,-590,-900,B,-6",
        "short,5,18,20,2,18,99,-600,-699,-900,B,-2",
        "total short,,,,4,,,,,,,",
        "total unknown,,,,0,,,,,,,",
        "whole line,,0,20,20,,,,,,,",
      ]
    ranks = Chart(run_command(surveys).stdout).ranks()
    expect ranks.sorted_by(rank => rank.area.left).map(rank => rank.number) == [3, 4, 2, 1, 5]
  })
}

// The shift is 49.75 mV at 2.5 m, and 49.25 mV at 7.5 m.
test "the worst reading is the first with the least rounded shift" with scenarios {
  with_surveys(() => {
    expect listed(
      "100,-600,A\n108,-601,B",
      "50,-900,A\n59,-903,B",
      "0,-750,A\n2.5,-650,\n7.5,-650,\n10,-750,B",
    )
      == [
        "short,1,2.5,7.5,5,2.5,49,-601,-650,-901,A,2.5",
        "total short,,,,5,,,,,,,",
        "total unknown,,,,0,,,,,,,",
        "whole line,,0,10,10,,,,,,,",
      ]
  })
}

// The native potential is -600.5 mV at 5 m.
test "a shift of 99.5 mV is listed as 99, here from a spreadsheet's export" with scenarios {
  with_surveys(() => {
    write_file(
      "native.csv",
      "\u{feff}Marker, Chainage_m,note,Potential_mV\r\n B ,110,wet,-601\r\n,,,\r\nA,100,,-600\r\n",
    )
    write_file("on.csv", "{header}0,-900,A\n10,-900,B\n")
    write_file("off.csv", "{header}0,-700,A\n5,-700,\n10,-701,B\n")
    result = run_command("{surveys} --list")
    expect result.exit_code == 0
    expect result.stdout.lines()[1..] == [
      "short,1,5,5,0,5,99,-601,-700,-900,A,5",
      "total short,,,,0,,,,,,,",
      "total unknown,,,,0,,,,,,,",
      "whole line,,0,10,10,,,,,,,",
    ]
  })
}

// The on survey has a gap there, so on_mv is blank.
test "a spot is found from the off survey's nearest marker, whose name is whole" with scenarios {
  with_surveys(() => {
    valve = `"Valve 12"", north side of the road"`
    expect listed(
      "0,-600,A\n10,-600,\n14,,Old fence\n20,-600,\n30,-600,B",
      "0,-900,A\n16,,Flag\n30,-900,B",
      "0,-750,A\n10,-750,\n15.125,-620,\n20,-750,\n22,,valve\n22,,{valve}\n30,-750,B",
    )
      == [
        "short,1,15.125,15.125,0,15.125,20,-600,-620,,{valve},-6.875",
        "total short,,,,0,,,,,,,",
        "total unknown,,,,0,,,,,,,",
        "whole line,,0,30,30,,,,,,,",
      ]
    expect run_command("{surveys} --list").stderr == run_command(surveys).stderr
  })
}

test "rows that begin at one spot are in order of their ends" with scenarios {
  with_surveys(() => {
    expect listed(
      "-20,-600,\n-15,-600,\n-10,-600,\n-5,-600,\n0,-600,A\n5,-600,\n10,-600,\n15,-600,\n"
        + "20,-600,B\n25,-600,\n30,-600,\n35,-600,",
      "0,-900,A\n5,-900,\n10,-900,\n15,-900,\n20,-900,B",
      "0,-650,A\n15,-630,\n20,-660,B",
      "--gap 5",
    )
      == [
        "unknown,,-20,0,20,,,,,,A,-20",
        "short,2,0,0,0,0,50,-600,-650,-900,A,0",
        "unknown,,0,15,15,,,,,,A,0",
        "short,1,15,20,5,15,30,-600,-630,-900,B,-5",
        "unknown,,20,35,15,,,,,,B,0",
        "total short,,,,5,,,,,,,",
        "total unknown,,,,50,,,,,,,",
        "whole line,,-20,35,55,,,,,,,",
      ]
  })
}
