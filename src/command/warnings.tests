// Tests each warning, in the order that the command gives them.
import server/scenarios { run_command, write_file }
import ../chart { Chart }
import ../main { header, listed, noted_header, run_on, surveys, warned, with_surveys }
import ../survey

fn cut_short(survey: Str) -> Text {
  "the {survey} survey ends in a digit, with no line end: is it cut short?"
}

fn swapped(tally: Str) -> Text {
  "the off survey is at least as negative as the on survey at {tally} readings: are they swapped?"
}

fn impossible(tally: Str, first: Str) -> Text {
  "the off survey has {tally} readings below -3000 mV, the first at {first} m: are they real?"
}

// Files that end in a digit

const potential_last = "marker,chainage_m,potential_mv\n"

test "warns of a file that's cut inside its last number, and still believes it" with scenarios {
  with_surveys(() => {
    write_file("native.csv", "{potential_last}A,0,-600\n,10,-600\nB,20,-60")
    write_file("on.csv", "{header}0,-900,A\n10,-900,\n20,-900,B\n")
    write_file("off.csv", "{header}0,-750,A\n10,-750,\n20,-650,B\n")
    expect run_command("{surveys} -o p.svg") == warned([cut_short("native")])
    expect run_command("{surveys} --list").stdout.lines()[1..]
      == ["total short,,,,0,,,,,,,", "total unknown,,,,0,,,,,,,", "whole line,,0,20,20,,,,,,,"]
  })
}

test "a sound file that ends in a digit gets the same warning" with scenarios {
  with_surveys(() => {
    write_file("native.csv", "{header}0,-600,A\n10,-600,\n20,-600,B\n")
    write_file("on.csv", "{header}0,-900,A\n10,-900,\n20,-900,B\n")
    write_file("off.csv", "{potential_last}A,0,-750\n,10,-750\nB,20,-650")
    expect run_command("{surveys} -o p.svg") == warned([cut_short("off")])
    expect run_command("{surveys} --list").stdout.lines()[1..] == [
      "short,1,20,20,0,20,50,-600,-650,-900,B,0",
      "total short,,,,0,,,,,,,",
      "total unknown,,,,0,,,,,,,",
      "whole line,,0,20,20,,,,,,,",
    ]
  })
}

test "wherever a file is cut, a changed potential isn't believed without a warning" with scenarios {
  with_surveys(() => {
    name = each("native", "on", "off")
    whole = "{potential_last}A,0,-800\nB,12,-805\n"
    for size in 0..=whole.size {
      write_file("{name}.csv", whole[..size])
      result = run_command("{surveys} --list")
      read = survey.parse(whole[..size]) catch _ { continue }
      if read.readings.any(reading => not survey.parse(whole).readings.has(reading)) {
        expect result.exit_code == 0 and result.stderr.starts_with(warned([cut_short(name)]).stderr)
      }
    }
  })
}

// How a file ends, after its last potential.
table Ending  | text: Str  | is_digit: Bool {
  zero        | ",0"       | true
  nine        | ",a 9"     | true
  comma       | ","        | false
  slash       | ",/"       | false
  colon       | ",:"       | false
  space       | ",5 "      | false
  quote       | ",\"5\""   | false
  other_digit | ",\u{665}" | false
  line_feed   | ",5\n"     | false
  windows     | ",5\r\n"   | false
}

test "each file that ends in a digit adds a first warning, and changes nothing else" (
  endings: [Ending; 3],
) with scenarios {
  with_surveys(() => {
    // The first has other warnings, and the rest are refused.
    off = each("0,-650,A,\n9,-9999,C", "0,-650,Z", "0,?,A")
    files = [("native", "0,-600,A,\n9,-600,B"), ("on", "0,-900,A"), ("off", off)]
    options = "{surveys} {each("", "--list")}"

    for (name, rows) in files { write_file("{name}.csv", "{noted_header}{rows},\n") }
    var expected = run_command(options), cut = List<Text>()
    for i, (name, rows) in files {
      write_file("{name}.csv", "{noted_header}{rows}{endings[i].text}")
      if endings[i].is_digit { cut.push(cut_short(name)) }
    }

    if expected.exit_code == 0 { expected.stderr = warned(cut).stderr + expected.stderr }
    expect run_command(options) == expected
  })
}

// Markers and unknown pipe

test "reports markers that aren't shared" with scenarios {
  with_surveys(() => {
    write_file("native.csv", "{header}0,-600,A\n10,-600,Old post\n12,-600,\n")
    result = run_command(surveys)
    expect result.exit_code == 0
    expect result.stderr.lines() == [
      "shift-profile: marker Old post at 10 m is only in the native survey",
      "shift-profile: marker B at 12 m is only in the on and off surveys",
    ]
  })
}

test "reports a lone marker of each survey, at its chainage after alignment" with scenarios {
  with_surveys(() => {
    write_file("native.csv", "{header}0,-600,A\n1,,N\n5,-600,Lent\n10,-600,B\n")
    write_file("on.csv", "{header}0,-900,A\n6,,O\n12,,Lent\n24,-900,B\n")
    write_file("off.csv", "{header}0,-700,A\n6,-700,\n7,,F\n12,-700,B\n")
    expect run_command(surveys).stderr.lines() == [
      "shift-profile: marker N at 1.2 m is only in the native survey",
      "shift-profile: marker O at 3 m is only in the on survey",
      "shift-profile: marker F at 7 m is only in the off survey",
      "shift-profile: markers A and B are 24 m apart in the on survey and 12 m in the off survey",
    ]
  })
}

test "pipe beyond the off survey's last reading is reported and hatched" with scenarios {
  with_surveys(() => {
    // The off crew walked on to B, but its meter had stopped.
    write_file("off.csv", "{header}0,-750,A\n1,-750,\n6,,\n12,,B\n")
    result = run_command(surveys)
    expect result.stderr
      == "shift-profile: the shift is unknown from 1 to 12 m, for lack of native or off readings\n"
    expect Chart(result.stdout).bands("unknown").map(band => band.title)
      == ["Shift unknown from 1 to 12 m"]
  })
}

// Minus signs

test "warns of a survey in which more than half of the readings are above 0 mV" with scenarios {
  with_surveys(() => {
    native = "0,-600,A\n5,-600,\n10,-600,B"
    on = "0,-900,A\n5,-900,\n10,-900,B"
    expect run_on("0,600,A\n5,600,\n10,600,B", on, "0,-610,A\n5,-610,\n10,-610,B")
      == warned(["the native survey has 3 of 3 readings above 0 mV: are its minus signs missing?"])
    expect run_on(
      native,
      "0,0,A\n2,900,\n5,900,\n7,-900,\n10,900,B",
      "0,-750,A\n5,-750,\n10,-750,B",
    )
      == warned([
        "the on survey has 3 of 5 readings above 0 mV: are its minus signs missing?",
        swapped("3 of 3"),
      ])

    // A row with just a marker isn't a reading.
    expect run_on(native, on, "0,,A\n5,1,\n10,,B")
      == warned(["the off survey has 1 of 1 readings above 0 mV: are its minus signs missing?"])

    // Exactly half isn't enough, and 0 mV isn't above 0 mV.
    expect run_on(native, on, "0,750,A\n3,750,\n5,0,\n10,-750,B") == warned([])
  })
}

// On against off

test "warns if off is at least as negative as on at more than half of its readings" with scenarios {
  with_surveys(() => {
    expect run_command("--native native.csv --on off.csv --off on.csv -o profile.svg")
      == warned([swapped("3 of 3")])
    expect run_command("--native native.csv --on off.csv --off off.csv -o profile.svg")
      == warned([swapped("3 of 3")])

    // The on trace is at -800.5 mV at 5 m, and has no potential at 15 m.
    (native, on) = ("0,-600,A\n10,-600,B\n15,-600,", "0,-650,A\n10,-951,B")
    expect run_on(native, on, "0,-900,A\n5,-801,\n10,-900,B\n15,-900,")
      == warned([swapped("2 of 3")])
    expect run_on(native, on, "0,-900,A\n5,-800,\n10,-900,B\n15,-900,") == warned([])

    // Exactly half isn't enough.
    expect run_on(native, on, "0,-900,A\n10,-900,B\n15,-900,") == warned([])
  })
}

test "off is compared with the aligned on trace, and never in its gaps" with scenarios {
  with_surveys(() => {
    (native, off) = ("0,-600,A\n10,-600,B", "0,-900,A\n4,-700,\n6,-700,\n10,-900,B")
    on = "100,-800,A\n111,-800,B"
    expect run_on(native, on, off) == warned([swapped("2 of 2")])
    expect run_on(native, on, off, "--gap 11 -o profile.svg") == warned([])

    // Where nothing can be compared, there's nothing to warn of.
    expect run_on(native, "0,,A\n5,-600,\n10,,B", off) == warned([])
  })
}

// Marker distances

test "warns of a marker typed as 50 m for 500 m" with scenarios {
  with_surveys(() => {
    expect run_on(
      "0,-600,A\n50,-600,B\n1000,-600,C",
      "0,-950,A\n500,-950,B\n1000,-950,C",
      "0,-750,A\n500,-650,B\n1000,-750,C",
      "--gap 1000 -o profile.svg",
    )
      == warned([
        "markers A and B are 50 m apart in the native survey and 500 m in this year's",
        "markers B and C are 950 m apart in the native survey and 500 m in this year's",
      ])
  })
}

test "a distance may change by 10 m, or by a tenth of the aligned one" with scenarios {
  with_surveys(() => {
    (aligned, allowed, too_far) = each(
      ("100", "110", "110.001"),
      ("50", "60", "60.001"),
      ("50", "40", "39.999"),
      ("500", "550", "550.001"),
      ("500", "450", "449.999"),
    )
    (native, off) = ("0,-600,A\n{aligned},-600,B", "0,-750,A\n{aligned},-750,B")
    options = "--gap 1000 -o profile.svg"
    expect run_on(native, "0,-950,A\n{allowed},-950,B", off, options) == warned([])
    expect run_on(native, "0,-950,A\n{too_far},-950,B", off, options) == warned([
      "markers A and B are {too_far} m apart in the on survey and {aligned} m in the off survey",
    ])
  })
}

// Impossible readings

test "warns once of off readings below -3000 mV, which still count" with scenarios {
  with_surveys(() => {
    expect listed(
      "0,-600,A\n10,-600,\n20,-600,B",
      "0,-900,A\n10,-900,\n20,-900,B",
      "20,-750,B\n15,-9999,\n10,-6200,\n5,-650,\n0,-750,A",
    )
      == [
        "Check the surveys: impossible readings.,,,,,,,,,,,",
        "short,1,5,5,0,5,50,-600,-650,-900,A,5",
        "total short,,,,0,,,,,,,",
        "total unknown,,,,0,,,,,,,",
        "whole line,,0,20,20,,,,,,,",
      ]
    expect run_command("{surveys} -o p.svg") == warned([impossible("2 of 5", "10")])
    expect Chart(run_command(surveys).stdout).caution() == "Check the surveys: impossible readings."
  })
}

test "an off reading of exactly -3000 mV is possible, and so is a lower on one" with scenarios {
  with_surveys(() => {
    expect listed(
      "0,-600,A\n10,-600,\n20,-600,B",
      "0,-900,A\n10,-8000,\n20,-900,B",
      "0,-750,A\n10,-3000,\n20,-750,B",
    ) == ["total short,,,,0,,,,,,,", "total unknown,,,,0,,,,,,,", "whole line,,0,20,20,,,,,,,"]
    expect run_command("{surveys} -o p.svg") == warned([])
  })
}

// Several kinds at once

// The rows are out of order, B and its twin are at one spot, and only the on survey lends C.
test "the warnings about doubtful surveys come last, and in order" with scenarios {
  with_surveys(() => {
    expect run_on(
      "300,600,D\n200,600,C\n150,,Old\n100,600,B\n100,,Twin\n0,600,A",
      "500,700,D\n300,700,C\n100,700,B\n100,,Twin\n0,700,A",
      "0,650,A\n50,650,B\n50,,Twin\n50.5,650,\n130,650,D\n131,650,",
      "--gap 1000 -o profile.svg",
    )
      == warned([
        "marker Old at 70 m is only in the native survey",
        "the shift is unknown from 130 to 131 m, for lack of native or off readings",
        "the native survey has 4 of 4 readings above 0 mV: are its minus signs missing?",
        "the on survey has 4 of 4 readings above 0 mV: are its minus signs missing?",
        "the off survey has 5 of 5 readings above 0 mV: are its minus signs missing?",
        swapped("4 of 4"),
        "markers A and B are 100 m apart in the native survey and 50 m in this year's",
        "markers Twin and C are 100 m apart in the native survey and 40 m in this year's",
        "markers C and D are 100 m apart in the native survey and 40 m in this year's",
        "markers A and B are 100 m apart in the on survey and 50 m in the off survey",
        "markers Twin and D are 400 m apart in the on survey and 80 m in the off survey",
      ])
  })
}

test "impossible readings come last, in the warnings and in the words" with scenarios {
  with_surveys(() => {
    (on, off) = ("0,-900,A\n10,-900,B", "0,-750,A\n2.5,-3001,\n10,-750,B")
    expect listed("0,600,A\n10,600,B", on, off, "--out p.svg") == [
      `"Check the surveys: minus signs, impossible readings.",,,,,,,,,,,`,
      "total short,,,,0,,,,,,,",
      "total unknown,,,,0,,,,,,,",
      "whole line,,0,10,10,,,,,,,",
    ]
    expect run_on("0,600,A\n30,600,B", "0,-700,A\n10,-700,B", off, "--gap 30 -o p.svg") == warned([
      "the native survey has 2 of 2 readings above 0 mV: are its minus signs missing?",
      swapped("3 of 3"),
      "markers A and B are 30 m apart in the native survey and 10 m in this year's",
      impossible("1 of 3", "2.5"),
    ])
    expect Chart(run_command("{surveys} --gap 30").stdout).caution()
      == "Check the surveys: minus signs, on against off, marker distances, impossible readings."
  })
}

test "the picture names just the kinds of warning that were given" with scenarios {
  with_surveys(() => {
    (native, on, caution) = each(
      ("0,-600,A\n10,-600,B", "0,-900,A\n10,-900,B", none),
      ("0,600,A\n10,600,B", "0,-900,A\n10,-900,B", some("minus signs")),
      ("0,-600,A\n10,-600,B", "0,-700,A\n10,-700,B", some("on against off")),
      ("0,-600,A\n30,-600,B", "0,-900,A\n10,-900,B", some("marker distances")),
      ("0,-600,A\n10,-600,B", "0,900,A\n10,900,B", some("minus signs, on against off")),
      ("0,600,A\n10,600,B", "0,-900,A\n30,-900,B", some("minus signs, marker distances")),
      ("0,-600,A\n30,-600,B", "0,-700,A\n30,-700,B", some("on against off, marker distances")),
      (
        "0,600,A\n30,600,B",
        "0,900,A\n10,900,B",
        some("minus signs, on against off, marker distances"),
      ),
    )
    result = run_on(native, on, "0,-750,A\n10,-750,B", "--gap 30")
    expect result.exit_code == 0 and result.stderr.is_empty() == (caution is none)
    expect Chart(result.stdout).caution() == caution.map(kinds => "Check the surveys: {kinds}.")
  })
}

test "the list of doubtful surveys says so under its header" with scenarios {
  with_surveys(() => {
    expect listed("0,600,A\n10,600,B", "0,-650,A\n10,-650,B", "0,-900,A\n10,-900,B") == [
      `"Check the surveys: minus signs, on against off.",,,,,,,,,,,`,
      "total short,,,,0,,,,,,,",
      "total unknown,,,,0,,,,,,,",
      "whole line,,0,10,10,,,,,,,",
    ]
    expect run_command("{surveys} --list").stderr.contains("are they swapped?")
    expect listed("0,600,A\n10,600,B", "0,-950,A\n10,-950,B", "0,-900,A\n10,-900,B")[0]
      == "Check the surveys: minus signs.,,,,,,,,,,,"
  })
}
