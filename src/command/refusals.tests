// Tests the surveys that the command refuses, and what a refusal leaves undone.
import server/scenarios { read_file, run_command, write_file }
import ../main { each_bad_name, header, noted_header, refused, run_on, surveys, with_surveys }

// Files that can't be read or are invalid

test "says which file is wrong or missing" with scenarios {
  with_surveys(() => {
    expect run_command("--native x --on on.csv --off off.csv")
      == refused("\"x\": no such file or folder", exit_code: 2)

    write_file("native.csv", "{header}0,-0.6,A\n")
    expect run_command(surveys)
      == refused("native.csv: line 2: the potential must be whole millivolts")
  })
}

test "an unreadable survey exits with 2, whatever is wrong with it or with --out" with scenarios {
  with_surveys(() => {
    write_file("old.svg", "last year's")
    name = each_bad_name()
    options = surveys.replace("{each("native", "on", "off")}.csv", name)
    result = run_command("{options} -o {each("old.svg", "new.svg", "loop/out.svg")}")
    expect result.exit_code == 2 and result.stderr.starts_with("shift-profile: \"{name}\": ")
    expect read_file("old.svg") == "last year's" and read_file("new.svg") is none
  })
}

test "refuses two readings at one chainage, however it's written" with scenarios {
  with_surveys(() => {
    write_file("off.csv", "{header}0,-750,A\n2.5,-650,\n2.50,-750,\n10,-750,B\n")
    expect run_command("{surveys} --list") == refused("off.csv: there are two readings at 2.5 m")
  })
}

test "refuses a survey whose ditto marks would swallow readings" with scenarios {
  with_surveys(() => {
    rows = "0,-750,A,\n2,-750,,clay\n4,-750,,\"\n6,-620,,\n8,-620,,\"\n10,-750,B,\n"
    write_file("off.csv", "{noted_header}{rows}")
    expect run_command("{surveys} --list")
      == refused("off.csv: line 4: a quoted cell runs over other rows")

    write_file(
      "native.csv",
      "note,chainage_m,potential_mv,marker\r\nclay,0,-600,A\r\n\",4,-700,\r\n\",6,-600,\r\n"
        + ",10,-600,B\r\n",
    )
    expect run_command("{surveys} --list")
      == refused("native.csv: line 3: a quoted cell runs over other rows")
  })
}

test "the commas between other ditto marks count toward a swallowed row's" with scenarios {
  with_surveys(() => {
    write_file(
      "off.csv",
      "chainage_m,potential_mv,marker,soil,sky,note\n"
        + "0,-750,A,,,\n4,-750,,\",\",\"\n6,-620,,,\",\n10,-750,B,,,\n",
    )
    expect run_command("{surveys} --list")
      == refused("off.csv: line 3: a quoted cell runs over other rows")
  })
}

test "a note may have many commas on one line, or a few on several" with scenarios {
  with_surveys(() => {
    write_file("on.csv", "{header}0,-900,A\n10,-900,B\n")
    write_file(
      "off.csv",
      "{noted_header}0,-750,A,\n4,-750,,\"clay, wet,\nby the ditch\"\n"
        + "6,-620,,\"rock, dry, steep, fenced\"\n8,-620,,\n10,-750,B,\n",
    )
    result = run_command("{surveys} --list")
    expect result.exit_code == 0 and result.stderr == ""
    expect result.stdout.lines()[1..] == [
      "short,1,6,8,2,6,20,-600,-620,-900,B,-4",
      "total short,,,,2,,,,,,,",
      "total unknown,,,,0,,,,,,,",
      "whole line,,0,10,10,,,,,,,",
    ]
  })
}

// Surveys that can't be aligned

test "refuses surveys that can't be aligned" with scenarios {
  with_surveys(() => {
    write_file("native.csv", "{header}0,-600,B\n10,-600,A\n")
    expect run_command(surveys) == refused(
      "can't align the native survey with this year's: "
        + "markers B and A aren't in the same order in both"
    )

    write_file("on.csv", "{header}0,-900,\n")
    expect run_command(surveys)
      == refused("can't align the on survey with the off survey: they share no marker")
  })
}

test "refuses a native survey that shares no marker with this year's" with scenarios {
  with_surveys(() => {
    expect run_on("0,-600,X\n10,-600,Y", "0,-900,A\n10,-900,B", "0,-750,A\n10,-750,B", "--list")
      == refused("can't align the native survey with this year's: they share no marker")
  })
}

test "says so if two markers are at one spot in one survey and apart in the other" with scenarios {
  with_surveys(() => {
    together = "0,-600,A\n5,-600,B\n5,,C\n10,-600,D"
    (on, off) = ("0,-950,A\n5,-950,B\n6,,C\n10,-950,D", "0,-750,A\n5,-750,B\n6,,C\n10,-750,D")
    expect run_on(together, on, off) == refused(
      "can't align the native survey with this year's: "
        + "markers B and C are at one spot in the native survey and apart in this year's"
    )
    expect run_on(on, together, off) == refused(
      "can't align the on survey with the off survey: "
        + "markers B and C are at one spot in the on survey and apart in the off survey"
    )
  })
}

// Each crew passed its posts in order, but the on survey puts B beyond the off survey's C.
test "says so if a refusal rests on a marker's estimated place" with scenarios {
  with_surveys(() => {
    expect run_on(
      "0,-600,A\n50,,B\n52,,C\n100,-600,D",
      "0,-950,A\n53,,B\n100,-950,D",
      "0,-750,A\n52,,C\n100,-750,D",
    )
      == refused(
        "can't align the native survey with this year's: markers B and C aren't in the same order "
          + "in both; the place of B is estimated from the on survey"
      )

    expect run_on("0,-600,A\n5,,B\n5,,C", "0,-950,A\n5,,B\n6,,C", "0,-750,A") == refused(
      "can't align the native survey with this year's: markers B and C are at one spot in the "
        + "native survey and apart in this year's; the place of B is estimated from the on survey; "
        + "the place of C is estimated from the on survey"
    )
  })
}

// After a refusal

test "a refused run leaves the last picture alone" with scenarios {
  with_surveys(() => {
    write_file("profile.svg", "last year's")
    write_file("{each("native", "on", "off")}.csv", "{header}{each("0,-600,Z", "0,?,A")}\n")
    expect run_command("{surveys} -o profile.svg").exit_code == 1
    expect read_file("profile.svg") == "last year's"
  })
}

test "no list is printed if the surveys are refused" with scenarios {
  with_surveys(() => {
    write_file("{each("native", "on", "off")}.csv", "{header}{each("0,-600,Z", "0,?,A")}\n")
    result = run_command("{surveys} --list")
    expect result.exit_code == 1 and result.stdout == "" and result == run_command(surveys)
  })
}
