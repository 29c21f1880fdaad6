// Tests --out.
import server/scenarios { CommandResult, check_all_or_nothing, read_file, run_command }
import ../main { each_bad_name, refused, surveys, with_surveys }

test "prints the picture, or saves the same one" with scenarios {
  with_surveys(() => {
    printed = run_command(surveys)
    expect printed.exit_code == 0 and printed.stderr == "" and printed.stdout.starts_with("<svg ")
    expect run_command("{surveys} -o profile.svg") == CommandResult {}
    expect read_file("profile.svg") == printed.stdout
    expect run_command("{surveys} -o nowhere/profile.svg").exit_code == 3
  })
}

test "a picture is saved whole or not at all" with scenarios {
  with_surveys(() => check_all_or_nothing("{surveys} -o profile.svg"))
}

test "never saves over a survey" with scenarios {
  with_surveys(() => {
    expect run_command("{surveys} -o ./{each("native", "on", "off")}.csv")
      == refused("--out is one of the surveys", exit_code: 2)
  })
}

test "an --out that can't be looked up is a picture that can't be written" with scenarios {
  with_surveys(() => {
    name = "{"x".repeat(296)}.svg"
    result = run_command("{surveys} -o {name}")
    expect result.exit_code == 3 and result.stdout == ""
    expect result.stderr.starts_with("shift-profile: can't write the picture: \"{name}")
  })
}

test "a bad --out exits with 3, whatever is wrong with it" with scenarios {
  with_surveys(() => {
    name = each_bad_name()
    result = run_command("{surveys} -o {name}")
    expect result.exit_code == 3 and result.stdout == ""
    expect result.stderr.starts_with("shift-profile: can't write the picture: \"{name}")
  })
}

test "no list is printed if the picture can't be saved" with scenarios {
  with_surveys(() => {
    result = run_command("{surveys} --list --out {each_bad_name()}")
    expect result.exit_code == 3 and result.stdout == ""
    expect result.stderr.starts_with("shift-profile: can't write the picture: ")
  })
}
