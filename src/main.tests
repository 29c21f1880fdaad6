// These tests run the real main on a simulated machine.
import server/scenarios { CommandResult, run_command, write_file }

const header = "chainage_m,potential_mv,marker\n"
const surveys = "--native native.csv --on on.csv --off off.csv"

fn with_surveys(scene: fn()) {
  scenarios.run(
    main,
    autostart: false,
    files: [
      ("native.csv", "{header}0,-600,A\n5,-600,\n10,-600,B\n"),
      ("on.csv", "{header}0,-900,A\n6,-900,\n12,-900,B\n"),
      ("off.csv", "{header}0,-700,A\n6,-699,\n12,-750,B\n"),
    ],
    scene,
  )
}

test "reads the three surveys" with scenarios {
  with_surveys(() => {
    expect run_command(surveys) == CommandResult { stdout: "3 readings\n".repeat(3) }
  })
}

test "says which file is wrong or missing" with scenarios {
  with_surveys(() => {
    expect run_command("--native x --on on.csv --off off.csv")
      == CommandResult { exit_code: 2, stderr: "shift-profile: \"x\": no such file or folder\n" }

    write_file("native.csv", "{header}0,-0.6,A\n")
    expect run_command(surveys) == CommandResult {
      exit_code: 1,
      stderr: "shift-profile: native.csv: line 2: the potential must be whole millivolts\n",
    }
  })
}
