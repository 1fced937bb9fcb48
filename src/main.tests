// These tests run the real main on a simulated machine.
import server/scenarios { CommandResult, run_command }

const header = "animal,date,event,species,born,name,home\n"

fn with_records(rows: Str, scene: fn()) {
  scenarios.run(main, autostart: false, files: [("in.csv", header + rows)], scene)
}

test "records come from a file or from standard input" with scenarios {
  rows = "A,2025-01-01,intake,cat,,,\n"
  with_records(rows, () => {
    expect run_command("in.csv") == CommandResult { stdout: "1 animal\n" }
    expect run_command("-", input: header + rows) == run_command("in.csv")
  })
}

test "bad records exit with 1, and a file that can't be read with 2" with scenarios {
  with_records(",2025-01-01,intake,cat,,,\n", () => {
    expect run_command("in.csv")
      == CommandResult { exit_code: 1, stderr: "how-long: line 2: the animal's id is missing\n" }
    expect run_command("-", input: concat([header, [0xe9]])) == CommandResult {
      exit_code: 1,
      stderr: "how-long: line 2: this isn't UTF-8 text, so save the file as \"CSV UTF-8\"\n",
    }

    expect run_command("x")
      == CommandResult { exit_code: 2, stderr: "how-long: \"x\": no such file or folder\n" }
  })
}
