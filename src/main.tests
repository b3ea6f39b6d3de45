// These run the real main on a simulated machine, which has no /proc. The scripts in test/ grade
// real programs.
import codec
import server/scenarios { CommandResult, read_file, run_command, write_file }
import ./samples

fn with_tool(scene: fn()) {
  tip = samples.tip_json()
  broken = tip.replace(`"23"`, `"lots"`)
  files: [(Str, [u8])] = [
    ("tip.json", tip.bytes),
    ("broken.json", broken.bytes),
    ("class/ann.py", "print(1)"),
    ("empty/.hidden", ""),
  ]
  scenarios.run(main, autostart: false, files: files, scene)
}

fn command_error(message: Str) -> CommandResult {
  CommandResult { exit_code: 2, stderr: "fairmarks: {message}\n" }
}

test "what would spoil every mark is refused before any grading" with scenarios {
  with_tool(() => {
    expect run_command("nowhere.json class out")
      == command_error("nowhere.json: no such file or folder")
    expect run_command("broken.json class out")
      == command_error("broken.json: case `round numbers`: `lots` isn't a number")
    expect run_command("tip.json empty out") == command_error("empty has no submissions")
    expect run_command("tip.json class out").stderr.contains("can't watch programs on this machine")
    expect run_command("tip.json class class/out")
      == command_error("the reports would be written among the submissions")
    expect run_command("--help").stdout.contains("usage")
  })
}

// No program can be run here, so the command "regrade" stands in for a grading: it saves the
// sample.
fn main_or_regrade() -> u8 {
  if not (Env.args() is [word] and word == "regrade") { return main() }
  io.make_folders("out") catch _ { return 2 }
  _ = reports_folder.save_grading("out", samples.small_class()) catch _ { return 2 }
  0
}

fn with_grading(scene: fn()) {
  tip = samples.tip_json()
  files: [(Str, [u8])] = [("tip.json", tip.bytes), ("class/ann.py", "print(1)")]
  scenarios.run(main_or_regrade, autostart: false, files: files, () => {
    expect run_command("regrade").exit_code == 0
    scene()
  })
}

fn reports() -> List<Text?> {
  ["marks.csv", "review.txt", "students/ann.txt", "students/bo.txt"].map(
    name => read_file("out/{name}")
  )
}

test "each command prints the table, and brings the reports up to date" with scenarios {
  with_grading(() => {
    before = reports()
    expect run_command("decide out bo cents 1 '-2 for the label'") == CommandResult {
      exit_code: 0,
      stdout: """
        student  arithmetic    ending        total
        ann      2/5           0/1 (1 held)  2/6 (1 held)
        bo       1/5 (2 held)  0/1 (1 held)  1/6 (3 held)

        """,
    }

    expect read_file("out/students/bo.txt")?.contains("  TEACHER: -2 for the label\n") == true
    expect run_command("accept out bo Fine").stdout.ends_with(" 4/6\n")
    expect read_file("out/marks.csv")?.contains("bo,arithmetic,3,2,0") == true
    expect read_file("out/review.txt") == "ann: which total?\n  in: no input\n"
    for case in ["cents", "round", "'no input'"] {
      expect run_command("undo out bo {case}").exit_code == 0
    }

    expect reports() == before
  })
}

test "a command that's refused prints no table and changes nothing" with scenarios {
  with_grading(() => {
    write_file("out/marks.csv", "edited by hand")
    before = reports()
    expect run_command("accept out cy Fine") == command_error("there's no student `cy`")
    expect run_command("accept out bo ' '") == command_error("REASON can't be blank")
    expect run_command("undo out bo pence") == command_error("there's no case `pence`")
    expect run_command("undo out bo cents")
      == command_error("there's nothing to undo: bo has no decision on `cents`")
    for points in ["4", "-1", "1.5", "one", "''", "99999999999999999999"] {
      ended = run_command("decide out bo cents {points} Why")
      expect ended.exit_code == 2 and ended.stdout == "" and ended.stderr.contains("POINTS")
    }

    for folder in ["class", "nowhere"] {
      expect run_command("accept {folder} bo Fine")
        == command_error("{folder} has no saved grading that can be read, so grade again first")
    }

    expect reports() == before
  })
}

test "damaged decisions stop every command, and a grading before it runs anything" with scenarios {
  with_grading(() => {
    write_file("out/decisions.dat", "")
    for command in [
      "decide out bo cents 1 Why",
      "accept out bo Why",
      "undo out bo cents",
      "tip.json class out",
    ] {
      ended = run_command(command)
      expect ended.exit_code == 2 and ended.stdout == "" and ended.stderr.contains("are damaged")
    }

    expect read_file("out/decisions.dat") == ""
  })
}

test "grading again replaces a damaged grading, and keeps the decisions" with scenarios {
  with_grading(() => {
    expect run_command("accept out bo Fine").exit_code == 0
    write_file("out/grading.dat", "damaged")
    expect run_command("accept out ann Fine").stderr.contains("grade again")
    expect run_command("regrade").exit_code == 0
    expect run_command("accept out ann Fine").stdout.ends_with(" 6/6\n")
  })
}

test "commands at once, or with a grading, all take effect" with scenarios {
  with_grading(() => {
    scenarios.check_concurrent("decide out bo cents 1 Why", each("accept out bo Fine", "regrade"))
  })
}

test "a command that's killed makes all of its decisions or none" with scenarios {
  set_time_limit(120s)
  with_grading(() => {
    expect run_command("decide out bo cents 1 Why").exit_code == 0

    // Ann has nothing left to accept, so from now on that only prints the table.
    expect run_command("accept out ann Fine").exit_code == 0
    scenarios.check_all_or_nothing(each("accept out bo Fine", "regrade"), reads: [
      "accept out ann Fine",
    ])
  })
}

test "after a kill, even a command that's refused brings every report up to date" with scenarios {
  with_grading(() => {
    undecided = reports()
    expect run_command("decide out bo cents 1 Why").exit_code == 0
    _ = simulate(() => run_command("undo out bo cents"))
    _ = run_command("undo out bo cents")
    expect reports() == undecided
  })
}

// The version before pass marks saved these, in base64. Cy earned the 2 points of "round", lost the
// 3 of "cents", and was then awarded one of those.
const old_grading = """
  g2wtybmX8ENUaXBhSmFyaXRobWV0aWOhAhExq+1CY3miBlgOIxpVNQiBlKPg/YP4iVbSU9tYIIVXiy7+bjMJW5/dhnrR
  Fvkw10Eo8mjqgfBnQywnzdg3WCCt7v5UVYEUhp7AL2vIDZqT4N0PIa3enefeo8aLtiunWAJKYXJpdGhtZXRpY2DANzpF
  cm91bmRYOSAgfCBCaWxsOgogID4gODAgICBbYmlsbF0KICB8IFRpcDogMTIKICBvazogdGlwIGlzIHJpZ2h0CoP4iVbS
  U9tYIIVXiy7+bjMJW5/dhnrRFvkw10Eo8mjqgfBnQywnzdg3WCCzP6NwiuCo8Q4A7YUm6wMvZ0gI97Oyn/dc84W0iooq
  TgNKYXJpdGhtZXRpY2DAD5FFY2VudHNYSCAgfCBCaWxsOgogID4gNTAgICBbYmlsbF0KICB8IFRpcDogNwogIFdST05H
  OiB0aXAgc2hvdWxkIGJlIDcuNTAsIG5vdCA3Cpqqo8w=
  """

const old_decisions = """
  gZ0SYmJCY3lFY2VudHODWA6KhLqmg/iJVtJT21gghVeLLv5uMwlbn92GetEW+TDXQSjyaOqB8GdDLCfN2DdYILM/o3CK
  4KjxDgDthSbrAy9nSAj3s7Kf91zzhbSKiipOAwFOT25seSB0aGUgY2VudHP4X8MV
  """

test "reports from before pass marks take commands, and keep their decisions" with scenarios {
  with_grading(() => {
    for (name, saved) in [("grading.dat", old_grading), ("decisions.dat", old_decisions)] {
      write_file("out/{name}", codec.from_base64(saved) else panic("it's base64"))
    }

    expect run_command("decide out cy round 1 Copied") == CommandResult {
      exit_code: 0,
      stdout: "student  arithmetic  total\ncy       2/5         2/5\n",
    }

    expect read_file("out/students/cy.txt")?.contains("total       2/5\n\n") == true
    expect read_file("out/students/cy.txt")?.contains("  TEACHER: Only the cents\n") == true
  })
}
