// These run the real main on a simulated machine, which has no /proc. The scripts in test/ grade
// real programs.
import server/scenarios { CommandResult, run_command }
import ./samples

fn with_tool(scene: fn()) {
  tip = samples.tip_json()
  broken = tip.replace(`"23"`, `"lots"`)
  files: [(Str, [u8])] = [
    ("tip.json", tip.bytes),
    ("broken.json", broken.bytes),
    ("class/ann.py", "print(1)"),
    ("empty/.hidden", ""),
  ]
  scenarios.run(main, autostart: false, files: files, scene)
}

fn refusal(message: Str) -> CommandResult {
  CommandResult { exit_code: 2, stderr: "fairmarks: {message}\n" }
}

test "what would spoil every mark is refused before any grading" with scenarios {
  with_tool(() => {
    expect run_command("nowhere.json class out") == refusal("nowhere.json: no such file or folder")
    expect run_command("broken.json class out")
      == refusal("broken.json: case `round numbers`: `lots` isn't a number")
    expect run_command("tip.json empty out") == refusal("empty has no submissions")
    expect run_command("tip.json class out").stderr.contains("can't watch programs on this machine")
    expect run_command("tip.json class class/out")
      == refusal("the reports would be written among the submissions")
    expect run_command("--help").stdout.contains("usage")
  })
}
