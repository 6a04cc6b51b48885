// These tests run the real main on a simulated machine. The scripts in test/ watch real programs.
import server/scenarios { CommandResult, run_command }

fn with_tool(scene: fn()) {
  scenarios.run(main, autostart: false, files: [("in.csv", "a\nb\n")], scene)
}

fn refusal(message: Str) -> CommandResult {
  CommandResult { exit_code: 2, stderr: "slowpart: {message}\n" }
}

test "nothing is started for an input that's missing" with scenarios {
  with_tool(() => {
    expect run_command("run x.csv -- importer") == refusal(`"./x.csv": no such file or folder`)
  })
}

test "sizes and intervals are checked" with scenarios {
  with_tool(() => {
    for option in ["--buffer 0", "--buffer lots", "--buffer 99999P", "--interval 0s"] {
      result = run_command("run in.csv {option} -- importer")
      expect result.exit_code == 2
      expect result.stderr.contains("{option.cut(' ').0}")
    }
  })
}
