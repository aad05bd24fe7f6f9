// These tests run the real main on a simulated machine.
import server/scenarios { CommandResult, run_command }

const example_rules: Str = embed "../example/rules.json"

fn with_tool(scene: fn()) {
  scenarios.run(main, autostart: false, files: [("rules", example_rules)], scene)
}

test "the rules are read from a file" with scenarios {
  with_tool(() => {
    expect run_command("rules") == CommandResult { stdout: "8\n" }
    expect run_command("x")
      == CommandResult { exit_code: 2, stderr: "timber: x: no such file or folder\n" }
  })
}
