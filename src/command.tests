// Runs the real main on a simulated machine. A test that uses this has to be `with scenarios`.
import json
import server/scenarios { CommandResult, run_command, write_file }
import ./helpers { example_rules }
import ./main as timber
import ./rules { Rules }

pub fn run_timber(
  lines: [Text],
  supplied: Rules = example_rules(),
  tries: Size? = none,
) -> CommandResult {
  option = if tries is some(limit) { "--tries {limit} " } else { "" }
  run_with_files("{option}rules history", json.encode(supplied), lines.join("\n"))
}

// The two files are named "rules" and "history".
pub fn run_with_files(arguments: Str, rules_text: Str, history_text: Str) -> CommandResult {
  var ran: CommandResult? = none
  scenarios.run(timber.main, autostart: false, () => {
    write_file("rules", rules_text)
    write_file("history", history_text)
    ran = run_command(arguments)
  })

  ran else panic("the command ran")
}
