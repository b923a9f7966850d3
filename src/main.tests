// These helpers run the real main on a simulated machine. The tests that use them are in
// src/tests, with a file for each subject.
import server/scenarios { CommandResult, read_file, run_command }

pub fn with_tool(scene: fn()) { scenarios.run(main, autostart: false, scene) }

pub fn run_cleanly(command: Str) {
  result = run_command(command)
  expect result.exit_code == 0 and result.stderr == ""
}

pub fn refusal(exit_code: u8, message: Str) -> CommandResult {
  CommandResult { exit_code, stderr: "gravsim: {message}\n" }
}

pub fn contents(path: Str) -> Text { read_file(path) else panic("{path} is missing") }

test "the help gives the default pattern, --day-hours and --tare" with scenarios {
  words = each("(step by default)", "--day-hours H", "--tare READING:SIZE")
  with_tool(() => { expect run_command("generate --help").stdout.contains(words) })
}
