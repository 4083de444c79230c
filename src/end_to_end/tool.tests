// Runs the real main on a simulated machine, for main.tests and the tests in this folder.
import server/scenarios { CommandResult, run_command }
import ../main

pub const two_versions = "@ 9:00\nTea 2\nPie 4\n@ 12:00\nTea 3\n"

pub const two_days = "@ 2027-01-07 8:00\nSoup £4\n@ 2027-01-08 8:00\nPie £5\n"

// The machine has `two_versions` in a file called menu.
pub fn with_tool(scene: fn()) {
  scenarios.run(main.main, autostart: false, files: [("menu", two_versions)], scene)
}

pub fn refusal(exit_code: u8, message: Str) -> CommandResult {
  CommandResult { exit_code, stderr: "chalkboard: {message}\n" }
}

// What a run prints, which has to succeed.
fn output_of(options: Str, input: Str) -> Text {
  ran = run_command(options, input)
  expect ran == CommandResult { stdout: ran.stdout }
  ran.stdout
}

pub fn plan_of(input: Str, options: Str = "") -> Text { output_of("{options} --plan", input) }

pub fn boards_of(input: Str, options: Str = "") -> Text { output_of("--boards {options}", input) }
