// Runs the real main on a simulated machine, for the tests in end_to_end/.
import server/scenarios { CommandResult, run_command }

// In this race, no call would last at ticks 183 to 185, or 296 to 299.
pub const has_empty_lines = "-s 177 -o 4,5,3,7,1,2,6 breakaway:3"

pub fn with_tool(scene: fn()) { scenarios.run(main, autostart: false, scene) }

pub fn run(arguments: Str, has_terminal: Bool = false) -> CommandResult {
  var ran = CommandResult {}
  with_tool(() => { ran = run_command(arguments, has_terminal: has_terminal) })
  ran
}

// The output of a command, which has to succeed, and tell of just these dropped moments.
pub fn printed(arguments: Str, dropped: [Str] = []) -> Text {
  ran = run(arguments)
  expect ran.exit_code == 0
  expect ran.stderr == dropped.map(why => "derby: dropped {why}\n").join("")
  ran.stdout
}

// The commentary's lines that come before the result.
pub fn calls(arguments: Str, dropped: [Str] = []) -> Text {
  printed("{arguments} -v commentary", dropped).cut_text("\nResult:").0
}
