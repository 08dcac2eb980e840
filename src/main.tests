// Runs the real main on a simulated machine, for the tests in command_tests/.
import server/scenarios { read_file, run_command }

pub fn with_tool(scene: fn()) {
  scenarios.run(main, autostart: false, files: [("plain", "text")], scene)
}

pub fn saved(path: Str) -> Text { read_file(path) else panic("the file wasn't saved") }

pub fn sheet_and_key(folder: Str, name: Str) -> (Text?, Text?) {
  (read_file("{folder}/{name}-question.svg"), read_file("{folder}/{name}-key.svg"))
}

// Runs the command, and returns the answer letters that it prints.
pub fn letters(arguments: Str) -> Text {
  result = run_command(arguments)
  expect result.exit_code == 0
  result.stdout.lines().map(line => line.last_bytes(1)).join("")
}

pub const increases = "--shape increase --count increase --shading increase"

pub const advice = "Check the level and the named rules."
pub const taken = "is already there, and differs. {advice} Another folder is only for a new set.\n"
