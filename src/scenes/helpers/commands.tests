// Runs the program's commands, and reads what they print.
import server/scenarios { CommandResult, run_command }

pub fn submitting(name: Str, file: Str, height: Str = "10", alloy: Str = "Ti64") -> Text {
  "submit {name} {file} --height {height} --alloy {alloy} --due 2027-03-15"
}

// Runs a command that has to succeed, and returns what it printed.
pub fn output(arguments: Str) -> ignorable Text { printed_by(run_command(arguments)) }

pub fn printed_by(success: CommandResult) -> Text {
  expect (success.exit_code, success.stderr) == (0, "")
  success.stdout.trim_end()
}

pub fn open_plate_count() -> Int { output("list").lines().size - 1 }

// The commands that show what has become of the parts a to e.
pub const state: List<Text> = ["list", "find a", "find b", "find c", "find d", "find e"]
