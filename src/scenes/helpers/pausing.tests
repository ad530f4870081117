// Pauses a command at a file operation, so that others can overtake it there.
import sim
import server/scenarios { CommandResult, run_command }
import ./commands { printed_by }

// No command in these tests makes this many file operations.
pub const operation_limit = 200

// Returns the command's answer, and what the others returned. That's none, and they don't act, if
// the command had finished by then.
pub fn run_paused_at<T>(
  operation: Int,
  arguments: Str,
  others: concurrent fn() -> T,
) -> (CommandResult, T?) {
  (answer, meanwhile) =
    sim.pause_at_file_operation(operation, 5s, () => run_command(arguments), _ => others())

  if operation == operation_limit { expect meanwhile is none }  // So no operation was left out.
  (answer, meanwhile)
}

// The same, with a run of the test for each operation.
pub fn run_paused<T>(arguments: Str, others: concurrent fn() -> T) -> (CommandResult, T?) {
  run_paused_at(each(1..=operation_limit), arguments, others)
}

// Returns just the answer, or none if the command wasn't overtaken.
pub fn answer_despite(arguments: Str, others: concurrent fn()) -> CommandResult? {
  (answer, meanwhile) = run_paused(arguments, others)
  if meanwhile is none { none } else { answer }
}

// For a command that has to succeed. Returns what each side printed, or none if it wasn't
// overtaken.
pub fn outputs_despite(arguments: Str, others: concurrent fn() -> Text) -> (Text, Text)? {
  (answer, meanwhile) = run_paused(arguments, others)
  (printed_by(answer), try meanwhile)
}
