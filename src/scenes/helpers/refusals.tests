// What a command answers when it can't do its job.
import server/scenarios { CommandResult, read_file, run_command }
import /src/shop

pub fn failure(exit_code: Int, message: Str) -> CommandResult {
  CommandResult { exit_code, stderr: "plate: {message}\n" }
}

pub fn archived_plate(number: Int) -> CommandResult { failure(1, "plate {number} is archived") }

pub fn archived_part(name: Str, number: Int) -> CommandResult {
  failure(1, "{name} is on plate {number}, which is archived. A reprint needs a new name")
}

pub fn empty_plate(number: Int) -> CommandResult { failure(1, "plate {number} is empty") }

pub fn withdrawn_part(name: Str, number: Int) -> CommandResult {
  failure(1, "{name} was withdrawn from plate {number}")
}

pub fn pinned_part(name: Str, number: Int) -> CommandResult {
  failure(1, "{name} is pinned on plate {number}, and its new version can't lie there")
}

pub fn kept_off(name: Str, number: Int, why: Str, is_pinned: Bool = false) -> CommandResult {
  failure(
    1,
    "{name} {if is_pinned { "is pinned, and " } else { "" }}can't go on plate {number}: {why}",
  )
}

pub const other_alloy = "the other parts there are of a different alloy"
pub const no_room = "the search found no room there"
pub const must_move = "it would have to move"

pub fn outdated(folder: Str, why: Str) -> CommandResult {
  failure(3, "shop/{folder} can't be drawn: {why}. README.md says how to carry on")
}

pub const on_plate_3 = "strut has since been placed on plate 3"

// Runs a revision that's to be refused, and checks that none of the first plates has changed.
pub fn refused_revision(arguments: Str) -> CommandResult {
  before = plate_files()
  answer = run_command("revise {arguments}")
  expect plate_files() == before
  answer
}

fn plate_files() -> List<Text?> {
  [1, 2, 3, 4, 5].flat_map(number => {
    shop.Status.all.map(status => read_file("shop/{status.name}/{number}/plate.json"))
  })
}
