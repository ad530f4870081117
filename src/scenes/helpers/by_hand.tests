// What the operator does to a shop without the program, and so with no lock.
import io
import system
import server/scenarios { main_host }

// As with mv, a power cut may undo the move, unless it's made durable. If it fails for one of the
// reasons in `unless`, nothing happens.
pub fn move_by_hand(from: Path, to: Path, is_durable: Bool = false, unless: [system.FsError] = []) {
  main_host().run_function(() => {
    io.rename_new(from, to, durable: is_durable) catch e {
      if not unless.has(e.reason) { panic("{e}") }
    }
  })
}

pub fn delete_by_hand(folder: Path, is_durable: Bool = false) {
  main_host().run_function(() => {
    io.remove_tree(folder, durable: is_durable) catch e { panic("{e}") }
  })
}
