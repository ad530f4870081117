// The one way to try again.
//
// A command reads the shop before it has the locks that it needs, and the operator takes none. So a
// function may find that another command has got in first, or that a plate has been moved by hand.
// It then fails with TryAgain, having placed, changed and drawn no part. It doesn't loop, and it
// doesn't return none or false, which only ever mean that something isn't there or isn't so.

// This says nothing of where a plate went, since the operator may move it anywhere.
pub data TryAgain {}

// Each command runs in this, with whatever it keeps between tries outside it. A try only fails if
// the shop has changed since it began, so there's no limit on them.
pub fn with_retries<T, E>(command: fn() -> T fails TryAgain | E) -> T fails E {
  loop {
    return command() catch TryAgain(_) { continue }
  }
}
