// Sets of commands to race and to interrupt, each for one of the shops in shops.tests.
import server/scenarios { run_command }
import ./commands { state, submitting }
import ./files { drawing_of }
import ./refusals { empty_plate, failure }

// Commands for a shop where plate 1 has the cube a.
pub type Action = add_cube | add_bar | add_steel | add_more_steel | add_namesake | pin | seal

pub fn Action.arguments(self) -> Text {
  match self {
    :add_cube => submitting("b", "cube")
    :add_bar => submitting("c", "bar", "20")
    :add_steel => submitting("d", "cube", alloy: "316L")
    :add_more_steel => submitting("e", "cube", alloy: "316L")
    :add_namesake => submitting("b", "cube", alloy: "316L")
    :pin => "pin a"
    :seal => "seal 1"
  }
}

// Commands for the crowded plate. The first three each push both its parts to the left. There's
// then room for the rod and the hook together, or for the brick. The peg takes a's new spot.
pub type Shuffle = add_rod | add_hook | add_brick | add_peg | pin | unpin | seal

pub fn Shuffle.arguments(self) -> Text {
  match self {
    :add_rod => submitting("b", "rod")
    :add_hook => submitting("c", "hook")
    :add_brick => submitting("d", "brick") + " --pin"
    :add_peg => submitting("e", "peg") + " --pin"
    :pin => "pin a"
    :unpin => "unpin a"
    :seal => "seal 1"
  }
}

pub const crowded_state: List<Text> = state + ["find f"]

// Ways to drop or replace the cube a, of the two plates. Each new version is 7 mm tall.
pub table Amendment | arguments: Str                      | number: Int {
  withdraw          | "withdraw a"                        | 0
  stay              | "revise a --height 7"               | 1
  move              | "revise a --height 7 --alloy 316L"  | 2
  open              | "revise a --height 7 --alloy IN718" | 3
}

// What `drawn_versions` has to return once it has taken effect.
pub fn Amendment.versions(self) -> List<(Int, Int)> {
  if self == :withdraw { [] } else { [(@number, 7)] }
}

// Seals each plate that isn't empty, and returns the number and a's height for each drawing with a.
pub fn drawn_versions() -> List<(Int, Int)> {
  var versions = List<(Int, Int)>()
  for number in 1..=5 {
    sealing = run_command("seal {number}")
    if sealing == empty_plate(number) or sealing == failure(1, "there's no plate {number}") {
      continue
    }

    expect sealing.exit_code == 0
    versions += [7, 10]
      .filter(height => drawing_of(number).contains(". a: {height} mm"))
      .map(height => (number, height))
  }

  versions
}

// A command that's stopped after a has left plate 1 doesn't tidy these, and nobody needs to.
pub const untidied: List<Text> = [
  "shop/parts/a/last.json", "shop/open/1/plate.json", "shop/drawn/1/emptied/plate.json",
]
