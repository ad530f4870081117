// The program uses only the names in a shop that README.md lists, and leaves the rest alone.
import server/scenarios { read_file, write_file }
import ./helpers/by_hand { move_by_hand }
import ./helpers/command_sets { Action, Amendment }
import ./helpers/commands { output, submitting }
import ./helpers/files { names_in, tree }
import ./helpers/pausing { answer_despite }
import ./helpers/shops { with_shop, with_two_plates }

test "a plate that's set aside as next is left alone when another is opened" with scenarios {
  with_shop(() => {
    output(submitting("strut", "cube"))
    is_sealed = each(false, true)
    if is_sealed { output("seal 1") }
    move_by_hand(if is_sealed { "shop/sealed/1" } else { "shop/open/1" }, "shop/next")
    write_file("shop/next/todo.txt", "print this next")
    before = tree("shop/next")

    number = if is_sealed { 2 } else { 1 }
    expect output(submitting("z", "cube", alloy: "Q"))
      == "part=z plate={number} status=open x=0 y=0 turn=0 pinned=no added_seconds=9008 moved=0"
    expect tree("shop/next") == before and names_in("shop/open/{number}") == ["plate.json"]
  })
}

// Whether README.md says that the program keeps this path, in a shop, for itself.
fn is_reserved(path: Str) -> Bool {
  names = path.split('/').list()
  if names.any(name => name.ends_with(".kept-by-plate") or name.ends_with(".saving~")) {
    return true
  }

  match names {
    ["printer.json" | "open" | "sealed"] | ["parts" | "drawn", ..] => true
    ["open" | "sealed", number] | ["open" | "sealed", number, "plate.json" | "layout.svg"] =>
      number.to_int() is not none
    else => false
  }
}

test "no command uses a name that the operator might, even for a moment" with scenarios {
  set_time_limit(120s)
  with_two_plates(() => {
    commands = Action.all.map(action => action.arguments())
      + Amendment.all.map(amendment => "{amendment.arguments}")
      + [submitting("e", "slab")]
    _ = answer_despite(each(commands), () => {
      expect tree("shop").keys().filter(path => not is_reserved(path)) == []
    })
  })
}

test "opening a plate leaves alone whatever the operator has put in the shop" with scenarios {
  with_two_plates(() => {
    place = each("shop", "shop/open", "shop/open/1")
    ending = each("", "/notes.txt")
    paths = ["next", "new", "a.new", "a.draft"].map(name => "{place}/{name}{ending}")
    for path in paths { write_file(path, "mine") }

    expect output(each(submitting("e", "slab"), Amendment.open.arguments)).contains("plate=3 ")
    expect paths.all(path => read_file(path) == "mine")
    expect names_in("shop/open/3") == ["plate.json"]
  })
}
