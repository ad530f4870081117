// A plain model of which copy of a part counts, as plates are set aside and put back.
import server/scenarios { read_file, run_command }
import /src/shop
import ./helpers/by_hand { delete_by_hand, move_by_hand }
import ./helpers/commands { output, submitting }
import ./helpers/refusals { failure }
import ./helpers/shops { with_shop }
import ./helpers/slots { Few, Slot }

// It's set aside if it has no slot. Each time that a part is placed makes a copy, which is known by
// when that was.
data PlateOfCopies { id: Int, slot: (shop.Status, Int)?, copies: Map<Text, Int> = Map() }

fn PlateOfCopies.path(self) -> Path {
  (status, number) = @slot else return "aside{@id}"
  "shop/{status.name}/{number}"
}

data CopiesModel {
  plates: List<PlateOfCopies> = [],
  now: Int = 0,
  last_used: Map<Int, Int> = Map(),  // When each copy was placed or revised.
  drawn: Map<Text, Int> = Map(),
  withdrawn: Set<Text> = Set(),
}

// A part's name, or an alloy.
type Letter = a | b

type CopiesStep =
  | send(Letter, Letter)
  | send_again(Few)
  | revise(Letter, Letter)
  | withdraw(Letter)
  | set_aside(Few)
  | put(Few, Slot)
  | seal(Few)

type CopiesSteps = List<CopiesStep> where it.size <= 20

// The index of the plate whose copy counts: the one that was drawn, or else the newest in the shop.
fn CopiesModel.home(self, name: Str) -> Int? {
  var offers = List<(Int, Int)>()
  for at, plate in @plates {
    made = plate.copies.get(name) else continue
    if plate.slot is not none and (@drawn.get(name) else made) == made {
      offers.push((@last_used[made], at))
    }
  }

  if @withdrawn.has(name) { none } else { offers.max().map(offer => offer.1) }
}

// Puts the copy on the plate that the receipt names.
fn CopiesModel.lay(edit self, name: Str, made: Int, receipt: Str) {
  number = receipt.words().get(1)?.trim_prefix("plate=").to_int() else panic("{receipt}")
  at = @plates.find_where(plate => plate.slot == (:open, number)) else {
    @plates.push(PlateOfCopies { id: @now, slot: (:open, number) })
    @plates.size - 1
  }

  @plates[at].copies[name] = made
  @last_used[made] = @now
}

fn CopiesModel.send(edit self, name: Str, alloy: Letter) {
  @now += 1
  if @home(name) is some(at) {
    (status, number) = @plates[at].slot else panic("it's in the shop")
    expect output("find {name}").contains("plate={number} status={status.name} ")
  } else if @withdrawn.has(name) or @drawn.has(name) {
    why = if @withdrawn.has(name) { "withdrawn" } else { "archived" }
    expect run_command(submitting(name, "cube")).stderr.contains(why)
  } else {
    @lay(name, @now, output(submitting(name, "cube", alloy: alloy.name)))
  }
}

// Withdraws the part if there's no alloy.
fn CopiesModel.amend(edit self, name: Str, alloy: Letter?) {
  @now += 1
  answer = run_command(match alloy {
    some(new) => "revise {name} --alloy {new.name} --height {10 + @now}"
    none => "withdraw {name}"
  })

  at = @home(name) else {
    expect answer.exit_code == if alloy is none and @withdrawn.has(name) { 0 } else { 1 }
    return
  }

  if @plates[at].slot is some((:sealed, number)) {
    expect answer == failure(1, "plate {number} is sealed")
    return
  }

  expect answer.exit_code == 0
  made = @plates[at].copies.swap_remove(name) else panic("that's its home")
  if alloy is none { @withdrawn.add(name) } else { @lay(name, made, answer.stdout) }
  @plates.retain(plate => not plate.copies.is_empty())
}

// A plate that goes into open/ is reopened.
fn CopiesModel.put(edit self, at: Int, slot: (shop.Status, Int)?) {
  plate = @plates.get(at) else return
  is_taken = @plates.any(other => other.id != plate.id and other.slot?.1 == slot?.1)
  if plate.slot == slot or slot is not none and is_taken { return }

  moved = PlateOfCopies { ..plate, slot }
  move_by_hand(plate.path(), moved.path())
  if slot is some((:open, _)) { delete_by_hand("{moved.path()}/layout.svg") }
  @plates[at] = moved
}

fn CopiesModel.seal(edit self, at: Int) {
  plate = @plates.get(at) else return
  (status, number) = plate.slot else return
  answer = run_command(if status == :open { "seal {number}" } else { "draw {number}" })
  @plates[at].slot = (:sealed, number)

  stale = plate.copies.keys().filter(name => @home(name) != at)
  expect answer.exit_code == if stale.is_empty() { 0 } else { 3 }
  expect stale.all(name => answer.stderr.contains(" {name} has since been "))
  if stale.is_empty() {
    for name, made in plate.copies { @drawn[name] = made }
  }
}

fn CopiesModel.carry_out(edit self, step: CopiesStep) {
  match step {
    :send(letter, alloy) => @send(letter.name, alloy)
    :send_again(number) => {
      names = @plates.get(number - 1)?.copies.keys() else []
      @put(number - 1, none)
      for name in names { @send(name, :a) }
    }
    :revise(letter, alloy) => @amend(letter.name, alloy)
    :withdraw(letter) => @amend(letter.name, none)
    :set_aside(number) => @put(number - 1, none)
    :put(number, slot) => @put(number - 1, (slot.status, slot.number))
    :seal(number) => @seal(number - 1)
  }
}

// Tries to print every plate, and then goes by the drawings alone.
fn CopiesModel.expect_no_harm(edit self) {
  for at in 0..@plates.size {
    @put(at, (:sealed, 100 + at))
    @seal(at)
  }

  drawings = @plates.filter_map(plate => read_file("{plate.path()}/layout.svg")).join("")
  for letter in Letter.all {
    expect drawings.count("<title>{letter.name}<")
      <= if @withdrawn.has(letter.name) { 0 } else { 1 }
  }
}

test "the shop agrees with a plain model of which copy counts" (steps: CopiesSteps) with scenarios {
  set_time_limit(120s)
  with_shop(() => {
    var model = CopiesModel {}
    start: List<CopiesStep> = [:send(:a, :a), :send(:b, :a), :send_again(1)]
    for step in start + steps { model.carry_out(step) }
    model.expect_no_harm()
  })
}

test "the shop agrees with that model after any three things are done to two copies"
    with scenarios {
  set_time_limit(120s)
  with_shop(() => {
    // Both copies begin as plate 1, and the older is set aside.
    var model = CopiesModel {}
    model.carry_out(:send(:a, :a))
    model.carry_out(:send_again(1))

    (first, other) = (Slot { status: :open, number: 1 }, Slot { status: :open, number: 2 })
    deeds: List<List<CopiesStep>> = [
      [:put(1, other)],
      [:set_aside(2), :put(1, first)],
      [:set_aside(1), :put(2, first)],
      [:put(2, other)],
      [:seal(1)],
      [:seal(2)],
      [:withdraw(:a)],
      [:revise(:a, :b)],
      [:send_again(2)],
    ]
    for _ in 0..3 {
      for step in deeds[each(0..deeds.size)] { model.carry_out(step) }
    }

    model.expect_no_harm()
  })
}
