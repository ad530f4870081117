// A plain model of which plate each part goes on, and of the time that it adds.
import server/scenarios { CommandResult, run_command, write_file }
import ./helpers/commands { open_plate_count, output }
import ./helpers/files { is_drawn }
import ./helpers/refusals {
  empty_plate, failure, kept_off, no_room, other_alloy, refused_revision, withdrawn_part,
}
import ./helpers/shops { with_printer }
import ./helpers/slots { Few }

// A part that's one cell deep. Its height is in centimetres, and it's due on that day of March.
data Stick { length: Few, height: Few, day: Few, is_steel: Bool }
data PlateOfSticks { sticks: List<Stick> = [], is_sealed: Bool = false }
type StickIndex = Int where 0 <= it <= 4

type PlacementStep =
  | add(Stick)
  | resend(StickIndex)
  | withdraw(StickIndex)
  | revise(StickIndex, Stick)
  | send(StickIndex, Stick?, to: Few)
  | seal(Few)

type PlacementSteps = List<PlacementStep> where it.size <= 30

fn Stick.arguments(self, index: Int) -> Text { "submit p{index} {@description()}" }

fn Stick.description(self) -> Text {
  alloy = if @is_steel { "316L" } else { "Ti64" }
  "stick{@length} --height {@height * 10} --alloy {alloy} --due 2027-03-0{@day}"
}

const stick_printer = "--width 6 --depth 1 --clearance 0 --cell 2 --max-height 40 --layer 0.5"
  + " --setup-minutes 3 --recoat-seconds 7 --melt-rate 8"

fn model_seconds(sticks: [Stick]) -> Int {
  tallest = sticks.map(stick => stick.height).max() else return 0
  180 + 140 * tallest + sticks.sum(stick => 5 * stick.length * stick.height)
}

// Loose sticks can always be pushed together, so only their total length counts.
fn model_cost(plate: PlateOfSticks, stick: Stick) -> Int? {
  together = plate.sticks + [stick]
  if plate.is_sealed or together.sum(other => other.length) > 6 { return none }
  if together.any(other => other.is_steel != stick.is_steel) { return none }
  model_seconds(together) - model_seconds(plate.sticks)
}

fn model_choice(plates: [PlateOfSticks], stick: Stick) -> Int? {
  var offers = List<(Int, Int, Int)>()
  for index, plate in plates {
    day = plate.sticks.map(other => other.day).min() else continue  // An empty plate is finished.
    offers.push((model_cost(plate, stick) else continue, (day - stick.day).abs(), index))
  }

  offers.min().map(offer => offer.2)
}

// The old version has been lifted off the plate at `home`.
fn model_rechoice(plates: [PlateOfSticks], home: Int, stick: Stick) -> Int {
  best = model_choice(plates, stick)
  home_cost = model_cost(plates[home], stick) else return best else plates.size
  if best is some(other) and model_cost(plates[other], stick) is some(cost) and cost < home_cost {
    return other
  }

  home
}

// A stick's present version, and the index of its plate.
data Sent { stick: Stick, plate: Int, is_withdrawn: Bool = false }
data PlacementModel { plates: List<PlateOfSticks> = [], sent: List<Sent> = [] }

fn PlacementModel.total_seconds(self) -> Int { @plates.sum(plate => model_seconds(plate.sticks)) }

// Puts the stick on that plate, which may be a new one.
fn PlacementModel.lay(edit self, stick: Stick, plate: Int) {
  if plate == @plates.size { @plates.push(PlateOfSticks {}) }
  @plates[plate].sticks.push(stick)
}

fn PlacementModel.lift(edit self, sent: Sent) {
  edit sticks = @plates[sent.plate].sticks
  _ = sticks.remove(sticks.find(sent.stick) else panic("it's on its plate"))
}

fn PlacementModel.add(edit self, stick: Stick) {
  earlier = @total_seconds()
  plate = model_choice(@plates, stick) else @plates.size
  @lay(stick, plate)
  receipt = output(stick.arguments(@sent.size))
  expect receipt.contains("plate={plate + 1} status=open")
  expect receipt.contains("added_seconds={@total_seconds() - earlier} ")
  @sent.push(Sent { stick, plate })
}

fn PlacementModel.resend(self, index: Int) {
  sent = @sent.get(index) else return
  command = sent.stick.arguments(index) + " --pin"
  if sent.is_withdrawn {
    expect run_command(command) == withdrawn_part("p{index}", sent.plate + 1)
    return
  }

  receipt = output(command)
  expect receipt.contains("plate={sent.plate + 1} ")
  expect receipt.ends_with("pinned=no added_seconds=0 moved=0")
}

fn PlacementModel.withdraw(edit self, index: Int) {
  sent = @sent.get(index) else return
  number = sent.plate + 1
  if not sent.is_withdrawn and @plates[sent.plate].is_sealed {
    expect run_command("withdraw p{index}") == failure(1, "plate {number} is sealed")
    return
  }

  earlier = @total_seconds()
  if not sent.is_withdrawn { @lift(sent) }
  @sent[index].is_withdrawn = true
  expect output("withdraw p{index}")
    == "part=p{index} plate={number} status=withdrawn saved_seconds={earlier - @total_seconds()}"
}

fn PlacementModel.revise(edit self, index: Int, stick: Stick) {
  sent = @sent.get(index) else return
  result = run_command("revise p{index} --outline {stick.description()}")
  if sent.is_withdrawn {
    expect result == withdrawn_part("p{index}", sent.plate + 1)
    return
  }

  if stick != sent.stick and @plates[sent.plate].is_sealed {
    expect result == failure(1, "plate {sent.plate + 1} is sealed")
    return
  }

  earlier = @total_seconds()
  @lift(sent)
  is_redesigned = Stick { ..stick, day: sent.stick.day } != sent.stick
  plate = if is_redesigned { model_rechoice(@plates, sent.plate, stick) } else { sent.plate }
  @lay(stick, plate)
  @sent[index] = Sent { stick, plate }
  expect result.stdout.contains("plate={plate + 1} ")
  expect result.stdout.contains("added_seconds={@total_seconds() - earlier} ")
  if not is_redesigned { expect result.stdout.ends_with("moved=0\n") }
}

// Sends a stick to that plate, in a new version or as it is.
fn PlacementModel.send(edit self, index: Int, version: Stick?, number: Int) {
  sent = @sent.get(index) else return
  (name, stick, plate) = ("p{index}", version else sent.stick, number - 1)
  options = if version is none { "" } else { " --outline {stick.description()}" }
  arguments = "{name} --plate {number}{options}"
  if @refusal_to_send(name, sent, stick, number) is some(expected) {
    expect refused_revision(arguments) == expected
    return
  }

  earlier = @total_seconds()
  @lift(sent)
  @lay(stick, plate)
  @sent[index] = Sent { stick, plate }
  receipt = output("revise {arguments}")
  expect receipt.contains("plate={number} ")
  expect receipt.contains("added_seconds={@total_seconds() - earlier} ")
}

fn PlacementModel.refusal_to_send(
  self,
  name: Str,
  sent: Sent,
  stick: Stick,
  number: Int,
) -> CommandResult? {
  is_own = number == sent.plate + 1
  if sent.is_withdrawn { return withdrawn_part(name, sent.plate + 1) }
  if is_own and stick == sent.stick { return none }
  if @plates[sent.plate].is_sealed { return failure(1, "plate {sent.plate + 1} is sealed") }

  plate = @plates.get(number - 1) else return failure(1, "there's no plate {number}")
  if plate.sticks.is_empty() { return empty_plate(number) }
  if plate.is_sealed { return failure(1, "plate {number} is sealed") }

  is_alone = is_own and plate.sticks.size == 1
  if not is_alone and plate.sticks[0].is_steel != stick.is_steel {
    return kept_off(name, number, other_alloy)
  }

  taken = plate.sticks.sum(other => other.length) - if is_own { sent.stick.length } else { 0 }
  if taken + stick.length > 6 { kept_off(name, number, no_room) } else { none }
}

fn PlacementModel.seal(edit self, number: Int) {
  plate = @plates.get(number - 1) else return
  if plate.sticks.is_empty() {
    expect run_command("seal {number}") == empty_plate(number)
  } else {
    output("seal {number}")
    @plates[number - 1].is_sealed = true
  }
}

// Checks that the same plates are open, and that each stick is on just its own plate's drawing.
fn PlacementModel.seal_all(edit self) {
  expect open_plate_count()
    == @plates.count(plate => not plate.is_sealed and not plate.sticks.is_empty())
  for index in 0..@plates.size {
    if not @plates[index].is_sealed { @seal(index + 1) }
    if @plates[index].sticks.is_empty() { continue }

    for order, sent in @sent {
      expect is_drawn("p{order}", index + 1) == (sent.plate == index and not sent.is_withdrawn)
    }
  }
}

test "the shop agrees with a plain model of where sticks go" (steps: PlacementSteps)
    with scenarios {
  set_time_limit(120s)
  with_printer(stick_printer, () => {
    for length in 1..=4 { write_file("stick{length}", "#".repeat(length)) }
    var model = PlacementModel {}
    for step in steps {
      match step {
        :add(stick) => model.add(stick)
        :resend(index) => model.resend(index)
        :withdraw(index) => model.withdraw(index)
        :revise(index, stick) => model.revise(index, stick)
        :send(index, version, number) => model.send(index, version, number)
        :seal(number) => model.seal(number)
      }
    }

    model.seal_all()
  })
}

test "the shop agrees with the plain model when any stick is sent to any plate" with scenarios {
  with_printer(stick_printer, () => {
    for length in 1..=4 { write_file("stick{length}", "#".repeat(length)) }
    short = Stick { length: 2, height: 2, day: 1, is_steel: false }
    (steel, long) = (Stick { ..short, is_steel: true }, Stick { ..short, length: 4, height: 3 })

    // Plate 1 has two sticks and plate 2 has one. Plate 3 is sealed, and plate 4 is empty.
    var model = PlacementModel {}
    for stick in [short, Stick { ..short, length: 3 }, long, long, long] { model.add(stick) }
    model.seal(3)
    model.withdraw(4)

    version: Stick? = each(none, steel, long, Stick { ..short, length: 1 })
    model.send(each(0..5), version, each(1..=5))
    model.seal_all()
  })
}
