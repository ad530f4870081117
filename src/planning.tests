import ./part { Millimetres }
import ./samples { at, loose, pinned, plate_of, printer_of, shaped }

fn holding(picture: Str, height: Millimetres, day: time.Day = 15) -> Plate {
  due = time.Date { year: 2027, month: 3, day }
  plate_of(3, 1, [loose(Part { ..shaped("first", picture, height), due }, at(0, 0))])
}

fn numbered(plates: [Plate]) -> List<Numbered> {
  List.filled_by(plates.size, index => Numbered { number: index + 1, plate: plates[index] })
}

// The plates are numbered from 1.
fn chosen(plates: [Plate], part: Part = shaped("new", "#", 50)) -> Int? {
  var search = Search(part, false)
  search.choose(numbered(plates))?.target.number
}

test "a tall part joins tall parts" {
  expect chosen([holding("#", 10), holding("#", 40), holding("#", 20)]) == 2
  expect chosen([holding("#", 49), holding("#", 90, day: 1)]) == 2
}

test "a full plate is passed over for the next quickest" {
  expect chosen([holding("#", 10), holding("###", 50), holding("#", 20)]) == 3
}

test "a tie goes to the nearest due date, and then to the first plate" {
  expect chosen([holding("#", 50, day: 2), holding("#", 60, day: 16), holding("#", 70, day: 30)])
    == 2
  expect chosen([holding("#", 60), holding("#", 50)]) == 1
}

test "it takes a new plate if none has the alloy and room" {
  expect chosen([]) is none
  expect chosen([holding("###", 50)]) is none
  expect chosen([holding("#", 50)], Part { ..shaped("new", "#"), alloy: "316L" }) is none
}

test "a plate that had no room is searched again once it has changed" {
  peg = shaped("peg", "#")
  var search = Search(shaped("new", "##"), false)
  expect search.choose(numbered([plate_of(3, 1, [pinned(peg, at(1, 0))])])) is none
  expect search.choose(numbered([plate_of(3, 1, [loose(peg, at(1, 0))])]))?.target.number == 1
}

test "a new plate turns its first part if it has to" {
  expect new_plate(printer_of(3, 1), shaped("post", "#/#"), false).parts[0].spot.turn == :quarter
  expect new_plate(printer_of(3, 1), shaped("slab", "##/##"), false) fails :too_wide
}

// The plate is "ba.", or ".a." if b has no height.
fn home_of_a(b_height: Millimetres? = none) -> Plate {
  var parts: List<Placed> = [loose(shaped("a", "#", 90), at(1, 0))]
  if b_height is some(height) { parts.push(loose(shaped("b", "#", height), at(0, 0))) }
  plate_of(3, 1, parts)
}

fn planned(part: Part, home: Plate, others: [Plate] = []) -> Plan {
  var search = Search(part, false)
  search.choose_again(home, numbered([home] + others))
}

test "a revised part leaves its plate only for one that's quicker, whatever the due dates" {
  part = Part { ..shaped("a", "#", 50), due: time.Date { year: 2027, month: 3, day: 1 } }
  expect planned(part, home_of_a(20), [holding("#", 20, day: 1)]) == :stay(:revise(part))
  expect planned(part, home_of_a(20), [holding("###", 50)]) == :stay(:revise(part))
  expect planned(part, home_of_a(20), [holding("#", 10), holding("#", 21)])
    is :move(Choice { target: Numbered { number: 3, .. }, .. })
}

test "a revised part that has no room on its plate takes a slower one, or a new one" {
  part = each(shaped("a", "###", 50), Part { ..shaped("a", "#", 50), alloy: "316L" })
  roomy = plate_of(4, 1, [loose(Part { ..shaped("first", "#"), alloy: part.alloy }, at(0, 0))])
  expect planned(part, home_of_a(50), [roomy])
    is :move(Choice { target: Numbered { number: 2, .. }, .. })
  expect planned(part, home_of_a(50)) == :new_plate
}

test "a part that was alone has its plate in place of a new one, in any alloy" {
  steel = Part { ..shaped("a", "#"), alloy: "316L" }
  expect planned(steel, home_of_a(), [holding("#", 50)]) == :stay(:revise(steel))
  expect planned(shaped("a", "#"), home_of_a(), [holding("#", 1)]) is :move(_)

  long = shaped("a", "###")
  expect planned(long, home_of_a())
    == :stay(:relocate(Proposal { newcomer: loose(long, at(0, 0)), moves: [] }))
}

fn change_on(plate: Plate, part: Part, is_pinned: Bool = false) -> Change {
  var search = Search(part, is_pinned)
  search.change_for(plate)
}

test "a part that's sent to another plate gets a new part's spot there" {
  part = shaped("a", "##", 90)
  plate = plate_of(3, 1, [loose(shaped("b", "#"), at(each(0, 1), 0))])
  var search = Search(part, false)
  :add(proposal) = change_on(plate, part) else panic("it's new to that plate")
  expect search.choose(numbered([plate]))?.proposal == proposal
}

test "a part that's sent to its own plate keeps its spot if it can" {
  short = shaped("a", "##")
  expect change_on(home_of_a(20), short, each(false, true)) == :revise(short)

  long = Part { ..shaped("a", "###"), alloy: "316L" }
  expect change_on(home_of_a(), long)
    == :relocate(Proposal { newcomer: loose(long, at(0, 0)), moves: [] })
}

test "a named plate refuses a part for its alloy, then for room, and then for its pin" {
  (plate, is_pinned) = (each(holding("#", 20), home_of_a(20)), each(false, true))
  expect change_on(plate, Part { ..shaped("a", "###"), alloy: "316L" }, is_pinned) fails :alloy
  expect change_on(plate, shaped("a", "###"), is_pinned) fails :room

  expect change_on(holding("#", 20), shaped("a", "#"), true) fails :pin
  expect change_on(home_of_a(), shaped("a", "###"), true) fails :pin
}
