import ./part { Millimetres }
import ./samples { at, loose, pinned, plate_of, printer_of, shaped }

fn holding(picture: Str, height: Millimetres, day: time.Day = 15) -> Plate {
  due = time.Date { year: 2027, month: 3, day }
  plate_of(3, 1, [loose(Part { ..shaped("first", picture, height), due }, at(0, 0))])
}

fn chosen(plates: [Plate], part: Part = shaped("new", "#", 50)) -> Size? {
  var search = Search(part, false)
  search.choose(plates)?.index
}

test "a tall part joins tall parts" {
  expect chosen([holding("#", 10), holding("#", 40), holding("#", 20)]) == 1
  expect chosen([holding("#", 49), holding("#", 90, day: 1)]) == 1
}

test "a full plate is passed over for the next quickest" {
  expect chosen([holding("#", 10), holding("###", 50), holding("#", 20)]) == 2
}

test "a tie goes to the nearest due date, and then to the first plate" {
  expect chosen([holding("#", 50, day: 2), holding("#", 60, day: 16), holding("#", 70, day: 30)])
    == 1
  expect chosen([holding("#", 60), holding("#", 50)]) == 0
}

test "it takes a new plate if none has the alloy and room" {
  expect chosen([]) is none
  expect chosen([holding("###", 50)]) is none
  expect chosen([holding("#", 50)], Part { ..shaped("new", "#"), alloy: "316L" }) is none
}

test "a plate that had no room is searched again once it has changed" {
  peg = shaped("peg", "#")
  var search = Search(shaped("new", "##"), false)
  expect search.choose([plate_of(3, 1, [pinned(peg, at(1, 0))])]) is none
  expect search.choose([plate_of(3, 1, [loose(peg, at(1, 0))])])?.index == 0
}

test "a new plate turns its first part if it has to" {
  expect new_plate(printer_of(3, 1), shaped("post", "#/#"), false).parts[0].spot.turn == :quarter
  expect new_plate(printer_of(3, 1), shaped("slab", "##/##"), false) fails :too_wide
}
