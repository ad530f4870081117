// Values that the tests of several modules start from.
import time
import ./grid { Side }
import ./outline
import ./part { Millimetres, Name, Offset, Part, Placed, Spot, Turn }
import ./plate { Plate }
import ./printer { Printer }

// A titanium part with no clearance. In its picture, a slash ends a row.
pub fn shaped(name: Name, picture: Str, height: Millimetres = 10) -> Part {
  Part {
    name,
    alloy: "Ti64",
    height,
    due: time.Date { year: 2027, month: 3, day: 15 },
    clearance: 0,
    outline: outline.parse(picture.replace("/", "\n")),
  }
}

pub fn at(x: Offset, y: Offset) -> Spot { Spot { x, y, turn: :unturned } }
pub fn loose(part: Part, spot: Spot) -> Placed { Placed { part, spot, is_pinned: false } }
pub fn pinned(part: Part, spot: Spot) -> Placed { Placed { part, spot, is_pinned: true } }

// It takes an hour to set up, and 100 seconds to recoat each millimetre of height.
pub fn printer_of(width: Side, depth: Side) -> Printer {
  Printer {
    width,
    depth,
    cell: 1,
    clearance: 0,
    max_height: 300,
    layer: 0.1,
    setup_minutes: 60,
    recoat_seconds: 10,
    melt_rate: 5,
  }
}

pub fn plate_of(width: Side, depth: Side, parts: [Placed]) -> Plate {
  Plate.checked(printer_of(width, depth), copy parts) else panic("the sample breaks a rule")
}

pub table Figure | picture: Str {
  peg            | "#"
  bar            | "####"
  square         | "###/###/###"
  ell            | "#./#./##"
  cup            | "#...#/#...#/#####"
  step           | ".##/##."
}

pub type Near = Int where 0 <= it <= 7
pub type Gap = Int where 0 <= it <= 2

// A small part and a spot for it, for tests to generate.
pub data Sketch { figure: Figure, clearance: Gap, x: Near, y: Near, turn: Turn, is_pinned: Bool }

pub fn Sketch.placed(self, name: Name) -> Placed {
  Placed {
    part: Part { ..shaped(name, @figure.picture), clearance: @clearance },
    spot: Spot { x: @x, y: @y, turn: @turn },
    is_pinned: @is_pinned,
  }
}

// A plate of 9 by 8 cells, with a peg and each of the sketches that fits where it's drawn.
pub fn scattered(sketches: [Sketch]) -> Plate {
  var plate = plate_of(9, 8, [loose(shaped("peg", "#"), at(3, 2))])
  for index, sketch in sketches {
    parts = plate.parts + [sketch.placed("p{index}")]
    if Plate.checked(plate.printer, parts) is some(fuller) { plate = fuller }
  }

  plate
}
