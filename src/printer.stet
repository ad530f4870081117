// The machine: what fits in it, and how long it takes.
import json { Json }
import ./grid { Clearance, Side }
import ./part { Millimetres, Part, Thousandths, Turn }

pub type CellSize = Thousandths where 0 < it <= 100, "has to be from 0.001 to 100 mm"
pub type MeltRate = Thousandths where 0 < it <= 1_000_000, "has to be from 0.001 to 1000000"
pub type Delay = Int where 0 <= it <= 1_000_000

pub data Printer {
  width: Side,
  depth: Side,
  cell: CellSize,
  clearance: Clearance,  // No part may keep less than this.
  max_height: Millimetres,
  layer: Millimetres,
  setup_minutes: Delay,
  recoat_seconds: Delay,
  melt_rate: MeltRate,  // This is in cubic millimetres a second.
}

pub Printer is Json { is_saved = true }

pub table Misfit | message: LogLine {
  too_tall       | "it's taller than the printer can build"
  too_wide       | "it's larger than a plate, however it's turned"
  too_close      | "its clearance is less than the printer's"
}

// Returns the reason why even an empty plate can't take the part.
pub fn Printer.misfit(self, part: Part) -> Misfit? {
  if part.height > @max_height { return :too_tall }
  if part.clearance < @clearance { return :too_close }
  if Turn.all.all(turn => part.width(turn) > @width or part.depth(turn) > @depth) {
    return :too_wide
  }

  none
}

// The time that a plate's parts share: setting up, and spreading powder for each layer.
pub fn Printer.shared_seconds(self, tallest: Millimetres) -> Int {
  // It takes the fewest whole layers that reach that height.
  claim every layers: Int {
    if (layers - 1) * @layer.units < tallest.units <= layers * @layer.units {
      result == @setup_minutes * 60 + layers * @recoat_seconds
    }
  }

  @setup_minutes * 60 + tallest.units.ceil_div(@layer.units) * @recoat_seconds
}

pub proof fn taller_is_never_quicker(printer: Printer, low: Millimetres, high: Millimetres) {
  claim if low <= high { printer.shared_seconds(low) <= printer.shared_seconds(high) }
}

// The laser's time on one part, which is taken to be solid. It's the same on any plate.
pub fn Printer.melt_seconds(self, part: Part) -> Int {
  cubic_microns = i128(part.outline.area()) * @cell.units * @cell.units * part.height.units
  per_second = i128(@melt_rate.units) * 1_000_000
  Int((cubic_microns + per_second - 1) / per_second)
}
