// What the commands print.
import unicode
import ./plate { Plate, PlateNumber }
import ./revision { Withdrawal }
import ./shop { Location, Outdated, Survey }
import ./submission { Receipt }
import ./units { hours_and_minutes, millimetres }

pub fn location_line(location: Location) -> Text {
  placed = location.placed
  "part={placed.part.name} plate={location.number} status={location.status.name}"
    + " x={placed.spot.x} y={placed.spot.y} turn={placed.spot.turn.degrees}"
    + " pinned={yes_or_no(placed.is_pinned)}"
}

pub fn receipt_line(receipt: Receipt) -> Text {
  location_line(receipt.location)
    + " added_seconds={receipt.added_seconds} moved={receipt.moved_count}"
}

pub fn withdrawal_line(withdrawal: Withdrawal) -> Text {
  "part={withdrawal.name} plate={withdrawal.number} status=withdrawn"
    + " saved_seconds={withdrawal.saved_seconds}"
}

pub fn outdated_parts(outdated: Outdated) -> Text {
  outdated.parts
    .map(((name, rival)) => match rival {
      some(number) => "{name} has since been placed on plate {number}"
      none => "{name} has since been withdrawn"
    })
    .join(", and ")
}

fn yes_or_no(answer: Bool) -> Str {
  if answer { "yes" } else { "no" }
}

// The most urgent plate comes first.
pub fn plate_table(survey: Survey) -> Text {
  var rows: List<List<Text>> = [["plate", "alloy", "parts", "covered", "tallest", "runs", "due"]]
  dated = survey.plates.map(seen => (seen.plate.due(), plate_row(seen.number, seen.plate)))
  rows += dated.sorted_by(((due, _)) => due).map(((_, row)) => row)
  unicode.format_table(rows, [:right, :left, :right, :right, :right, :right]).trim_end()
}

fn plate_row(number: PlateNumber, plate: Plate) -> List<Text> {
  percent = 100 * plate.covered_cells() / (plate.printer.width * plate.printer.depth)
  [
    "{number}",
    plate.alloy(),
    "{plate.parts.size}",
    "{percent}%",
    millimetres(plate.tallest()),
    hours_and_minutes(plate.run_seconds()),
    "{plate.due()}",
  ]
}
