// What the commands print.
import ./shop { Location }
import ./submission { Receipt }

pub fn location_line(location: Location) -> Text {
  placed = location.placed
  "part={placed.part.name} plate={location.number} status={location.status.name}"
    + " x={placed.spot.x} y={placed.spot.y} turn={placed.spot.turn.degrees}"
    + " pinned={yes_or_no(placed.is_pinned)}"
}

pub fn receipt_line(receipt: Receipt) -> Text {
  location_line(receipt.location)
    + " added_seconds={receipt.added_seconds} moved={receipt.moved_count}"
}

fn yes_or_no(answer: Bool) -> Str {
  if answer { "yes" } else { "no" }
}
