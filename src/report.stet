// What the commands print.
import ./submission { Receipt }

pub fn receipt_line(receipt: Receipt) -> Text {
  placed = receipt.placed
  "part={placed.part.name} plate={receipt.number} x={placed.spot.x} y={placed.spot.y}"
    + " turn={placed.spot.turn.degrees} pinned={yes_or_no(placed.is_pinned)}"
    + " added_seconds={receipt.added_seconds} moved={receipt.moved_count}"
}

fn yes_or_no(answer: Bool) -> Str {
  if answer { "yes" } else { "no" }
}
