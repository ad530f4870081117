// Why testing a shape's strips against closed cells is the same as testing its clearance.
part of space

proof fn stopped_strip_blocks(
  obstacles: Obstacles,
  part: Part,
  shape: [Rect],
  spot: Spot,
  strip: Strip,
) {
  require every x: Int, y: Int {
    grid.covers(shape, x, y) == part.lies_on(Spot { ..spot, x: 0, y: 0 }, x, y)
  }

  require strip.is_within(shape), obstacles.stops(strip, spot.x, spot.y)
  claim obstacles.blocks(part, spot)

  y = strip.y + spot.y
  prove every span in obstacles.rows[y] {
    if span.overlaps(strip.left + spot.x, strip.right + spot.x) { obstacles.blocks(part, spot) }
  } by {
    // This is the first cell that the two share.
    x = max(span.left, strip.left + spot.x)
    prove grid.covers(shape, x - spot.x, strip.y)
    prove part.lies_on(spot, x, y)
  }
}

proof fn blocked_part_is_stopped(
  obstacles: Obstacles,
  part: Part,
  shape: [Rect],
  spot: Spot,
  strips: [Strip],
) {
  require every x: Int, y: Int {
    grid.covers(shape, x, y) == part.lies_on(Spot { ..spot, x: 0, y: 0 }, x, y)
  }

  require every strip: Strip { strips.has(strip) == strip.is_within(shape) }
  claim if obstacles.blocks(part, spot) { obstacles.stops_any(strips, spot.x, spot.y) }

  prove every x: Int, y: Int {
    if part.lies_on(spot, x, y) and obstacles.has(x, y) {
      obstacles.stops_any(strips, spot.x, spot.y)
    }
  } by {
    prove part.lies_on(Spot { ..spot, x: 0, y: 0 }, x - spot.x, y - spot.y)
    if shape.first_where(rect => rect.has(x - spot.x, y - spot.y)) is some(block) {
      strip = Strip { y: y - spot.y, left: block.left, right: block.right }
      prove strip.is_within(shape)
    }
  }
}

proof fn free_unless_blocked(obstacles: Obstacles, others: [Placed], placed: Placed) {
  require obstacles.is_due_to(others, placed.part.clearance), obstacles.part_count == others.size
  require placed.bounds().bottom <= obstacles.rows.size
  claim obstacles.blocks(placed.part, placed.spot)
    == any other in others { not keep_clearance(placed, other) }
}
