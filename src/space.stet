// Finds the first free spot for a part among others that stay where they are.
part proofs/space

import ./grid { Clearance, Rect, Side }
import ./part { Offset, Part, Placed, Spot, Turn, keep_clearance }
import ./spans { Span }

// The cells that are closed to a part with one particular clearance. Each row has sorted spans that
// don't touch, so a search can jump over a whole obstacle.
type Obstacles { rows: List<List<Span>>, part_count: Size = 0 }
  claim every row in @rows { spans.are_in_order(row) }

spec fn Obstacles.has(self, x: Int, y: Int) -> Bool {
  0 <= y < @rows.size and spans.covers(@rows[y], x)
}

spec fn is_near(rect: Rect, margin: Int, x: Int, y: Int) -> Bool {
  rect.left - margin <= x < rect.right + margin and rect.top - margin <= y < rect.bottom + margin
}

// Whether a part with this clearance would be too near the other, if it lay on this cell.
spec fn is_too_near(other: Placed, clearance: Int, x: Int, y: Int) -> Bool {
  any other_x: Int, other_y: Int {
    other.part.lies_on(other.spot, other_x, other_y)
      and not grid.cells_apart(x, y, other_x, other_y, max(clearance, other.part.clearance))
  }
}

// Takes one more occupant into account.
fn Obstacles.close_around(edit self, other: Placed, clearance: Clearance) {
  claim @rows.size == old @rows.size and @part_count == old @part_count + 1
  claim every y in 0..@rows.size {
    every x: Int {
      @has(x, y) == ((old self).has(x, y) or is_too_near(other, clearance, x, y))
    }
  }

  margin = max(clearance, other.part.clearance)
  footprint = other.footprint()
  for done, rect in footprint {
    invariant every y in 0..@rows.size {
      every x: Int {
        @has(x, y)
          == ((old self).has(x, y) or any i in 0..done { is_near(footprint[i], margin, x, y) })
      }
    }

    @close(rect, margin)
  }

  prove every rect in footprint {
    every x: Int, y: Int {
      if is_near(rect, margin, x, y) { is_too_near(other, clearance, x, y) }
    }
  } by {
    // This is the rectangle's nearest cell.
    (near_x, near_y) = (x.clamp(rect.left, rect.right - 1), y.clamp(rect.top, rect.bottom - 1))
    prove grid.covers(footprint, near_x, near_y)
  }

  prove every x: Int, y: Int {
    if is_too_near(other, clearance, x, y) {
      any rect in footprint { is_near(rect, margin, x, y) }
    }
  }

  @part_count += 1
}

fn Obstacles.close(edit self, rect: Rect, margin: Clearance) {
  claim @rows.size == old @rows.size and @part_count == old @part_count
  claim every y in 0..@rows.size {
    every x: Int {
      @has(x, y) == ((old self).has(x, y) or is_near(rect, margin, x, y))
    }
  }

  for y in max(rect.top - margin, 0)..min(rect.bottom + margin, @rows.size) {
    spans.merge(edit @rows[y], Span { left: rect.left - margin, right: rect.right + margin })
  }
}

// A run of cells in one of a shape's rows.
data Strip { y: Int, left: Int, right: Int } where left < right

spec fn Strip.is_within(self, blocks: [Rect]) -> Bool {
  any block in blocks {
    block.top <= @y < block.bottom and block.left == @left and block.right == @right
  }
}

// The order is scattered, as 0, 8, 4, 12, 2 is, so that the first few strips sample the whole
// shape. In row order, a collision is found late, and a sloping edge is passed one cell at a time.
fn scattered_strips(blocks: [Rect]) -> List<Strip> {
  claim every strip: Strip { result.has(strip) == strip.is_within(blocks) }

  var strips = List<Strip>()
  for done, block in blocks {
    for y in block.top..block.bottom {
      invariant every strip: Strip {
        strips.has(strip)
          == (strip.is_within(blocks[..done]) or (strip.y < y and strip.is_within([block])))
      }

      strips.push(Strip { y, left: block.left, right: block.right })
    }
  }

  var order = List.filled_by(strips.size, index => index)
  order.sort_by_int(index => Int(u32.wrap(index).reverse_bits()))
  order.map(index => strips[index])
}

spec fn Obstacles.stops(self, strip: Strip, x: Int, y: Int) -> Bool {
  0 <= strip.y + y < @rows.size
    and any span in @rows[strip.y + y] { span.overlaps(strip.left + x, strip.right + x) }
}

spec fn Obstacles.stops_any(self, strips: [Strip], x: Int, y: Int) -> Bool {
  any strip in strips { @stops(strip, x, y) }
}

// Slides the shape along row y, and returns the first x up to last_x at which it's free.
fn Obstacles.slide(self, edit strips: [Strip], y: Int, last_x: Offset) -> Int? {
  claim every strip: Strip { strips.has(strip) == (old strips).has(strip) }
  claim every passed in 0..(result else last_x + 1) { @stops_any(old strips, passed, y) }
  claim if result is some(x) { x <= last_x and not @stops_any(old strips, x, y) }

  var x = 0, free_count = 0
  while free_count < strips.size {
    invariant every strip: Strip { strips.has(strip) == (old strips).has(strip) }
    invariant every passed in 0..x { @stops_any(old strips, passed, y) }
    invariant every i in 0..free_count { not @stops(strips[i], x, y) }

    strip = strips[free_count]
    hit = spans.last_overlap(@rows[strip.y + y], strip.left + x, strip.right + x) else {
      free_count += 1
      continue
    }

    x = hit.right - strip.left
    strips.swap(free_count / 2, free_count)  // A strip that hit is likely to hit again.
    if x > last_x { return none }
    free_count = 0
  }

  x
}

// Whether the part would lie on a closed cell.
spec fn Obstacles.blocks(self, part: Part, spot: Spot) -> Bool {
  any x: Int, y: Int { part.lies_on(spot, x, y) and @has(x, y) }
}

// Whether something was found, at that spot or before it in reading order.
spec fn is_no_later(found: Spot?, spot: Spot) -> Bool {
  found is some(first) and (first.y < spot.y or (first.y == spot.y and first.x <= spot.x))
}

fn Obstacles.first_gap(self, part: Part, turn: Turn, last_x: Offset, last_y: Offset) -> Spot? {
  claim every spot: Spot {
    if spot.turn == turn and spot.x <= last_x and spot.y <= last_y {
      @blocks(part, spot) or is_no_later(result, spot)
    }
  }

  claim if result is some(spot) {
    spot.turn == turn and spot.x <= last_x and spot.y <= last_y and not @blocks(part, spot)
  }

  shape = part.footprint(Spot { x: 0, y: 0, turn })
  var strips = scattered_strips(shape)
  prove every spot: Spot, strip: Strip {
    if spot.turn == turn and strip.is_within(shape) and @stops(strip, spot.x, spot.y) {
      @blocks(part, spot)
    }
  } by {
    stopped_strip_blocks(self, part, shape, spot, strip)
  }

  for y in 0..last_y + 1 {
    invariant every strip: Strip { strips.has(strip) == strip.is_within(shape) }
    invariant every spot: Spot {
      if spot.turn == turn and spot.x <= last_x and spot.y < y { @blocks(part, spot) }
    }

    if @slide(edit strips, y, last_x) is some(x) {
      found = Spot { x, y, turn }
      proof blocked_part_is_stopped(self, part, shape, found, strips)
      prove every spot: Spot {
        if spot.turn == turn and spot.y == y and spot.x < x { @blocks(part, spot) }
      } by {
        prove @stops_any(strips, spot.x, y)
      }

      return found
    }
  }

  none
}

// The closed cells are just those that are too near one of the first part_count occupants.
spec fn Obstacles.is_due_to(self, occupants: [Placed], clearance: Int) -> Bool {
  @part_count <= occupants.size and every y in 0..@rows.size {
    every x: Int {
      @has(x, y) == any i in 0..@part_count { is_too_near(occupants[i], clearance, x, y) }
    }
  }
}

pub type Space {
  pub readonly width: Side,
  pub readonly depth: Side,
  pub readonly occupants: List<Placed> = [],
  by_clearance: Map<Clearance, Obstacles> = Map(),  // Each is brought up to date when it's needed.
}
  claim every clearance, obstacles in @by_clearance {
    obstacles.rows.size == @depth and obstacles.is_due_to(@occupants, clearance)
  }

pub fn Space.new(width: Side, depth: Side, take occupants: List<Placed>) -> Space {
  Space { width, depth, occupants }
}

pub fn Space.occupy(edit self, take placed: Placed) { @occupants.push(placed) }

// Whether the part would lie wholly on the plate, and keep its clearance from all the others.
pub spec fn is_free(width: Int, depth: Int, others: [Placed], part: Part, spot: Spot) -> Bool {
  spot.x + part.width(spot.turn) <= width
    and spot.y + part.depth(spot.turn) <= depth
    and every other in others {
      keep_clearance(Placed { part, spot, is_pinned: false }, other)
    }
}

// Returns the topmost free spot for the part at this turn, and of those the leftmost.
pub fn Space.first_spot(edit self, part: Part, turn: Turn) -> Spot? {
  claim @width == old @width and @depth == old @depth and @occupants == old @occupants

  claim if result is some(spot) {
    spot.turn == turn and is_free(@width, @depth, @occupants, part, spot)
  }

  // No free spot is passed over.
  claim every spot: Spot {
    if spot.turn == turn and is_free(@width, @depth, @occupants, part, spot) {
      is_no_later(result, spot)
    }
  }

  (last_x, last_y) = (@width - part.width(turn), @depth - part.depth(turn))
  if last_x < 0 or last_y < 0 { return none }

  depth = @depth
  edit obstacles = @by_clearance.get_or_insert_by(part.clearance, () => {
    Obstacles { rows: List.filled(depth, List<Span>()) }
  })

  while obstacles.part_count < @occupants.size {
    invariant obstacles.rows.size == depth and obstacles.is_due_to(@occupants, part.clearance)

    obstacles.close_around(@occupants[obstacles.part_count], part.clearance)
  }

  prove every spot: Spot {
    if spot.turn == turn and spot.x <= last_x and spot.y <= last_y {
      is_free(@width, @depth, @occupants, part, spot) == not obstacles.blocks(part, spot)
    }
  } by {
    free_unless_blocked(obstacles, @occupants, Placed { part, spot, is_pinned: false })
  }

  obstacles.first_gap(part, turn, last_x, last_y)
}
