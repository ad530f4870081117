// Finds the first free spot for a part among others that stay where they are.
import ./grid { Clearance, Rect, Side }
import ./part { Part, Placed, Spot, Turn }

data Span { left: Int, right: Int }

// The cells that are closed to a part with one particular clearance. Each row has sorted spans that
// don't touch, so a search can jump over a whole obstacle.
type Obstacles { rows: List<List<Span>>, part_count: Size = 0 }

fn Obstacles.close(edit self, rect: Rect, margin: Clearance) {
  for y in max(rect.top - margin, 0)..min(rect.bottom + margin, @rows.size) {
    edit row = @rows[y]
    var span = Span { left: rect.left - margin, right: rect.right + margin }
    first = row.partition_point(other => other.right < span.left)
    end = row.partition_point(other => other.left <= span.right)
    if first < end {
      span = Span {
        left: min(span.left, row[first].left),
        right: max(span.right, row[end - 1].right),
      }

      row.remove_range(first, end)
    }

    row.insert(first, span)
  }
}

// If the block, moved by x and y, meets an obstacle, returns the least x that takes it past that
// one.
fn Obstacles.way_past(self, block: Rect, x: Int, y: Int) -> Int? {
  for row in @rows[block.top + y..block.bottom + y] {
    after = row.partition_point(span => span.left < block.right + x)
    if after > 0 and row[after - 1].right > block.left + x {
      return row[after - 1].right - block.left
    }
  }

  none
}

// Slides the shape along row y, and returns the first x up to last_x at which it's free.
fn Obstacles.slide(self, edit blocks: [Rect], y: Int, last_x: Int) -> Int? {
  var x = 0, clear_count = 0
  while clear_count < blocks.size {
    if @way_past(blocks[clear_count], x, y) is some(next) {
      blocks.swap(0, clear_count)  // The block that hit is the likeliest to hit again.
      if next > last_x { return none }
      (x, clear_count) = (next, 0)
    } else {
      clear_count += 1
    }
  }

  x
}

pub type Space {
  width: Side,
  depth: Side,
  occupants: List<Placed> = [],
  by_clearance: Map<Clearance, Obstacles> = Map(),  // Each is brought up to date when it's needed.
}

pub fn Space.new(width: Side, depth: Side, take occupants: List<Placed>) -> Space {
  Space { width, depth, occupants }
}

pub fn Space.occupy(edit self, take placed: Placed) { @occupants.push(placed) }

// Returns the topmost free spot for the part at this turn, and of those the leftmost.
pub fn Space.first_spot(edit self, part: Part, turn: Turn) -> Spot? {
  (last_x, last_y) = (@width - part.width(turn), @depth - part.depth(turn))
  if last_x < 0 or last_y < 0 { return none }

  depth = @depth
  edit obstacles = @by_clearance.get_or_insert_by(part.clearance, () => {
    Obstacles { rows: List.filled(depth, List<Span>()) }
  })

  for other in @occupants[obstacles.part_count..] {
    for rect in other.footprint() {
      obstacles.close(rect, max(part.clearance, other.part.clearance))
    }
  }

  obstacles.part_count = @occupants.size

  var blocks = part.footprint(Spot { x: 0, y: 0, turn })
  for y in 0..=last_y {
    if obstacles.slide(edit blocks, y, last_x) is some(x) { return Spot { x, y, turn } }
  }

  none
}
