// Finds the first free spot for a part among others that stay where they are.
import ./grid { Clearance, Rect, Side }
import ./part { Part, Placed, Spot, Turn }

data Span { left: Int, right: Int }

// The cells that are closed to a part with one particular clearance. Each row has sorted spans that
// don't touch, so a search can jump over a whole obstacle.
type Obstacles { rows: List<List<Span>>, part_count: Size = 0 }

fn Obstacles.close(edit self, rect: Rect, margin: Clearance) {
  for y in max(rect.top - margin, 0)..min(rect.bottom + margin, @rows.size) {
    edit row = @rows[y]
    var span = Span { left: rect.left - margin, right: rect.right + margin }
    first = row.partition_point(other => other.right < span.left)
    end = row.partition_point(other => other.left <= span.right)
    if first < end {
      span = Span {
        left: min(span.left, row[first].left),
        right: max(span.right, row[end - 1].right),
      }

      row.remove_range(first, end)
    }

    row.insert(first, span)
  }
}

// A run of cells in one of a shape's rows.
data Strip { y: Int, left: Int, right: Int }

// The order is scattered, as 0, 8, 4, 12, 2 is, so that the first few strips sample the whole
// shape. In row order, a collision is found late, and a sloping edge is passed one cell at a time.
fn scattered_strips(blocks: [Rect]) -> List<Strip> {
  var strips = List<Strip>()
  for block in blocks {
    for y in block.top..block.bottom {
      strips.push(Strip { y, left: block.left, right: block.right })
    }
  }

  order = List.filled_by(strips.size, index => index).sorted_by(index => u64(index).reverse_bits())
  order.map(index => strips[index])
}

// Slides the shape along row y, and returns the first x up to last_x at which it's free.
fn Obstacles.slide(self, edit strips: [Strip], y: Int, last_x: Int) -> Int? {
  var x = 0, free_count = 0
  while free_count < strips.size {
    strip = strips[free_count]
    row = @rows[strip.y + y]
    after = row.partition_point(span => span.left < strip.right + x)
    if after == 0 or row[after - 1].right <= strip.left + x {
      free_count += 1
      continue
    }

    x = row[after - 1].right - strip.left
    strips.swap(free_count / 2, free_count)  // A strip that hit is likely to hit again.
    if x > last_x { return none }
    free_count = 0
  }

  x
}

pub type Space {
  width: Side,
  depth: Side,
  occupants: List<Placed> = [],
  by_clearance: Map<Clearance, Obstacles> = Map(),  // Each is brought up to date when it's needed.
}

pub fn Space.new(width: Side, depth: Side, take occupants: List<Placed>) -> Space {
  Space { width, depth, occupants }
}

pub fn Space.occupy(edit self, take placed: Placed) { @occupants.push(placed) }

// Returns the topmost free spot for the part at this turn, and of those the leftmost.
pub fn Space.first_spot(edit self, part: Part, turn: Turn) -> Spot? {
  (last_x, last_y) = (@width - part.width(turn), @depth - part.depth(turn))
  if last_x < 0 or last_y < 0 { return none }

  depth = @depth
  edit obstacles = @by_clearance.get_or_insert_by(part.clearance, () => {
    Obstacles { rows: List.filled(depth, List<Span>()) }
  })

  for other in @occupants[obstacles.part_count..] {
    for rect in other.footprint() {
      obstacles.close(rect, max(part.clearance, other.part.clearance))
    }
  }

  obstacles.part_count = @occupants.size

  var strips = scattered_strips(part.footprint(Spot { x: 0, y: 0, turn }))
  for y in 0..=last_y {
    if obstacles.slide(edit strips, y, last_x) is some(x) { return Spot { x, y, turn } }
  }

  none
}
