// Cells, rectangles of cells and the clearance between them. x grows to the right, and y downward.

// Two metres in cells of a millimetre, which is more than any powder bed.
pub const max_side = 2000

pub type Side = Int where 1 <= it <= max_side
pub type Clearance = Int where 0 <= it <= max_side

// A line between cells. A part that's only proposed may hang over the plate's edge.
pub type GridLine = Int where 0 <= it <= 2 * max_side

pub data Rect { left: GridLine, top: GridLine, right: GridLine, bottom: GridLine }
  where left < right, top < bottom

pub fn Rect.area(self) -> Int { (@right - @left) * (@bottom - @top) }

pub spec fn Rect.has(self, x: Int, y: Int) -> Bool { @left <= x < @right and @top <= y < @bottom }

pub spec fn covers(rects: [Rect], x: Int, y: Int) -> Bool {
  any rect in rects { rect.has(x, y) }
}

// Whether `gap` whole columns, or `gap` whole rows, lie between two different cells.
pub spec fn cells_apart(x1: Int, y1: Int, x2: Int, y2: Int, gap: Int) -> Bool {
  x1 - x2 > gap or x2 - x1 > gap or y1 - y2 > gap or y2 - y1 > gap
}

pub spec fn all_cells_apart(ours: [Rect], theirs: [Rect], gap: Int) -> Bool {
  every x1: Int, y1: Int, x2: Int, y2: Int {
    if covers(ours, x1, y1) and covers(theirs, x2, y2) { cells_apart(x1, y1, x2, y2, gap) }
  }
}

pub fn Rect.is_apart(self, other: Rect, gap: Clearance) -> Bool {
  @right + gap <= other.left
    or other.right + gap <= @left
    or @bottom + gap <= other.top
    or other.bottom + gap <= @top
}

fn bounds(rects: [Rect]) -> Rect {
  require rects.size > 0
  claim every rect in rects { result.encloses(rect) }

  var box = rects[0]
  for rect in rects {
    box = Rect {
      left: min(box.left, rect.left),
      top: min(box.top, rect.top),
      right: max(box.right, rect.right),
      bottom: max(box.bottom, rect.bottom),
    }
  }

  box
}

spec fn Rect.encloses(self, inner: Rect) -> Bool {
  @left <= inner.left and inner.right <= @right and @top <= inner.top and inner.bottom <= @bottom
}

// Whether two shapes keep a gap. Halving one shape, and keeping only what's near each half, avoids
// comparing every pair of rectangles when intricate shapes interlock.
pub fn are_apart(ours: [Rect], theirs: [Rect], gap: Clearance) -> Bool {
  claim result == every a in ours {
    every b in theirs { a.is_apart(b, gap) }
  }

  if ours.is_empty() { return true }
  box = bounds(ours)
  near = theirs.filter(rect => not box.is_apart(rect, gap))
  if near.is_empty() { return true }
  if ours.size == 1 { return near.all(rect => ours[0].is_apart(rect, gap)) }

  half = ours.size / 2
  are_apart(ours[..half], near, gap) and are_apart(ours[half..], near, gap)
}

// Comparing rectangles gives the same answer as comparing all of their cells.
pub proof fn apart_cell_by_cell(ours: [Rect], theirs: [Rect], gap: Clearance) {
  claim (every a in ours {
    every b in theirs { a.is_apart(b, gap) }
  }) == all_cells_apart(ours, theirs, gap)

  prove every a in ours {
    every b in theirs {
      if all_cells_apart(ours, theirs, gap) { a.is_apart(b, gap) }
    }
  } by {
    // These are the two cells that lie nearest to each other.
    x1 = b.left.clamp(a.left, a.right - 1)
    y1 = b.top.clamp(a.top, a.bottom - 1)
    x2 = x1.clamp(b.left, b.right - 1)
    y2 = y1.clamp(b.top, b.bottom - 1)
    prove covers(ours, x1, y1) and covers(theirs, x2, y2)
  }
}
