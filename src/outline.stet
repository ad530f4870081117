// A part's shape as seen from above, and how it's read from a picture made of # and dots.
import ./grid { Rect, Side, max_side }

// The shape is the cells of all its blocks.
pub data Outline { width: Side, depth: Side, blocks: List<Rect> }
  where 0 < blocks.size <= width * depth,
    every block in blocks { block.right <= width and block.bottom <= depth }

pub fn Outline.area(self) -> Int { @blocks.sum(block => block.area()) }

pub type Problem = bad_character(line: Int, column: Int) | empty | too_large

pub Problem is Shown {
  fn text(self) -> LogLine {
    match self {
      :bad_character(line, column) => "line {line}, column {column}: expected #, a dot or a space"
      :empty => "the outline has no #"
      :too_large => "the outline is more than {max_side} cells across"
    }
  }
}

// Reads a picture with a line for each row. Margins are cut off, and whatever the marked cells
// enclose belongs to the part.
pub fn parse(picture: Str) -> Outline {
  solid = fill_enclosed(marked_cells(picture))
  Outline { width: solid[0].size, depth: solid.size, blocks: into_blocks(solid) }
}

// Returns the rows of the smallest rectangle that holds every #.
fn marked_cells(picture: Str) -> List<List<Bool>> {
  lines = picture.lines()
  for index, line in lines {
    if line.bytes.find_where(byte => byte is not '#' | '.' | ' ') is some(at) {
      fail Problem.bad_character(index + 1, at + 1)
    }
  }

  top = lines.find_where(line => line.has('#')) else fail Problem.empty
  bottom = lines.find_last_where(line => line.has('#')) else panic("a line has a #")
  left = lines.filter_map(line => line.find('#')).min() else panic("a line has a #")
  right = lines.filter_map(line => line.find_last('#')).max() else panic("a line has a #")
  if right - left >= max_side or bottom - top >= max_side { fail Problem.too_large }

  lines[top..=bottom].map(line => List.filled_by(right - left + 1, x => line.get(left + x) == '#'))
}

// Floods the picture from its edges, and returns what stays dry. The flood can't pass between two
// cells that touch at a corner, so a diagonal line closes an outline.
fn fill_enclosed(marked: [List<Bool>]) -> List<List<Bool>> {
  (width, depth) = (marked[0].size, marked.size)
  var solid = List.filled(depth, List.filled(width, true)), pending = List<(Int, Int)>()
  for x in 0..width { pending.extend([(x, 0), (x, depth - 1)]) }
  for y in 0..depth { pending.extend([(0, y), (width - 1, y)]) }

  while pending.pop() is some((x, y)) {
    if 0 <= x < width and 0 <= y < depth and solid[y][x] and not marked[y][x] {
      solid[y][x] = false
      pending.extend([(x - 1, y), (x + 1, y), (x, y - 1), (x, y + 1)])
    }
  }

  solid
}

// Makes a block of each run of cells in a row, or deepens the block above if it's just as wide.
fn into_blocks(solid: [List<Bool>]) -> List<Rect> {
  var blocks = List<Rect>(), latest_by_span = Map<(Int, Int), Int>()
  for y, row in solid {
    var right = 0
    for run in row.chunks_by(is_solid => is_solid) {
      left = right
      right += run.size
      if not run[0] { continue }

      if latest_by_span.get((left, right)) is some(above) and blocks[above].bottom == y {
        blocks[above] = Rect { ..blocks[above], bottom: y + 1 }
      } else {
        latest_by_span[(left, right)] = blocks.size
        blocks.push(Rect { left, top: y, right, bottom: y + 1 })
      }
    }
  }

  blocks
}
