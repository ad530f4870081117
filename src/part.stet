// A part, and the cells that it takes up once it has a spot on a plate.
import time
import ./grid { Clearance, Rect, Side, max_side }
import ./outline { Outline }

// A name is used for a file, and in output that scripts split at spaces.
pub type Name = Text
  where is_name(it),
    "has to be 1 to 200 letters, digits, dots, dashes or underscores, and start with a letter or digit"

fn is_name(text: Str) -> Bool {
  1 <= text.size <= 200
    and (text[0].is_letter() or text[0].is_digit())
    and text.bytes.all(byte => byte.is_letter() or byte.is_digit() or byte is '.' | '-' | '_')
}

pub type Thousandths = Decimal(3)
pub type Millimetres = Thousandths where 0 < it <= 10_000, "has to be from 0.001 to 10000 mm"

// Tells a part from other copies of its name, as src/copies.stet explains. A revision keeps it.
pub type Serial = Int where it >= 0

// A part has this until it's placed, and for good if an older version placed it.
pub const no_serial = 0

pub data Part {
  name: Name,
  alloy: Name,
  height: Millimetres,
  due: time.Date,
  clearance: Clearance,
  outline: Outline,
  serial: Serial = no_serial,
}

pub fn Part.is_copy_of(self, other: Part) -> Bool { Part { ..self, serial: other.serial } == other }

// Turns are clockwise.
pub table Turn   | degrees: Int | is_sideways: Bool {
  unturned       | 0            | false
  quarter        | 90           | true
  half           | 180          | false
  three_quarters | 270          | true
}

pub type Offset = Int where 0 <= it < max_side

// x and y are the top left corner of the box around the part, after it has been turned.
pub data Spot { x: Offset, y: Offset, turn: Turn }

pub fn Part.width(self, turn: Turn) -> Side {
  if turn.is_sideways { @outline.depth } else { @outline.width }
}

pub fn Part.depth(self, turn: Turn) -> Side {
  if turn.is_sideways { @outline.width } else { @outline.depth }
}

// Whether the part would lie on this cell of the plate, found by tracing it back to the outline.
pub spec fn Part.lies_on(self, spot: Spot, x: Int, y: Int) -> Bool {
  (across, down) = traced_back(@outline, spot, x, y)
  grid.covers(@outline.blocks, across, down)
}

spec fn traced_back(outline: Outline, spot: Spot, x: Int, y: Int) -> (Int, Int) {
  (across, down) = (x - spot.x, y - spot.y)
  match spot.turn {
    :unturned => (across, down)
    :quarter => (down, outline.depth - 1 - across)
    :half => (outline.width - 1 - across, outline.depth - 1 - down)
    :three_quarters => (outline.width - 1 - down, across)
  }
}

pub fn Part.footprint(self, spot: Spot) -> List<Rect> {
  claim every x: Int, y: Int { grid.covers(result, x, y) == @lies_on(spot, x, y) }

  @outline.blocks.map(block => laid(@outline, block, spot))
}

fn laid(outline: Outline, block: Rect, spot: Spot) -> Rect {
  require block.right <= outline.width, block.bottom <= outline.depth
  claim every x: Int, y: Int {
    (across, down) = traced_back(outline, spot, x, y)
    result.has(x, y) == block.has(across, down)
  }

  (width, depth) = (outline.width, outline.depth)
  (left, top, right, bottom) = match spot.turn {
    :unturned => (Int(block.left), Int(block.top), Int(block.right), Int(block.bottom))
    :quarter => (depth - block.bottom, block.left, depth - block.top, block.right)
    :half => (width - block.right, depth - block.bottom, width - block.left, depth - block.top)
    :three_quarters => (block.top, width - block.right, block.bottom, width - block.left)
  }

  Rect { left: spot.x + left, top: spot.y + top, right: spot.x + right, bottom: spot.y + bottom }
}

pub data Placed { part: Part, spot: Spot, is_pinned: Bool }

pub fn Placed.footprint(self) -> List<Rect> { @part.footprint(@spot) }

pub fn Placed.bounds(self) -> Rect {
  claim every x: Int, y: Int {
    if @part.lies_on(@spot, x, y) { result.has(x, y) }
  }

  Rect {
    left: @spot.x,
    top: @spot.y,
    right: @spot.x + @part.width(@spot.turn),
    bottom: @spot.y + @part.depth(@spot.turn),
  }
}

// No cell of either part is within the clearance of any cell of the other.
pub spec fn keep_clearance(a: Placed, b: Placed) -> Bool {
  every x1: Int, y1: Int, x2: Int, y2: Int {
    if a.part.lies_on(a.spot, x1, y1) and b.part.lies_on(b.spot, x2, y2) {
      grid.cells_apart(x1, y1, x2, y2, a.part.clearance)
        and grid.cells_apart(x1, y1, x2, y2, b.part.clearance)
    }
  }
}

pub fn Placed.is_clear_of(self, other: Placed) -> Bool {
  claim result == keep_clearance(self, other)

  gap = max(@part.clearance, other.part.clearance)
  if @bounds().is_apart(other.bounds(), gap) { return true }

  (ours, theirs) = (@footprint(), other.footprint())
  proof grid.apart_cell_by_cell(ours, theirs, gap)
  grid.are_apart(ours, theirs, gap)
}
