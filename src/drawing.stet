// A plate's layout as an SVG drawing, with a numbered list of its parts beside it.
import markup
import ./grid { Rect }
import ./part { Placed }
import ./plate { Plate }
import ./units { hours_and_minutes, millimetres }

// These sizes are in pixels.
const margin = 24
const header_height = 96
const plate_size = 720
const font_size = 13
const line_height = 20
const character_width = 8

const list_left = plate_size + 2 * margin
const loose_color = "#9cc3e6"
const pinned_color = "#f2b066"

pub fn layout(number: Int, plate: Plate, is_sealed: Bool) -> Text {
  status = if is_sealed { "sealed" } else { "open, so it may still change" }
  printer = plate.printer
  scale = F64(plate_size) / F64(max(printer.width, printer.depth))
  summary = "{plate.parts.size.with_noun("part", "parts")}, tallest {millimetres(plate.tallest())},"
    + " runs {hours_and_minutes(plate.run_seconds())}, due {plate.due()}"

  var shapes = List<Html>(), labels = List<Html>(), entries = List<Html>(), rims = "", longest = 0
  for index, placed in plate.parts {
    description = "{index + 1}. {describe(placed)}"
    longest = max(longest, description.size)
    shapes.push(shape(placed))
    rims.add(rim(placed.footprint()))
    labels.push(label(index + 1, placed, scale))
    entries.push(list_entry(index, placed, description))
  }

  width = list_left + line_height + longest * character_width + margin
  height = header_height + max(plate_size, plate.parts.size * line_height) + margin
  drawing: Html = """
    <svg xmlns="http://www.w3.org/2000/svg" viewBox="0 0 {width} {height}" font-family="monospace" font-size="{font_size}">
    <rect width="{width}" height="{height}" fill="white"/>
    <text x="{margin}" y="36" font-size="22" font-weight="bold">Plate {number}: {plate.alloy()} ({status})</text>
    <text x="{margin}" y="60">{summary}</text>
    <text x="{margin}" y="80">{printer.width} by {printer.depth} cells of {millimetres(printer.cell)}, counted from the top left. Turns are clockwise.</text>
    <g transform="translate({margin} {header_height})">
    <g transform="scale({scale})">
    <rect width="{printer.width}" height="{printer.depth}" fill="#eeeeee" stroke="black" stroke-width="{1.0 / scale}"/>
    {shapes}<path fill="none" stroke="#333333" stroke-width="{0.8 / scale}" d="{rims}"/>
    </g>
    <g text-anchor="middle">
    {labels}</g>
    </g>
    {entries}</svg>

    """
  drawing.text()
}

fn color(placed: Placed) -> Str {
  if placed.is_pinned { pinned_color } else { loose_color }
}

fn shape(placed: Placed) -> Html {
  path = placed.footprint()
    .map(rect => "M{rect.left} {rect.top}H{rect.right}V{rect.bottom}H{rect.left}z")
  "<path fill=\"{color(placed)}\" d=\"{path.join("")}\"><title>{placed.part.name}</title></path>\n"
}

// The path around a shape, which tells parts apart even when they touch. Pairing off the corners
// along each grid line leaves out the edges that two blocks share.
fn rim(blocks: [Rect]) -> Text {
  var corners = List<(Int, Int)>(), path = ""
  for rect in blocks {
    for x in [rect.left, rect.right] {
      for y in [rect.top, rect.bottom] { corners.push((x, y)) }
    }
  }

  for pair in (corners.sorted() + corners.sorted_by(((x, y)) => (y, x))).chunks(2) {
    (start, end) = (pair[0], pair[1])
    if start != end { path.add("M{start.0} {start.1}L{end.0} {end.1}") }
  }

  path
}

// The label goes on the part's largest block, since the middle of its bounds may be another part's.
fn label(number: Int, placed: Placed, scale: F64) -> Html {
  blocks = placed.footprint()
  block = blocks.max_by(rect => rect.area()) else panic("no outline is empty")
  x = F64(block.left + block.right) / 2.0 * scale
  width = F64(placed.part.width(placed.spot.turn)) * scale
  size = min(F64(font_size), 1.5 * width / F64("{number}".size))
  y = F64(block.top + block.bottom) / 2.0 * scale + size / 3.0
  "<text x=\"{x.to_fixed(1)}\" y=\"{y.to_fixed(1)}\" font-size=\"{size.to_fixed(1)}\">{number}</text>\n"
}

fn describe(placed: Placed) -> Text {
  (part, spot) = (placed.part, placed.spot)
  pin = if placed.is_pinned { ", pinned" } else { "" }
  "{part.name}: {millimetres(part.height)}, due {part.due},"
    + " at {spot.x},{spot.y}, turn {spot.turn.degrees}{pin}"
}

fn list_entry(index: Int, placed: Placed, description: Str) -> Html {
  top = header_height + index * line_height
  """
    <rect x="{list_left}" y="{top}" width="12" height="12" fill="{color(placed)}"/>
    <text x="{list_left + line_height}" y="{top + 11}">{description}</text>

    """
}
