// Reads a picture and draws it again. A slash ends a row.
fn redrawn(picture: Str) -> Text {
  outline = parse(picture.replace("/", "\n"))
  var rows = List.filled(outline.depth, List.filled(outline.width, u8('.')))
  for block in outline.blocks {
    for y in block.top..block.bottom { rows[y][block.left..block.right].fill('#') }
  }

  rows.map(row => row.utf8_lossy()).join("/")
}

test redrawn {
  "#"                => "#"
  "/..../  #./ ##//" => ".#/##"
  "#.\r/##\r/"       => "#./##"
  "###/#.#/###"      => "###/###/###"
  ".#./#.#/.#."      => ".#./###/.#."
  "#.#/#.#/###"      => "#.#/#.#/###"
  "#//#"             => "#/./#"
}

test "a picture that isn't an outline is refused" {
  expect parse("") fails :empty
  expect parse("..\n") fails :empty
  expect parse("##\n#x") fails :bad_character(2, 2)
  expect parse("#".repeat(2001)) fails :too_large
  expect parse("#\n".repeat(2001)) fails :too_large
  expect parse("#".repeat(2000)).width == 2000
}

test "a rectangle is one block" { expect parse("###\n###\n###").blocks.size == 1 }

test "two rows enclose nothing, so their cells are kept exactly" (columns: [(Bool, Bool); 8]) {
  upper = columns.map(column => if column.0 { "#" } else { "." }).join("")
  lower = columns.map(column => if column.1 { "#" } else { "." }).join("")
  picture = "#{upper}./.{lower}#"
  expect redrawn(picture) == picture
  expect parse(picture.replace("/", "\n")).area() == picture.count("#")
}
