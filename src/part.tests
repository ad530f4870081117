import ./samples { at, loose, shaped }

fn turned_ell(turn: Turn) -> Text {
  var rows = List.filled(4, List.filled(4, u8('.')))
  for block in shaped("ell", "#./#./##").footprint(Spot { x: 1, y: 0, turn }) {
    for y in block.top..block.bottom { rows[y][block.left..block.right].fill('#') }
  }

  rows.map(row => row.utf8_lossy()).join("/")
}

test turned_ell {
  :unturned       => ".#../.#../.##./...."
  :quarter        => ".###/.#../..../...."
  :half           => ".##./..#./..#./...."
  :three_quarters => "...#/.###/..../...."
}

test is_name {
  "316L"       => true
  "arm-2_b.v3" => true
  ""           => false
  ".."         => false
  "a/b"        => false
  "a b"        => false
}

test "a part may sit in another's bay, if both clearances allow it" {
  cup = loose(shaped("cup", "#...#/#...#/#####"), at(0, 0))
  clearance = each(0..=2)
  peg = loose(Part { ..shaped("peg", "#"), clearance }, at(2, 0))
  expect cup.is_clear_of(peg) == (clearance < 2)
  expect peg.is_clear_of(cup) == (clearance < 2)
}
