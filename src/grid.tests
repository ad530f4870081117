type Small = Int where 0 <= it <= 9
type Short = Int where 1 <= it <= 3
data Patch { x: Small, y: Small, width: Short, depth: Short }

fn Patch.rect(self) -> Rect {
  Rect { left: @x, top: @y, right: @x + @width, bottom: @y + @depth }
}

fn cell(x: Small, y: Small) -> Rect { Patch { x, y, width: 1, depth: 1 }.rect() }

fn cells(patches: [Patch]) -> List<(Int, Int)> {
  var found = List<(Int, Int)>()
  for patch in patches {
    for x in 0..patch.width {
      for y in 0..patch.depth { found.push((patch.x + x, patch.y + y)) }
    }
  }

  found
}

test "a gap counts the empty cells between, on a diagonal too" {
  expect not are_apart([cell(0, 0)], [cell(0, 0)], 0)
  expect are_apart([cell(0, 0)], [cell(1, 0)], 0)
  expect not are_apart([cell(0, 0)], [cell(1, 1)], 1)
  expect not are_apart([cell(0, 0)], [cell(2, 2)], 2)
  expect are_apart([cell(0, 0)], [cell(0, 3)], 2)
}

test "shapes are apart when all of their cells are" (
  ours: List<Patch>,
  theirs: List<Patch>,
  gap: Small,
) {
  expected = cells(ours).all(a => {
    cells(theirs).all(b => max((a.0 - b.0).abs(), (a.1 - b.1).abs()) > gap)
  })

  expect are_apart(ours.map(patch => patch.rect()), theirs.map(patch => patch.rect()), gap)
    == expected
}
