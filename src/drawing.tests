import ./part { Spot }
import ./samples { Sketch, at, loose, pinned, plate_of, scattered, shaped }

test "each part is drawn where it lies, and listed" {
  ell = loose(shaped("ell", "#./#./##"), Spot { x: 1, y: 2, turn: :quarter })
  drawing =
    layout(7, plate_of(9, 9, [ell, pinned(shaped("peg", "#", 12.5), at(8, 0))]), is_sealed: true)
  expect drawing.contains("Plate 7: Ti64 (sealed)")
  expect drawing.contains("2 parts, tallest 12.5 mm, runs 1h22m, due 2027-03-15")
  expect drawing.contains(`d="M2 2H4V3H2zM1 2H2V4H1z"><title>ell</title>`)
  expect drawing.contains(`d="M8 0H9V1H8z"><title>peg</title>`)
  expect drawing.contains(">1. ell: 10 mm, due 2027-03-15, at 1,2, turn 90<")
  expect drawing.contains(">2. peg: 12.5 mm, due 2027-03-15, at 8,0, turn 0, pinned<")
}

test "every part is drawn once, with the blocks that the plate's rules saw" (
  sketches: List<Sketch>,
) {
  plate = scattered(sketches)
  drawing = layout(1, plate, is_sealed: true)
  expect drawing.count("<title>") == plate.parts.size
  for index, placed in plate.parts {
    blocks = placed.footprint()
      .map(rect => "M{rect.left} {rect.top}H{rect.right}V{rect.bottom}H{rect.left}z")
    expect drawing.contains("d=\"{blocks.join("")}\"><title>{placed.part.name}</title>")
    expect drawing.contains(">{index + 1}. {placed.part.name}: ")
  }
}

test "a rim goes around the shape, and not between its blocks" {
  expect rim(shaped("ell", "#./##").outline.blocks)
    == "M0 0L0 1M0 1L0 2M1 0L1 1M2 1L2 2" + "M0 0L1 0M1 1L2 1M0 2L2 2"
}
