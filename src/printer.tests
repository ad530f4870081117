import ./grid { Rect }
import ./outline { Outline }
import ./samples { printer_of, shaped }

test "a part is refused only if no plate could take it" {
  printer = printer_of(3, 1)
  expect printer.misfit(shaped("upright", "#/#/#", 300)) is none
  expect printer.misfit(shaped("tower", "#", 300.001)) == :too_tall
  expect printer.misfit(shaped("square", "##/##")) == :too_wide
  expect Printer { ..printer, clearance: 1 }.misfit(shaped("peg", "#")) == :too_close
}

test "a layer that's begun takes its whole time" {
  expect printer_of(1, 1).shared_seconds(10) == 3600 + 100 * 10
  expect printer_of(1, 1).shared_seconds(10.001) == 3600 + 101 * 10
}

test "melting takes the part's volume over the rate, rounded up" {
  expect printer_of(9, 9).melt_seconds(shaped("bar", "###", 11)) == 7
  expect Printer { ..printer_of(9, 9), cell: 2 }.melt_seconds(shaped("bar", "###", 10)) == 24
}

test "the largest part on the slowest printer doesn't overflow" {
  blocks: List<Rect> = [Rect { left: 0, top: 0, right: 2000, bottom: 2000 }]
  slab = Part {
    ..shaped("slab", "#", 10_000),
    outline: Outline { width: 2000, depth: 2000, blocks },
  }

  slow = Printer { ..printer_of(2000, 2000), cell: 100, melt_rate: 0.001 }
  expect slow.melt_seconds(slab) == 400_000_000_000_000_000
}
