const hat = Garment { pattern: patterns.hat, main: :red, trim: :cream, column: 10 }

test "a chart becomes stripes of alternating colors" {
  (stripes, knitting) = hang_out([[], [hat]])
  expect stripes.map(it => it.name())
    == ["Red hat, bobble", "Red hat, cream crown", "Red hat, band", "Red hat, cream brim"]
  expect stripes.map(it => it.wool) == [:red, :cream, :red, :cream]
  expect List.filled_by(4, i => knitting.stitches.count(it => it.stripe == i)) == [1, 3, 5, 7]
  expect stripes[0].thread is none
  expect stripes[3].thread == Cell { line: 1, column: 6, row: 3 }
  expect knitting.stitches.filter(it => it.is_pinned).map(it => it.cell)
    == [Cell { line: 1, column: 10, row: 0 }]
}

test "a color comes after the word other" {
  (stripes, _) = hang_out([[Garment(patterns.vest, :orange, :brown, column: 10)]])
  expect stripes.map(it => it.part)
    == ["strap", "brown panel", "middle", "other brown panel", "other strap"]
}

test "a mirrored garment has its threads on the other side" {
  (stripes, _) = hang_out([[Garment { ..hat, is_mirrored: true }]])
  expect stripes[3].thread == Cell { line: 0, column: 14, row: 3 }
}

test "a garment that hangs from another has no pin, and stripes of its own" {
  (_, knitting) = hang_out([[hat, Garment { ..hat, row: 4 }]])
  expect knitting.stitches.count(it => it.is_pinned) == 1
  expect knitting.stitches[16] == Stitch { cell: Cell { line: 0, column: 10, row: 4 }, stripe: 4 }
}
