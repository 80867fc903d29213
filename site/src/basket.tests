// Hanging one out panics if any of it is in mid-air.
test "every bundle hangs together, within its width, and no two of its cells are the same" {
  var dice = random.new(1), basket = Basket(false), shapes = Set<List<(Text, Bool)>>()
  for _ in 0..2000 {
    is_tacked = dice.below(4) > 0
    for bundle in [
      basket.take_cardigan(edit dice, is_tacked),
      basket.take_other(edit dice, is_tacked),
    ] {
      shape = bundle.garments.map(it => (it.pattern.name, it.is_mirrored))
      if shapes.has(shape) { continue }
      shapes.add(shape)
      (stripes, knitting) = washing.hang_out([bundle.garments])
      cells = knitting.stitches.map(it => it.cell) + stripes.filter_map(it => it.thread)
      expect Set.of(cells).size == cells.size
      expect cells.all(it => it.column.abs() <= bundle.width() / 2)
    }
  }

  // That's all of them, each way round: 10 alone, 14 tacked to one garment, and 3 tacked to two.
  expect shapes.size == 10 * 2 + 14 * 4 + 3 * 8
}

test "no kind or color comes twice until all have come once, and there's no navy at night" {
  is_night = each(false, true)
  var dice = random.new(1), basket = Basket(is_night), taken = List<Garment>()
  for _ in 0..9 { taken.append(basket.take_other(edit dice, false).garments) }

  colors = Set.of(taken[..8].map(it => it.main))
  expect Set.of(taken.map(it => it.pattern.name)).size == 9
  expect (colors.size, colors.has(:navy)) == if is_night { (7, false) } else { (8, true) }
}
