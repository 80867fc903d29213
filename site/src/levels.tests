import ./game { Game }
import ./knitting { Fate, are_joined }
import ./search

test "par is the fewest thefts that win" {
  set_time_limit(2m)
  level = all[each(0..all.size)]
  :win(end) = search.solve(Game(level.yard())) else panic("{level.title} can't be won")
  expect end.thefts.size == level.par
}

test "everything is held up at the start, in a place of its own between the walls" {
  game = Game(all[each(0..all.size)].yard())
  no_stripe = -1
  expect game.yard.knitting.unravel(game.fates, no_stripe).all(fate => fate == Fate.hanging)

  cells =
    game.yard.knitting.stitches.map(it => it.cell) + game.yard.stripes.filter_map(it => it.thread)
  expect Set.of(cells).size == cells.size
  expect cells.all(cell => 0 <= cell.column < yard.columns)
}

test "no two stripes in a yard share a name" {
  names = all[each(0..all.size)].yard().stripes.map(it => it.name())
  expect Set.of(names).size == names.size
}

expect Set.of(all.map(level => level.id)).size == all.size

test "stripes that touch can be told apart by their color" {
  Yard { stripes, knitting, .. } = all[each(0..all.size)].yard()
  for a in knitting.stitches {
    for b in knitting.stitches {
      if a.stripe != b.stripe and are_joined(a.cell, b.cell) {
        expect stripes[a.stripe].wool != stripes[b.stripe].wool
      }
    }
  }
}
