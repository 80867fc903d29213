import ./game { Game }
import ./knitting { Fate, are_joined }
import ./samples { shortest_win }
import ./wool { Wool }
import ./yard { Yard }

test "everything is held up at the start, in a place of its own between the walls" {
  game = Game(plans[each(0..plans.size)].yard())
  no_stripe = -1
  expect game.yard.knitting.unravel(game.fates, no_stripe).all(fate => fate == Fate.hanging)

  cells =
    game.yard.knitting.stitches.map(it => it.cell) + game.yard.stripes.filter_map(it => it.thread)
  expect Set.of(cells).size == cells.size
  expect cells.all(cell => 0 <= cell.column < yard.columns)
}

// In a yard with no cardigan, every claim about sparing it would hold.
test "each yard has one whole cardigan to spare" {
  hung = plans[each(0..plans.size)].yard()
  expect hung.knitting.stitches.count(it => hung.is_in_cardigan(it)) == 72
}

test "no two stripes in a yard share a name" {
  names = plans[each(0..plans.size)].yard().stripes.map(it => it.name())
  expect Set.of(names).size == names.size
}

test "the last color in a stripe's name is its own, and the cardigan's have none" {
  for stripe in plans[each(0..plans.size)].yard().stripes {
    colors = stripe.name().lower_ascii().split(' ').list().filter_map(word => Wool.from_name(word))
    expect colors.last() == if stripe.is_cardigan { none } else { some(stripe.wool) }
    expect Set.of(colors).size == colors.size
  }
}

expect Set.of(plans.map(plan => plan.id)).size == plans.size

test "stripes that touch can be told apart by their color" {
  Yard { stripes, knitting, .. } = plans[each(0..plans.size)].yard()
  for a in knitting.stitches {
    for b in knitting.stitches {
      if a.stripe != b.stripe and are_joined(a.cell, b.cell) {
        expect stripes[a.stripe].wool != stripes[b.stripe].wool
      }
    }
  }
}

test "in the way: no length of string wins until something is moved" {
  expect Game(Yard { ..in_the_way.yard(), string: 500 }).access(in_the_way.cloud) == :blocked
}

test "spring cleaning: the way to the cloud takes a thread that has risen into range" {
  start = Game(spring_cleaning.yard())
  end = shortest_win(start.yard)
  without_rising = List.filled_by(end.thefts.size, turn => {
    at_first = start.thread(end.thefts[turn]) else panic("it had no thread")
    Game.replay(start.yard, end.thefts[..turn]).access(at_first)
  })

  expect without_rising.has(:too_far)
}

test "two scarves: either one holds the cardigan" {
  game = Game(two_scarves.yard())
  ends = List
    .filled_by(game.yard.stripes.size, i => i)
    .filter(i => game.yard.stripes[i].part.ends_with(" end"))
  first = each(0, 1)
  one_gone = game.yard.knitting.unravel(game.fates, ends[first])
  expect not one_gone.has(:fallen)
  expect game.yard.knitting.unravel(one_gone, ends[1 - first]).count(it => it == :fallen) == 72
}

test "every stripe has a stitch" {
  Yard { stripes, knitting, .. } = plans[each(0..plans.size)].yard()
  expect Set.of(knitting.stitches.map(it => it.stripe)).size == stripes.size
}
