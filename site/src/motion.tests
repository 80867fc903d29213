import ./washday

test "a waiting kite is out in the open, and well away from the child" {
  game = Game(washday.plans[each(0..washday.plans.size)].yard())
  spot = perch(game)
  expect not game.is_blocked(spot) and not is_within(game.yard.hand, spot, 8)
}

test "a kite that's one length short waits below the cloud" {
  game = Game(yard.Yard { ..washday.plans[0].yard(), string: 68 })
  expect not game.is_blocked(game.yard.cloud)
  expect not is_within(game.yard.cloud, perch(game), 8)
}
