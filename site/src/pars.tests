import ./levels

test "par is the fewest thefts that win" {
  set_time_limit(2m)
  level = levels.all[each(0..levels.all.size)]
  expect is_par(level.yard(), level.par)
}

test "a par that takes too long to find isn't confirmed" {
  hem_first = levels.all[1].yard()
  expect confirms(hem_first, 4, 1000) and not confirms(hem_first, 4, 100)
}
