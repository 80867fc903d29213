import ./washday

test "par is the fewest thefts that win" {
  set_time_limit(2m)
  plan = washday.plans[each(0..washday.plans.size)]
  expect is_par(plan.yard(), plan.par)
}

test "a par that takes too long to find isn't confirmed" {
  hem_first = washday.plans[1].yard()
  expect confirms_par(hem_first, 4, 1000) and not confirms_par(hem_first, 4, 100)
}
