import ./samples { scarf_yard }

// The scarf's upper threads are hidden at first.
test "a theft from the cardigan isn't a safe one" {
  start = Game(scarf_yard(18))
  expect start.moves().size == 3 and safe_thefts(start).map(it => it.reach) == [56, 53]
}

// After the lower band, the top ties with the upper band, and would drop it.
test "greed wins if just one way of breaking its ties does" {
  expect greed_wins(Game(scarf_yard(18)), 3) and not greed_wins(Game(scarf_yard(18)), 2)
  expect pars.is_par(scarf_yard(18), 3) and not is_fair(scarf_yard(18), 3)
}

test "a yard that needs its smallest stripe first is fair, at its own par and no other" {
  expect [3, 4, 5].map(par => is_fair(scarf_yard(21), par)) == [false, true, false]
  expect not is_fair(scarf_yard(22), each(4, 5))
}

test "a yard with only one way to begin isn't fair" {
  expect pars.is_par(scarf_yard(21, string: 25), 4)
  expect not is_fair(scarf_yard(21, string: 25), 4) and is_fair(scarf_yard(21, string: 26), 4)
}
