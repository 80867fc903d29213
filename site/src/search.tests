import ./samples { scarf_yard }

fn route(lengths_short: Int, made: [Int] = []) -> List<Int>? {
  game = Game.replay(scarf_yard(lengths_short), made)
  expect game.thefts == made
  :win(end) = solve(game) else return none
  end.thefts
}

test "a game that's won needs no more thefts" { expect route(0) == some([]) }

test "it takes as few stripes as will do" {
  expect route(6)?.size == 1
  expect route(7)?.size == 2
  expect route(18) == some([2, 1, 0])
  expect route(21) == some([3, 2, 1, 0])
}

test "it never counts on the cardigan's wool" { expect route(22) is none }

test "it goes on from the thefts that have been made" {
  expect route(18, made: [3]) == some([3, 2, 1, 0])
  expect route(19, made: [2]) is none
}

test "a search that has found a win doesn't go on to call the game hopeless" {
  var search = Search(Game(scarf_yard(0)))
  for _ in 0..2 { expect search.step() is some(:win(_)) }
}
