import ./levels

fn played(yard: Int, thefts: [Int]) -> Game {
  game = Game.replay(levels.all[yard - 1].yard(), thefts)
  expect game.thefts == thefts
  game
}

// These are the stripes of the first yard's pullover and sweater.
const yoke = 12
const ribs = 14
const waist = 15
const hem = 16
const chest = 20
const sweater_hem = 25

test "the first, a middle or the last theft can go, and the others keep their order" {
  game = played(1, [hem, chest, yoke])
  expect give_back(game, 0) == :given(played(1, [chest, yoke]))
  expect give_back(game, 1) == :given(played(1, [hem, yoke]))
  expect give_back(game, 2) == :given(game.undone())
  expect give_back(played(1, [hem]), 0) == :given(played(1, []))
}

test "a stripe stays if a later theft needed its length, or needed it out of the way" {
  expect give_back(played(1, [ribs, sweater_hem]), 0) == :out_of_reach(sweater_hem, :too_far(2))
  expect give_back(played(1, [hem, waist]), 0) == :out_of_reach(waist, :behind("Navy pullover"))
}

// The yoke makes up the length, but only after the sweater's hem has been stolen.
test "a later theft is judged at its own turn" {
  expect give_back(played(1, [ribs, sweater_hem, yoke]), 0) is :out_of_reach(_, _)
  expect give_back(played(1, [ribs, yoke, sweater_hem]), 0)
    == :given(played(1, [yoke, sweater_hem]))
}

// In yard 6, the eighth of these thefts lifts a line into the way to the cloud.
pub const lifted_too_high: List<Int> = [37, 39, 31, 30, 42, 50, 36, 7, 45]

test "giving back can win a game, but not at the cost of a theft that came after" {
  game = played(6, lifted_too_high)
  expect game.outcome() == :playing
  expect give_back(game, 7) is :given(shorter) and shorter.outcome() == :won
  expect give_back(played(6, lifted_too_high + [6]), 7) == :won_before(6)
}
