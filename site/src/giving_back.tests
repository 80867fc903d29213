import ./first_yard { mustard_hem, navy_waist, red_hem, red_ribs, red_yoke, teal_chest }
import ./samples { after_the_win, lifted_too_high, played, stripe_in }

test "the first, a middle or the last theft can go, and the others keep their order" {
  game = played(1, [red_hem, teal_chest, red_yoke])
  expect give_back(game, 0) == :given(played(1, [teal_chest, red_yoke]))
  expect give_back(game, 1) == :given(played(1, [red_hem, red_yoke]))
  expect give_back(game, 2) == :given(game.undone())
  expect give_back(played(1, [red_hem]), 0) == :given(played(1, []))
}

test "a stripe stays if a later theft needed its length, or needed it out of the way" {
  expect give_back(played(1, [red_ribs, mustard_hem]), 0)
    == :out_of_reach(stripe_in(1, mustard_hem), :too_far(2))
  expect give_back(played(1, [red_hem, navy_waist]), 0)
    == :out_of_reach(stripe_in(1, navy_waist), :behind("Navy pullover", false))
}

// The yoke makes up the length, but only after the sweater's hem has been stolen.
test "a later theft is judged at its own turn" {
  expect give_back(played(1, [red_ribs, mustard_hem, red_yoke]), 0) is :out_of_reach(_, _)
  expect give_back(played(1, [red_ribs, red_yoke, mustard_hem]), 0)
    == :given(played(1, [red_yoke, mustard_hem]))
}

test "giving back can win a game, but not at the cost of a theft that came after" {
  game = played(6, lifted_too_high)
  expect game.outcome() == :playing
  expect give_back(game, 7) is :given(shorter) and shorter.outcome() == :won
  expect give_back(played(6, lifted_too_high + [after_the_win]), 7)
    == :won_before(stripe_in(6, after_the_win))
}
