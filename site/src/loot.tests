import ./first_yard { red_hem, red_yoke }
import ./samples { played }

test "the newest piece of string is only as long as the wool that has run out" {
  game = played(1, [red_hem, red_yoke])
  expect pieces(game, 50).map(it => (it.start, it.lengths)) == [(0, 40), (40, 7), (47, 3)]
}
