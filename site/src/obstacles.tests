import ./samples { played }

// The cloud is 100 across and 535 up, which is just over 68 lengths, and the string has 40.
test "an obstacle says how far, or behind what" {
  game = played(1, [])
  expect obstacle_to(game, game.yard.cloud)?.words() == "29 lengths out of reach"
  expect obstacle_to(game, Point { x: 540, y: 400 })?.words() == "behind the navy pullover"
  expect obstacle_to(game, Point { x: 330, y: 415 })?.words() == "behind Grandmother’s cardigan"
  expect obstacle_to(game, Point { x: 480, y: 600 }) is none
}
