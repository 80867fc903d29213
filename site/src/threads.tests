import ./levels

fn start() -> Game { Game(levels.all[0].yard()) }

fn prospect(name: Str) -> Prospect? {
  survey(start()).first_where(thread => thread.name == name)?.prospect
}

test "a yoke is worth more than a hem, but drops the four rows below it" {
  expect prospect("Navy pullover, red hem")
    == :ready(Haul { gain: 7, falling: 0, harms_cardigan: false })
  expect prospect("Navy pullover, red yoke")
    == :ready(Haul { gain: 13, falling: 28, harms_cardigan: false })
}

test "the cardigan's own threads carry a warning" {
  expect prospect("Grandmother’s cardigan, hem")
    == :ready(Haul { gain: 7, falling: 0, harms_cardigan: true })
}

// The cloud is 100 across and 535 up, which is just over 68 lengths, and the string has 40.
test "an obstacle says how far, or behind what" {
  game = start()
  expect obstacle_to(game, game.yard.cloud)?.words() == "29 lengths out of reach"
  expect obstacle_to(game, Point { x: 540, y: 400 })?.words() == "behind the navy pullover"
  expect obstacle_to(game, Point { x: 330, y: 415 })?.words() == "behind Grandmother’s cardigan"
  expect obstacle_to(game, Point { x: 480, y: 600 }) is none
}

test "the newest piece of string is only as long as the wool that has run out" {
  game = Game.replay(start().yard, [16, 12])
  expect pieces(game, 50).map(it => (it.start, it.lengths)) == [(0, 40), (40, 7), (47, 3)]
}
