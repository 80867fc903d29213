import ./levels

// The pullover's yoke has 13 stitches, and 28 hang from it.
fn yoke() -> Theft {
  Theft.of(Game(levels.all[0].yard()), 12) else panic("it was refused")
}

test "the kite goes from its perch to the thread, and on to its next perch" {
  theft = yoke()
  expect theft.kite(0.0) == motion.perch(theft.before)
  expect theft.before.thread(12) == theft.kite(arrival)
  expect theft.kite(unraveled) == motion.perch(theft.after)
}

test "the picture starts and ends just as the rules have it" {
  theft = yoke()
  expect theft.poses(0.0) == motion.poses(theft.before, theft.before.sags)
  expect theft.poses(settled) == motion.poses(theft.after, theft.after.sags)
  expect theft.reach(settled) == 53
}

test "at every moment, the string has gained the stitches that have vanished" {
  theft = yoke()
  for frame in 0..=126 {
    time = F64(frame) / 60.0
    poses = theft.poses(time)
    expect theft.reach(time) == 40 + poses.count(pose => pose.fate == :unraveled)

    // Nothing lets go until the whole stripe has gone.
    expect theft.reach(time) == 53 or poses.all(pose => pose.fate != :fallen)
  }
}

test "in any yard, the kite gets to the thread on its old string" (level: u8, picks: [u8; 8]) {
  set_time_limit(2m)
  var game = Game(levels.all[level % levels.all.size].yard())
  for pick in picks {
    moves = game.moves()
    if moves.is_empty() { break }
    stripe = moves[pick % moves.size]
    theft = Theft.of(game, stripe) else panic("a listed move was refused")
    expect game.thread(stripe) == theft.kite(arrival) and theft.reach(arrival) == game.reach
    game = theft.after
    expect theft.reach(unraveled) == game.reach
    expect theft.poses(settled) == motion.poses(game, game.sags)
  }
}
