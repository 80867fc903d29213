import ./first_yard { red_yoke }
import ./fresh { Fresh }
import ./maker
import ./samples { any_of_the_nine, last_theft_in, play_by_picks, played, stripe_in }

fn from_perch(game: Game, stripe: Int) -> Theft {
  Theft.of(game, stripe, motion.perch(game)) else panic("it was refused")
}

// The pullover's yoke has 13 stitches, and 28 hang from it.
fn yoke() -> Theft { from_perch(played(1, []), stripe_in(1, red_yoke)) }

test "the kite goes from its perch to the thread, and on to its next perch" {
  theft = yoke()
  expect theft.kite(0.0) == motion.perch(theft.before)
  expect theft.before.thread(stripe_in(1, red_yoke)) == theft.kite(theft.arrival)
  expect theft.kite(theft.unraveled) == motion.perch(theft.after)
}

test "the picture starts and ends just as the rules have it" {
  theft = yoke()
  expect theft.poses(0.0) == motion.poses(theft.before, theft.before.sags)
  expect theft.poses(theft.settled) == motion.poses(theft.after, theft.after.sags)
  expect theft.reach(theft.settled) == 53
}

test "at every moment, the string has gained the stitches that have vanished" {
  theft = yoke()
  for frame in 0..=126 {
    time = F64(frame) / 60.0
    poses = theft.poses(time)
    expect theft.reach(time) == 40 + poses.count(pose => pose.fate == :unraveled)

    // Nothing lets go until the whole stripe has gone.
    expect theft.reach(time) == 53 or poses.all(pose => pose.fate != :fallen)
  }
}

test "in any yard, the kite gets to the thread on its old string" (yard_pick: u8, picks: [u8; 8]) {
  set_time_limit(8m)
  games = play_by_picks(any_of_the_nine(yard_pick), picks)
  for turn, after in games[1..] {
    (before, stripe) = (games[turn], last_theft_in(after))
    theft = from_perch(before, stripe)
    expect before.thread(stripe) == theft.kite(theft.arrival)
      and theft.reach(theft.arrival) == before.reach
    expect theft.reach(theft.unraveled) == after.reach
    expect theft.poses(theft.settled) == motion.poses(after, after.sags)
  }
}

// Looks at every frame of a theft, and judges it by what's drawn.
fn watch(theft: Theft, start: Point) {
  expect theft.unraveled < 1.9 and theft.settled < 2.9
  expect theft.kite(0.0) == start and theft.kite(theft.settled) == motion.perch(theft.after)
  hand = theft.before.yard.hand
  var last = start, heading_for = start
  for frame in 0..180 {
    time = F64(frame) / 60.0
    kite = theft.kite(time)
    expect flight.distance(last, kite) < 55.0 and flight.distance(heading_for, kite) < 15.0
    (last, heading_for) = (kite, motion.between(last, kite, 2.0))
    for i, pose in theft.poses(time) {
      if pose.fate != :hanging { continue }
      at_rest = if time < theft.unraveled { pose.at } else { theft.after.place(i) }
      expect not geometry.touches_square(hand, kite, at_rest, 9)
    }
  }
}

test "however soon the thefts follow each other, the kite flies smoothly and clear" (
  yard_pick: u8,
  picks: [(u8, u8); 8],
) {
  set_time_limit(8m)
  watch_a_game(any_of_the_nine(yard_pick), picks)
}

test "it flies just as well in a fresh yard" (fresh: Fresh, picks: [(u8, u8); 8]) {
  set_time_limit(8m)
  watch_a_game(maker.make(fresh).yard(), picks)
}

// Each pick chooses a thread, and how long to wait before the next.
fn watch_a_game(hung: yard.Yard, picks: [(u8, u8)]) {
  games = play_by_picks(hung, picks.map(it => it.0))
  var kite = motion.perch(games[0])
  for turn, after in games[1..] {
    theft = Theft.of(games[turn], last_theft_in(after), kite) else panic("it was refused")
    watch(theft, kite)
    kite = theft.kite(theft.unraveled + F64(picks[turn].1) / 255.0)
  }
}

test "the kite doesn't stutter where its string all but touches a stitch" {
  game = played(3, ["Orange pullover, brown ribs", "Navy vest, other strap"])
  watch(from_perch(game, stripe_in(3, "Teal jersey, mustard yoke")), motion.perch(game))
}

test "where the way is clear, a theft makes no detour and takes no longer" {
  theft = yoke()
  (start, thread, end) = (theft.kite(0.0), theft.kite(0.45), theft.kite(1.1))
  expect theft.arrival == 0.45 and theft.unraveled == 1.1
  expect flight.distance(theft.kite(0.225), motion.between(start, thread, 0.5)) < 2.0
  expect flight.distance(theft.kite(0.775), motion.between(thread, end, 0.5)) < 2.0
}
