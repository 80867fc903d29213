import ./first_yard { cardigan_hem_tip, teal_chest_tip }
import ./samples { played }
import ./washday

// In yard 1, the pullover hangs between this and the sweater's chest.
const perch = Point { x: 420, y: 377 }

fn places(game: Game, from: Point, to: Point) -> List<Point> {
  flight = Flight(game, from, to)
  List.filled_by(201, i => flight.kite(game, F64(i) / 200.0, game.reach))
}

fn longest_stride(way: [Point]) -> F64 {
  var longest = 0.0
  for i in 1..way.size { longest = max(longest, distance(way[i - 1], way[i])) }

  longest
}

test "where the way is clear, the kite flies straight" {
  way = places(played(1, []), cardigan_hem_tip, Point { x: 551, y: 745 })
  expect way == List.filled_by(201, i => Point { x: 351 + i, y: 545 + i })
}

test "the kite can stay where it is, or fly along its own string" {
  game = played(1, [])
  to = each(cardigan_hem_tip, game.yard.hand)
  expect Flight(game, cardigan_hem_tip, to).is_straight()
    and places(game, cardigan_hem_tip, to)[200] == to
}

// The pullover's hem is 16 lengths from the hand.
test "the kite reels in to pass under the pullover, but not all the way" {
  game = played(1, [])
  (from, to) = each((perch, teal_chest_tip), (teal_chest_tip, perch))
  way = places(game, from, to)
  expect way[0] == from and way[200] == to and longest_stride(way) < 6.0
  expect way.any(it => is_within(game.yard.hand, it, 15))
  expect not way.any(it => is_within(game.yard.hand, it, 10))
}

// A course that ran behind a stitch would make the kite wait, and then leap past it.
test "between any two threads in sight, the kite never leaps" {
  set_time_limit(2m)
  game = Game(yard.Yard { ..washday.plans[each(0..washday.plans.size)].yard(), string: 200 })
  tips = List
    .filled_by(game.yard.stripes.size, i => i)
    .filter_map(stripe => game.thread(stripe))
    .filter(it => not game.is_blocked(it))
  for i, from in tips {
    for to in tips[..i] { expect longest_stride(places(game, from, to)) < 25.0 }
  }
}
