// The kite's way from one place to another, with its string clear of the washing.
import ./game { Game }
import ./geometry { Point, is_within }
import ./motion { is_in_the_clear, mix }
import ./yard

// A kite that has to reel in passes about this far short of the knitting.
const berth = 24.0

// A flight is drawn at this many places.
const steps = 2000

// With a `bend` of 1 the course is straight. More curves it toward the hand, so that the kite reels
// in along one string, swings past, and pays out along the other.
pub type Flight { hand: Point, from: Point, to: Point, bend: F64 }

// It bends just enough to clear what hangs in the game. Both ends have to be in the clear.
pub fn Flight.new(game: Game, from: Point, to: Point) -> Flight {
  hand = game.yard.hand
  var bend = 1.0
  whole = area(hand, from, to)
  if whole == 0 { return Flight { hand, from, to, bend } }

  // Flying straight, the string sweeps a triangle. A stitch can't cross the two sides that meet at
  // the hand, so any that's in the way has a corner inside.
  for corner in corners(game) {
    (of_from, of_to) =
      (F64(area(hand, corner, to)) / F64(whole), F64(area(hand, from, corner)) / F64(whole))
    if of_from <= 0.0 or of_to <= 0.0 or area(corner, from, to) * whole < 0 { continue }
    short = distance(hand, corner) / (distance(hand, corner) + berth)
    while (of_from * short).pow(1.0 / bend) + (of_to * short).pow(1.0 / bend) < 1.0 { bend += 0.02 }
  }

  Flight { hand, from, to, bend }
}

fn corners(game: Game) -> List<Point> {
  half = yard.stitch_size / 2
  var found = List<Point>()
  for i, fate in game.fates {
    if fate != :hanging { continue }
    center = game.place(i)
    for x in [center.x - half, center.x + half] {
      for y in [center.y - half, center.y + half] { found.push(Point { x, y }) }
    }
  }

  found
}

// Twice a triangle's area, which is negative if its corners go counterclockwise.
fn area(a: Point, b: Point, c: Point) -> Int {
  (b.x - a.x) * (c.y - a.y) - (b.y - a.y) * (c.x - a.x)
}

pub fn distance(a: Point, b: Point) -> F64 { F64(b.x - a.x).hypot(F64(b.y - a.y)) }

pub fn Flight.is_straight(self) -> Bool { @bend == 1.0 }

pub fn Flight.length(self) -> F64 {
  var total = 0.0
  for step in 0..steps by 100 { total += distance(@course(step), @course(step + 100)) }

  total
}

fn Flight.course(self, step: Int) -> Point {
  share = F64(step) / F64(steps)
  (of_from, of_to) = ((1.0 - share).pow(@bend), share.pow(@bend))
  Point {
    x: @hand.x + motion.rounded(F64(@from.x - @hand.x) * of_from + F64(@to.x - @hand.x) * of_to),
    y: @hand.y + motion.rounded(F64(@from.y - @hand.y) * of_from + F64(@to.y - @hand.y) * of_to),
  }
}

// Where the kite is after a share of the flight. Rounding can put a string that passes very close
// to a stitch onto it. The kite then moves a unit aside, or failing that, back along its course.
pub fn Flight.kite(self, game: Game, share: F64, reach: Size) -> Point {
  claim is_within(game.yard.hand, result, reach)
  claim is_in_the_clear(game, result)

  for step in reverse 0..=mix(0, steps, share) {
    wish = @course(step)
    for (right, down) in [(0, 0), (1, 0), (-1, 0), (0, 1), (0, -1)] {
      at = motion.tethered(game.yard.hand, Point { x: wish.x + right, y: wish.y + down }, reach)
      if not game.is_blocked(at) { return at }
    }
  }

  panic("a flight began behind the knitting")
}
