// Where things are drawn. The rules decide what happens, and this only shows it.
import math
import ./game { Game }
import ./geometry { Offset, Point, is_within, offset }
import ./knitting { Cell, Fate }
import ./rules
import ./yard

// A waiting kite keeps this many lengths clear of the washing, so as not to hide it.
const clearance = 6

// A waiting kite's middle keeps this far from the cloud's, either across or up and down. That
// allows for the kite's sail, so it's more than the box in spacing.stet, which holds only the
// cloud.
const cloud_gap_x = 115
const cloud_gap_y = 68

// No point of a string from the hand to the kite touches a hanging stitch.
pub spec fn is_in_the_clear(game: Game, kite: Point) -> Bool {
  opaque

  not rules.is_behind_knitting(game.yard, game.fates, offset(game.yard.hand, kite))
}

// The way from the hand to where the rules hang a stitch.
pub spec fn way_to(game: Game, stitch: Int) -> Offset {
  require 0 <= stitch < game.fates.size

  rules.way_to(game.yard, game.fates, game.yard.knitting.stitches[stitch].cell)
}

// Between thefts, the kite waits as near to the cloud as its string and the washing allow.
pub fn perch(game: Game) -> Point {
  claim is_within(game.yard.hand, result, game.reach)
  claim result == game.yard.hand or is_in_the_clear(game, result)

  cloud = game.yard.cloud
  if game.outcome() == :won { return cloud }
  for spot in spots_around(game)
      .sorted_by(it => (it.x - cloud.x).pow(2) + (it.y - cloud.y).pow(2)) {
    if game.access(spot) == :in_reach and is_good_perch(game, spot) { return spot }
  }

  game.yard.hand
}

// Points on a fan of half circles above the hand.
fn spots_around(game: Game) -> List<Point> {
  hand = game.yard.hand
  var spots = List<Point>()
  for eighths in 1..=8 {
    radius = game.reach * geometry.length * eighths / 8 - 1
    for step in 0..=100 {
      angle = F64(step) * math.pi / 100.0
      spots.push(Point {
        x: hand.x + mix(0, radius, angle.cos()),
        y: hand.y - mix(0, radius, angle.sin()),
      })
    }
  }

  spots
}

// A kite that hasn't won stays off the cloud's drawing too, or a near miss would look like a win.
fn is_good_perch(game: Game, spot: Point) -> Bool {
  cloud = game.yard.cloud
  if (spot.x - cloud.x).abs() < cloud_gap_x and (spot.y - cloud.y).abs() < cloud_gap_y {
    return false
  }

  for i, fate in game.fates {
    if fate == :hanging and is_within(spot, game.place(i), clearance) { return false }
  }

  yard.left_wall < spot.x < yard.right_wall and spot.y > clearance * geometry.length
}

// Fallen knitting lies flat on the lawn, so its rows look close together and askew.
pub fn landing(cell: Cell) -> Point {
  Point {
    x: yard.left_wall + cell.column * yard.stitch_size + 30 - cell.row * 4,
    y: yard.ground + 8 + cell.row * 4 + cell.line * 9,
  }
}

// How a stitch is drawn. `flatness` goes from 0 while it's upright to 1 when it lies on the lawn.
pub data Pose { fate: Fate, at: Point, flatness: F64 = 0.0 }

pub fn poses(game: Game, sags: [Int]) -> List<Pose> {
  List.filled_by(game.fates.size, i => {
    (fate, cell) = (game.fates[i], game.yard.knitting.stitches[i].cell)
    if fate == :fallen { return Pose { fate, at: landing(cell), flatness: 1.0 } }
    Pose { fate, at: game.yard.place(cell, sags) }
  })
}

// Rounding can put a point just beyond the end of the string, so this reels it in.
pub fn tethered(hand: Point, wish: Point, reach: Size) -> Point {
  claim is_within(hand, result, reach)
  claim terminates

  var at = wish
  while not is_within(hand, at, reach) {
    decreases (hand.x - at.x).abs() + (hand.y - at.y).abs()

    at.x += (hand.x - at.x).clamp(-1, 1)
    at.y += (hand.y - at.y).clamp(-1, 1)
  }

  at
}

pub fn between(from: Point, to: Point, share: F64) -> Point {
  Point { x: mix(from.x, to.x, share), y: mix(from.y, to.y, share) }
}

pub fn mix(from: Int, to: Int, share: F64) -> Int { from + rounded(F64(to - from) * share) }

pub fn rounded(number: F64) -> Int { number.round().to_int() else panic("a share isn't a number") }
