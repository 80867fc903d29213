// How a move plays out on the screen. The kite flies to the thread, draws the stripe out stitch by
// stitch, and then things fall and the lines spring. Every answer depends only on the time.
import ./flight { Flight }
import ./game { Game }
import ./geometry { Point, is_within, offset }
import ./motion { Pose, is_in_the_clear, mix }
import ./rules
import ./yard

// A long flight is given more time, so as to keep near this many of the picture's units a second.
const cruising_speed = 800.0

// `arrival`, `unraveled`, `perched` and `settled` are when each part ends, in seconds. The kite
// makes its `approach` to the thread, a `pull` while the stripe runs out, and the `rest` of its way
// once things have let go. `order` has the stripe's stitches, beginning with the one beside its
// thread.
pub type Theft {
  pub readonly before: Game,
  pub readonly after: Game,
  pub readonly stripe: Int,
  arrival: F64,
  pub readonly unraveled: F64,
  perched: F64,
  pub readonly settled: F64,
  approach: Flight,
  pull: Flight,
  rest: Flight,
  order: List<Int>,
}
  // The stitches that are seen to run out are those that the move unravels, one for each length.
  claim @after.fates.size == @before.fates.size
  claim every i, fate in @before.fates {
    @order.has(i) == (fate == :hanging and @after.fates[i] == :unraveled)
  }
  claim @order.size == @after.reach - @before.reach
  claim identical(@after.yard, @before.yard)

// It's none if the rules refuse the move. `start` is where the kite is.
pub fn Theft.of(before: Game, stripe: Int, start: Point) -> Theft? {
  claim (result is not none) == rules.may_pull(before.yard, before.fates, stripe)
  claim if result is some(it) {
    identical(it.before, before) and identical(some(it.after), before.after_pulling(stripe))
  }

  after = try before.after_pulling(stripe)
  thread = try before.thread(stripe)
  stitches = before.yard.knitting.stitches
  indexes = List.filled_by(stitches.size, i => i)
  order = indexes
    .filter(i => stitches[i].stripe == stripe)
    .sorted_by(i => geometry.lengths_between(thread, before.place(i)))

  // The whole stripe is still up.
  prove indexes == range_list(0, stitches.size)
  proof count_same(
    indexes,
    i => stitches[i].stripe == stripe,
    i => stitches[i].stripe == stripe and before.fates[i] == :hanging,
  )

  end = motion.perch(after)
  pause = place_to_pause(before, after, thread, end)
  (approach, pull, rest) =
    (Flight(before, start, thread), Flight(before, thread, pause), Flight(after, pause, end))

  // At the longest, the kite is free again after 1.75 seconds, and all is at rest after 2.75.
  arrival = seconds_for(approach, 0.45, 0.9)
  unraveled = arrival + seconds_for(pull, 0.65, 0.85)
  (perched, settled) = (unraveled + seconds_for(rest, 0.45, 0.9), unraveled + 1.0)
  Theft { before, after, stripe, arrival, unraveled, perched, settled, approach, pull, rest, order }
}

// Where the kite is as the last stitch goes, with its string clear of the washing both as it hangs
// and as it will. That's on the straight way if it can be, and otherwise on the perch's own string.
fn place_to_pause(before: Game, after: Game, thread: Point, end: Point) -> Point {
  for spot in clear_spots(before, after, thread, end) {
    if Flight(before, thread, spot).is_straight() and Flight(after, spot, end).is_straight() {
      return spot
    }
  }

  clear_spots(before, after, before.yard.hand, end).first() else panic("the hand is in the washing")
}

// The nearest to `to` comes first.
fn clear_spots(before: Game, after: Game, from: Point, to: Point) -> List<Point> {
  List
    .filled_by(17, i => motion.between(to, from, F64(i) / 16.0))
    .filter(spot => not before.is_blocked(spot) and after.access(spot) == :in_reach)
}

fn seconds_for(leg: Flight, least: F64, most: F64) -> F64 {
  (leg.length() / cruising_speed).clamp(least, most)
}

fn progress(time: F64, from: F64, to: F64) -> F64 { ((time - from) / (to - from)).clamp(0.0, 1.0) }

fn eased(share: F64) -> F64 { share * share * (3.0 - 2.0 * share) }

pub fn Theft.stitches_taken(self, time: F64) -> Int {
  mix(0, @order.size, eased(progress(time, @arrival, @unraveled)))
}

pub fn Theft.reach(self, time: F64) -> Int {
  // These two are only tested, since the prover doesn't follow the floats.
  tested claim @before.reach <= result <= @after.reach

  // The kite gets to the thread on the string that it had before.
  tested claim if time <= @arrival { result == @before.reach }

  @before.reach + @stitches_taken(time)
}

pub fn Theft.kite(self, time: F64) -> Point {
  // Even in mid-flight, the kite is never farther away than the string that it has so far.
  claim is_within(@before.yard.hand, result, @reach(time))

  // Its string is clear of the washing as it hung, and then of where the washing comes to rest.
  claim if time < @unraveled {
    is_in_the_clear(@before, result)
  } else {
    is_in_the_clear(@after, result)
  }

  if time < @unraveled {
    (leg, from, to) = if time < @arrival {
      (@approach, 0.0, @arrival)
    } else {
      (@pull, @arrival, @unraveled)
    }

    leg.kite(@before, eased(progress(time, from, to)), @reach(time))
  } else {
    @rest.kite(@after, eased(progress(time, @unraveled, @perched)), @reach(time))
  }
}

// The stitch from which wool is running out to the kite.
pub fn Theft.running_stitch(self, time: F64) -> Point? {
  if time < @arrival { return none }
  @before.place(try @order.get(@stitches_taken(time)))
}

// A lightened line overshoots, and bounces to rest.
pub fn Theft.sags(self, time: F64) -> List<Int> {
  share = progress(time, @unraveled, @settled)
  bounce = 1.0 - (1.0 - share) * (1.0 - share) * (share * 16.0).cos()
  List.filled_by(@after.sags.size, line => mix(@before.sags[line], @after.sags[line], bounce))
}

pub fn Theft.poses(self, time: F64) -> List<Pose> {
  claim result.size == @before.fates.size
  claim every i, pose in result {
    if pose.fate == :hanging {
      if time < @unraveled {
        @before.fates[i] == :hanging
          and offset(@before.yard.hand, pose.at) == motion.way_to(@before, i)
      } else {
        @after.fates[i] == :hanging
      }
    }
  }

  if time < @unraveled {
    var poses = motion.poses(@before, @before.sags)
    for stitch in @order[..@stitches_taken(time)] { poses[stitch].fate = :unraveled }

    return poses
  }

  var poses = motion.poses(@after, @sags(time))
  for i, fate in @before.fates {
    if fate == :hanging and poses[i].fate == :fallen { poses[i] = @falling(i, time) }
  }

  poses
}

// The string touches no stitch that's drawn as hanging, or in a bounce, where that comes to rest.
pub proof fn the_string_misses_what_hangs(
  theft: Theft,
  time: F64,
  kite: Point,
  poses: List<Pose>,
  stitch: Int,
) {
  require theft.kite(time) == kite and identical(theft.poses(time), poses)
  require 0 <= stitch < poses.size and poses[stitch].fate == :hanging

  spec hand = theft.before.yard.hand
  spec at_rest = motion.way_to(theft.after, stitch)
  spec center = if time < theft.unraveled { offset(hand, poses[stitch].at) } else { at_rest }
  claim not geometry.meets_square(offset(hand, kite), center, yard.stitch_size / 2)

  spec washing = if time < theft.unraveled { theft.before } else { theft.after }
  prove is_in_the_clear(washing, kite) and rules.is_hanging(washing.fates, stitch)
}

// The lower rows go a little ahead of the upper ones, and the whole piece ripples.
fn Theft.falling(self, stitch: Int, time: F64) -> Pose {
  cell = @before.yard.knitting.stitches[stitch].cell
  share = progress(time, @unraveled, @settled - 0.15 - F64(cell.row) * 0.012)
  at = motion.between(@before.place(stitch), motion.landing(cell), share * share)
  ripple = mix(0, 50, share * (1.0 - share) * (share * 7.0 + F64(cell.row) * 0.6).sin())
  Pose { fate: :fallen, at: Point { ..at, x: at.x + ripple }, flatness: progress(share, 0.8, 1.0) }
}
