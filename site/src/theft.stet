// How a move plays out on the screen. The kite flies to the thread, draws the stripe out stitch by
// stitch, and then things fall and the lines spring. Every answer depends only on the time.
import ./game { Game }
import ./geometry { Point, is_within }
import ./motion { Pose, mix }
import ./rules

// When each part ends, in seconds.
pub const arrival = 0.45
pub const unraveled = 1.1
pub const settled = 2.1

// `order` has the stripe's stitches, beginning with the one beside its thread.
pub type Theft {
  pub readonly before: Game,
  pub readonly after: Game,
  pub readonly stripe: Int,
  start: Point,
  thread: Point,
  end: Point,
  order: List<Int>,
}
  // The stitches that are seen to run out are those that the move unravels, one for each length.
  claim @after.fates.size == @before.fates.size
  claim every i, fate in @before.fates {
    @order.has(i) == (fate == :hanging and @after.fates[i] == :unraveled)
  }
  claim @order.size == @after.reach - @before.reach

// It's none if the rules refuse the move.
pub fn Theft.of(before: Game, stripe: Int) -> Theft? {
  claim (result is not none) == rules.may_pull(before.yard, before.fates, stripe)
  claim if result is some(it) {
    identical(it.before, before) and identical(some(it.after), before.after_pulling(stripe))
  }

  after = try before.after_pulling(stripe)
  thread = try before.thread(stripe)
  stitches = before.yard.knitting.stitches
  indexes = List.filled_by(stitches.size, i => i)
  order = indexes
    .filter(i => stitches[i].stripe == stripe)
    .sorted_by(i => geometry.lengths_between(thread, before.place(i)))

  // The whole stripe is still up.
  prove indexes == range_list(0, stitches.size)
  proof count_same(
    indexes,
    i => stitches[i].stripe == stripe,
    i => stitches[i].stripe == stripe and before.fates[i] == :hanging,
  )
  Theft {
    start: motion.perch(before),
    end: motion.perch(after),
    before,
    after,
    stripe,
    thread,
    order,
  }
}

fn progress(time: F64, from: F64, to: F64) -> F64 { ((time - from) / (to - from)).clamp(0.0, 1.0) }

fn eased(share: F64) -> F64 { share * share * (3.0 - 2.0 * share) }

pub fn Theft.stitches_taken(self, time: F64) -> Int {
  mix(0, @order.size, eased(progress(time, arrival, unraveled)))
}

pub fn Theft.reach(self, time: F64) -> Int {
  // These two are only tested, since the prover doesn't follow the floats.
  tested claim @before.reach <= result <= @after.reach

  // The kite gets to the thread on the string that it had before.
  tested claim if time <= arrival { result == @before.reach }

  @before.reach + @stitches_taken(time)
}

pub fn Theft.kite(self, time: F64) -> Point {
  // Even in mid-flight, the kite is never farther away than the string that it has so far.
  claim is_within(@before.yard.hand, result, @reach(time))

  wish = if time < arrival {
    motion.between(@start, @thread, eased(progress(time, 0.0, arrival)))
  } else {
    motion.between(@thread, @end, eased(progress(time, arrival, unraveled)))
  }

  motion.tethered(@before.yard.hand, wish, @reach(time))
}

// The stitch from which wool is running out to the kite.
pub fn Theft.running_stitch(self, time: F64) -> Point? {
  if time < arrival { return none }
  @before.place(try @order.get(@stitches_taken(time)))
}

// A lightened line overshoots, and bounces to rest.
pub fn Theft.sags(self, time: F64) -> List<Int> {
  share = progress(time, unraveled, settled)
  bounce = 1.0 - (1.0 - share) * (1.0 - share) * (share * 16.0).cos()
  List.filled_by(@after.sags.size, line => mix(@before.sags[line], @after.sags[line], bounce))
}

pub fn Theft.poses(self, time: F64) -> List<Pose> {
  if time < unraveled {
    var poses = motion.poses(@before, @before.sags)
    for stitch in @order[..@stitches_taken(time)] { poses[stitch].fate = :unraveled }

    return poses
  }

  var poses = motion.poses(@after, @sags(time))
  for i, fate in @before.fates {
    if fate == :hanging and poses[i].fate == :fallen { poses[i] = @falling(i, time) }
  }

  poses
}

// The lower rows go a little ahead of the upper ones, and the whole piece ripples.
fn Theft.falling(self, stitch: Int, time: F64) -> Pose {
  cell = @before.yard.knitting.stitches[stitch].cell
  share = progress(time, unraveled, settled - 0.15 - F64(cell.row) * 0.012)
  at = motion.between(@before.place(stitch), motion.landing(cell), share * share)
  ripple = mix(0, 50, share * (1.0 - share) * (share * 7.0 + F64(cell.row) * 0.6).sin())
  Pose { fate: :fallen, at: Point { ..at, x: at.x + ripple }, flatness: progress(share, 0.8, 1.0) }
}
