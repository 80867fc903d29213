// How stitches hold one another up, and what falls when a stripe is pulled out.
part knitting_proofs

// A place under a clothesline. Row 0 touches the line, and the rows count downward.
pub data Cell { line: Int, column: Int, row: Int }

pub data Stitch { cell: Cell, stripe: Int, is_pinned: Bool = false }

pub type Fate = hanging | unraveled | fallen

// Stitches are joined if they share a side, even when they belong to different garments. The claims
// use this and the game uses are_joined, so that a slip in one can't change the other.
pub spec fn share_a_side(a: Cell, b: Cell) -> Bool {
  a.line == b.line and (a.column - b.column).abs() + (a.row - b.row).abs() == 1
}

pub fn are_joined(a: Cell, b: Cell) -> Bool {
  claim result == share_a_side(a, b)

  a.line == b.line
    and ((a.row == b.row and are_next(a.column, b.column))
      or (a.column == b.column and are_next(a.row, b.row)))
}

fn are_next(a: Int, b: Int) -> Bool {
  claim result == (a - b == 1 or b - a == 1)

  (a < b and a + 1 == b) or (b < a and b + 1 == a)
}

// All the stitches of a yard. A stitch is known by its position in `stitches`.
pub type Knitting { pub readonly stitches: List<Stitch>, neighbors: List<List<Int>> }
  claim are_neighbors(@stitches, @neighbors)
  claim has_whole_stripes(@stitches) and is_all_held(@stitches)

// Each stripe is in one piece, so that it can't be divided without cutting one of its own joins.
pub spec fn has_whole_stripes(stitches: [Stitch]) -> Bool {
  opaque

  every side: List<Bool> {
    if cuts_no_stripe(stitches, side) { divides_no_stripe(stitches, side) }
  }
}

// `side` sorts the stitches into two groups.
pub spec fn cuts_no_stripe(stitches: [Stitch], side: [Bool]) -> Bool {
  side.size == stitches.size and every i, a in stitches {
    every j, b in stitches {
      if a.stripe == b.stripe and share_a_side(a.cell, b.cell) { side[i] == side[j] }
    }
  }
}

// All the stitches of a stripe are in the same group.
pub spec fn divides_no_stripe<T: Exact>(stitches: [Stitch], groups: [T]) -> Bool {
  groups.size == stitches.size and every i, a in stitches {
    every j, b in stitches {
      if a.stripe == b.stripe { groups[i] == groups[j] }
    }
  }
}

pub spec fn is_all_held(stitches: [Stitch]) -> Bool {
  every i in 0..stitches.size { is_held(stitches, not_stolen(stitches, []), i) }
}

pub spec fn not_stolen(stitches: [Stitch], thefts: [Int]) -> [Bool] {
  stitches.map(stitch => not thefts.has(stitch.stripe))
}

spec fn are_neighbors(stitches: [Stitch], neighbors: [List<Int>]) -> Bool {
  neighbors.size == stitches.size
    and every i in 0..stitches.size { are_neighbors_of(stitches, i, neighbors[i]) }
}

spec fn are_neighbors_of(stitches: [Stitch], i: Int, neighbors: [Int]) -> Bool {
  require 0 <= i < stitches.size

  (every j in neighbors { 0 <= j < stitches.size }) and every j in 0..stitches.size {
    neighbors.has(j) == share_a_side(stitches[i].cell, stitches[j].cell)
  }
}

// It's none if a stripe is in several pieces, or if anything hangs in mid-air. The first could fall
// in part, and the second would fall at a theft that had nothing to do with it.
pub fn Knitting.of(take stitches: List<Stitch>) -> Knitting? {
  claim (result is not none) == (has_whole_stripes(stitches) and is_all_held(stitches))
  claim terminates
  claim if result is some(knitting) { knitting.stitches == stitches }

  var neighbors = List<List<Int>>()
  for i in 0..stitches.size { neighbors.push(neighbors_of(stitches, i)) }

  if not are_stripes_whole(stitches, neighbors) { return none }
  everything = List.filled(stitches.size, true)
  prove everything == not_stolen(stitches, [])
  if find_held(stitches, neighbors, everything).has(false) { return none }
  Knitting { stitches, neighbors }
}

// Spreads through each stripe from its first stitch, and sees whether that reaches them all.
fn are_stripes_whole(stitches: [Stitch], neighbors: [List<Int>]) -> Bool {
  proved require are_neighbors(stitches, neighbors)
  claim result == has_whole_stripes(stitches)

  firsts = List.filled_by(stitches.size, i => first_in_stripe(stitches, i))
  var reached = List.filled_by(stitches.size, i => firsts[i] == i)
  loop {
    decreases reached.count(it => not it)
    invariant every first in firsts { reached[first] }
    invariant hang_together(stitches, reached)

    var has_grown = false
    spec unreached = reached.count(it => not it)
    for at in 0..stitches.size {
      invariant reached.count(it => not it) + Int(has_grown) <= unreached
      invariant hang_together(stitches, reached)
      invariant has_grown or every i in 0..at { reached[i] or not borders(stitches, reached, i) }

      if reached[at] { continue }
      if neighbors[at].any(j => reached[j] and stitches[j].stripe == stitches[at].stripe) {
        (reached[at], has_grown) = (true, true)
      }
    }

    if not has_grown {
      prove cuts_no_stripe(stitches, reached)
      prove if divides_no_stripe(stitches, reached) {
        every i in 0..stitches.size { reached[i] == reached[firsts[i]] }
      }

      return not reached.has(false)
    }
  }
}

fn first_in_stripe(stitches: [Stitch], stitch: Int) -> Int {
  require 0 <= stitch < stitches.size
  claim 0 <= result <= stitch and stitches[result].stripe == stitches[stitch].stripe
  claim every i in 0..result { stitches[i].stripe != stitches[stitch].stripe }

  stitches[..stitch].find_where(it => it.stripe == stitches[stitch].stripe) else stitch
}

fn neighbors_of(stitches: [Stitch], i: Int) -> List<Int> {
  require 0 <= i < stitches.size
  claim are_neighbors_of(stitches, i, result)

  var found = List<Int>()
  for j, other in stitches {
    if are_joined(stitches[i].cell, other.cell) { found.push(j) }
  }

  found
}

// The number of joins in a chain. It's a record so that the number has no limit.
pub spec data Joins { count: Int }

// Whether a chain with this many joins leads from stitch i to a clothespin. It may use only the
// stitches that are left.
pub spec fn has_chain(stitches: [Stitch], is_left: [Bool], i: Int, joins: Joins) -> Bool {
  decreases joins.count

  if not (0 <= i < stitches.size and i < is_left.size and is_left[i]) { return false }
  if joins.count <= 0 { return stitches[i].is_pinned }
  any j in 0..stitches.size {
    share_a_side(stitches[j].cell, stitches[i].cell)
      and has_chain(stitches, is_left, j, Joins { count: joins.count - 1 })
  }
}

pub spec fn is_held(stitches: [Stitch], is_left: [Bool], i: Int) -> Bool {
  opaque

  any joins: Joins { has_chain(stitches, is_left, i, joins) }
}

// Finds the stitches that the clothespins hold up, by spreading outward from the pins.
fn find_held(stitches: [Stitch], neighbors: [List<Int>], is_left: [Bool]) -> List<Bool> {
  proved require are_neighbors(stitches, neighbors)
  require is_left.size == stitches.size
  claim result.size == stitches.size
  claim every i in 0..result.size { result[i] == is_held(stitches, is_left, i) }

  var held = List.filled(stitches.size, false), to_visit = List<Int>()
  for at, stitch in stitches {
    invariant every i in 0..held.size {
      held[i] == (i < at and is_left[i] and stitches[i].is_pinned)
    }

    if is_left[at] and stitch.is_pinned {
      held[at] = true
      to_visit.push(at)
    }
  }

  loop {
    decreases held.count(it => not it) + to_visit.size
    invariant is_sound(stitches, is_left, held, to_visit) and has_pins(stitches, is_left, held)
    invariant every i in 0..held.size { to_visit.has(i) or has_spread(stitches, is_left, held, i) }

    from = to_visit.pop() else break
    spec work_left = held.count(it => not it) + to_visit.size
    for at, next in neighbors[from] {
      invariant held.count(it => not it) + to_visit.size == work_left
      invariant every i in 0..held.size {
        i == from or to_visit.has(i) or has_spread(stitches, is_left, held, i)
      }

      invariant every i in neighbors[from][..at] { held[i] or not is_left[i] }

      if is_left[next] and not held[next] {
        proof join_holds(stitches, is_left, from, next)
        held[next] = true
        to_visit.push(next)
      }
    }
  }

  proof none_is_missed(stitches, is_left, held)
  held
}

// Which stitches are still up at the instant when the stripe has gone, before anything falls.
pub fn Knitting.left_without(self, fates: [Fate], stripe: Int) -> List<Bool> {
  require fates.size == @stitches.size
  claim result.size == fates.size
  claim every i in 0..fates.size {
    result[i] == (fates[i] == :hanging and @stitches[i].stripe != stripe)
  }

  List.filled_by(fates.size, i => fates[i] == :hanging and @stitches[i].stripe != stripe)
}

// What pulling out a stripe has to do to each stitch.
pub spec fn Knitting.is_unraveling(self, before: [Fate], stripe: Int, after: [Fate]) -> Bool {
  before.size == after.size == @stitches.size and every i in 0..after.size {
    if before[i] != :hanging {
      after[i] == before[i]
    } else if @stitches[i].stripe == stripe {
      after[i] == :unraveled
    } else if is_held(@stitches, @left_without(before, stripe), i) {
      after[i] == :hanging
    } else {
      after[i] == :fallen
    }
  }
}

// What some thefts have to leave. It asks only which stripes were stolen, and not in what order.
pub spec fn is_left_by(stitches: [Stitch], thefts: [Int], fates: [Fate]) -> Bool {
  fates.size == stitches.size
    and every i in 0..fates.size { fates[i] == fate_after(stitches, thefts, i) }
}

pub spec fn fate_after(stitches: [Stitch], thefts: [Int], i: Int) -> Fate {
  require 0 <= i < stitches.size

  if thefts.has(stitches[i].stripe) { return :unraveled }
  if is_held(stitches, not_stolen(stitches, thefts), i) { :hanging } else { :fallen }
}

// Pulling one more stripe leaves just what taking them all at once would.
pub proof fn thefts_add_up(
  knitting: Knitting,
  thefts: [Int],
  before: [Fate],
  stripe: Int,
  after: [Fate],
) {
  require is_left_by(knitting.stitches, thefts, before)
  require every i, stitch in knitting.stitches { stitch.stripe != stripe or before[i] == :hanging }
  require knitting.is_unraveling(before, stripe, after)
  claim is_left_by(knitting.stitches, thefts + [stripe], after)

  // No chain ran through what had fallen, so it makes no difference whether that's counted as left.
  stitches = knitting.stitches
  (still_up, unstolen) =
    (knitting.left_without(before, stripe), not_stolen(stitches, thefts + [stripe]))
  chains_carry_over(stitches, still_up, unstolen)
  chains_carry_over(stitches, unstolen, still_up)
}

// What hangs after some thefts would still hang if any of them hadn't been made.
pub proof fn fewer_thefts_leave_more(knitting: Knitting, more: [Int], fewer: [Int]) {
  require every stripe in fewer { more.has(stripe) }
  claim every i in 0..knitting.stitches.size {
    fate_after(knitting.stitches, more, i) != :hanging
      or fate_after(knitting.stitches, fewer, i) == :hanging
  }

  stitches = knitting.stitches
  chains_carry_over(stitches, not_stolen(stitches, more), not_stolen(stitches, fewer))
}

// Pulling out the stripe that has the stitch `pulled` does nothing to the other lines.
pub proof fn a_theft_stays_on_its_line(
  knitting: Knitting,
  thefts: [Int],
  before: [Fate],
  pulled: Stitch,
  after: [Fate],
) {
  require is_left_by(knitting.stitches, thefts, before) and knitting.stitches.has(pulled)
  require knitting.is_unraveling(before, pulled.stripe, after)
  claim every i, stitch in knitting.stitches {
    stitch.cell.line == pulled.cell.line or after[i] == before[i]
  }

  stitches = knitting.stitches
  a_stripe_is_on_one_line(stitches, pulled)
  still_up = knitting.left_without(before, pulled.stripe)
  prove every i, stitch in stitches {
    if stitch.cell.line != pulled.cell.line and before[i] == :hanging {
      is_held(stitches, still_up, i)
    }
  } by {
    a_hold_carries_over(stitches, not_stolen(stitches, thefts), still_up, i)
  }
}

// How many of the stripe's stitches are still up.
pub fn Knitting.count_hanging(self, fates: [Fate], stripe: Int) -> Int {
  require fates.size == @stitches.size
  claim result == @hanging_among(fates, stripe, fates.size)

  var count = 0
  for i, stitch in @stitches {
    if stitch.stripe == stripe and fates[i] == :hanging { count += 1 }
  }

  count
}

pub spec fn Knitting.hanging_among(self, fates: [Fate], stripe: Int, first: Int) -> Int {
  require first <= fates.size == @stitches.size

  range_list(0, first).count(i => @stitches[i].stripe == stripe and fates[i] == :hanging)
}

pub fn Knitting.unravel(self, fates: [Fate], stripe: Int) -> List<Fate> {
  require fates.size == @stitches.size
  claim @is_unraveling(fates, stripe, result)
  claim if divides_no_stripe(@stitches, fates) { divides_no_stripe(@stitches, result) }
  claim count_unraveled(result)
    == count_unraveled(fates) + @hanging_among(fates, stripe, fates.size)

  held = find_held(@stitches, @neighbors, @left_without(fates, stripe))
  proof a_stripe_is_held_as_one(@stitches, @left_without(fates, stripe), held)
  List.filled_by(fates.size, i => {
    if fates[i] != :hanging { return fates[i] }
    if @stitches[i].stripe == stripe { return Fate.unraveled }
    if held[i] { Fate.hanging } else { Fate.fallen }
  })
}

pub spec fn count_unraveled(fates: [Fate]) -> Int { fates.count(fate => fate == :unraveled) }
