// Why spreading out from the pins finds exactly the stitches that a chain joins to a pin, and why a
// stripe is held or dropped as one.
part of knitting

// Every stitch that's marked really is held, and only those are waiting for a visit.
spec fn is_sound(stitches: [Stitch], is_left: [Bool], held: [Bool], to_visit: [Int]) -> Bool {
  held.size == stitches.size
    and (every i in 0..held.size {
      if held[i] { is_held(stitches, is_left, i) }
    })
    and every i in to_visit { 0 <= i < held.size and held[i] }
}

spec fn has_pins(stitches: [Stitch], is_left: [Bool], held: [Bool]) -> Bool {
  require is_left.size == held.size == stitches.size

  every i in 0..held.size {
    if is_left[i] and stitches[i].is_pinned { held[i] }
  }
}

// If stitch i is marked, so is everything that it's joined to.
spec fn has_spread(stitches: [Stitch], is_left: [Bool], held: [Bool], i: Int) -> Bool {
  require is_left.size == held.size == stitches.size and 0 <= i < held.size

  every j in 0..held.size {
    if held[i] and is_left[j] and share_a_side(stitches[i].cell, stitches[j].cell) { held[j] }
  }
}

proof fn join_holds(stitches: [Stitch], is_left: [Bool], from: Int, to: Int) {
  require is_left.size == stitches.size and 0 <= from < stitches.size and 0 <= to < stitches.size
  require is_held(stitches, is_left, from)
  require is_left[to] and share_a_side(stitches[from].cell, stitches[to].cell)
  claim is_held(stitches, is_left, to)

  prove every joins: Joins {
    if has_chain(stitches, is_left, from, joins) {
      has_chain(stitches, is_left, to, Joins { count: max(joins.count, 0) + 1 })
    }
  }
}

proof fn none_is_missed(stitches: [Stitch], is_left: [Bool], held: [Bool]) {
  require is_left.size == held.size == stitches.size and has_pins(stitches, is_left, held)
  require every i in 0..held.size { has_spread(stitches, is_left, held, i) }
  claim every i in 0..held.size {
    if is_held(stitches, is_left, i) { held[i] }
  }

  prove every i in 0..held.size {
    every joins: Joins {
      if has_chain(stitches, is_left, i, joins) { held[i] }
    }
  } by {
    chains_are_marked(stitches, is_left, held, joins)
  }
}

// This is an induction on the length of the chain.
proof fn chains_are_marked(stitches: [Stitch], is_left: [Bool], held: [Bool], joins: Joins) {
  require is_left.size == held.size == stitches.size and has_pins(stitches, is_left, held)
  require every i in 0..held.size { has_spread(stitches, is_left, held, i) }
  claim every i in 0..held.size {
    if has_chain(stitches, is_left, i, joins) { held[i] }
  }

  decreases joins.count

  if joins.count > 0 {
    chains_are_marked(stitches, is_left, held, Joins { count: joins.count - 1 })
  }
}

// Within each stripe, the stitches that have been reached are all in one piece.
spec fn hang_together(stitches: [Stitch], reached: [Bool]) -> Bool {
  opaque

  reached.size == stitches.size and every side: List<Bool> {
    if cuts_no_stripe(stitches, side) {
      every i, a in stitches {
        every j, b in stitches {
          if a.stripe == b.stripe and reached[i] and reached[j] { side[i] == side[j] }
        }
      }
    }
  }
}

// Stitch i is joined to one of its own stripe that has been reached.
spec fn borders(stitches: [Stitch], reached: [Bool], i: Int) -> Bool {
  require 0 <= i < stitches.size == reached.size

  any j, other in stitches {
    reached[j] and other.stripe == stitches[i].stripe and share_a_side(stitches[i].cell, other.cell)
  }
}

proof fn a_stripe_is_held_as_one(stitches: [Stitch], is_left: [Bool], held: List<Bool>) {
  require has_whole_stripes(stitches) and is_left.size == held.size == stitches.size
  require every i in 0..held.size { held[i] == is_held(stitches, is_left, i) }
  claim if divides_no_stripe(stitches, is_left) { divides_no_stripe(stitches, held) }

  if divides_no_stripe(stitches, is_left) {
    prove every i, a in stitches {
      every j, b in stitches {
        if held[i] and a.stripe == b.stripe and share_a_side(a.cell, b.cell) { held[j] }
      }
    } by {
      join_holds(stitches, is_left, i, j)
    }
  }
}

// If all that's held among some stitches is among some others too, it's held there as well.
proof fn chains_carry_over(stitches: [Stitch], from: [Bool], to: [Bool]) {
  require from.size == to.size == stitches.size
  require every i in 0..to.size {
    if from[i] and is_held(stitches, from, i) { to[i] }
  }

  claim every i in 0..to.size {
    if is_held(stitches, from, i) { is_held(stitches, to, i) }
  }

  prove every i in 0..to.size {
    if is_held(stitches, from, i) { is_held(stitches, to, i) }
  } by {
    a_hold_carries_over(stitches, from, to, i)
  }
}

// A chain never leaves its line, so the other lines don't matter.
spec fn keeps_what_is_held(stitches: [Stitch], from: [Bool], to: [Bool], line: Int) -> Bool {
  from.size == to.size == stitches.size and every i, stitch in stitches {
    if stitch.cell.line == line and from[i] and is_held(stitches, from, i) { to[i] }
  }
}

proof fn a_hold_carries_over(stitches: [Stitch], from: [Bool], to: [Bool], i: Int) {
  require 0 <= i < stitches.size and keeps_what_is_held(stitches, from, to, stitches[i].cell.line)
  claim if is_held(stitches, from, i) { is_held(stitches, to, i) }

  prove every joins: Joins {
    if has_chain(stitches, from, i, joins) { has_chain(stitches, to, i, joins) }
  } by {
    a_chain_carries_over(stitches, from, to, stitches[i].cell.line, joins)
  }
}

proof fn a_chain_carries_over(
  stitches: [Stitch],
  from: [Bool],
  to: [Bool],
  line: Int,
  joins: Joins,
) {
  require keeps_what_is_held(stitches, from, to, line)
  claim every i, stitch in stitches {
    if stitch.cell.line == line and has_chain(stitches, from, i, joins) {
      has_chain(stitches, to, i, joins)
    }
  }

  decreases joins.count

  if joins.count > 0 {
    a_chain_carries_over(stitches, from, to, line, Joins { count: joins.count - 1 })
  }
}

proof fn a_stripe_is_on_one_line(stitches: List<Stitch>, one: Stitch) {
  require has_whole_stripes(stitches) and stitches.has(one)
  claim every other in stitches {
    other.stripe != one.stripe or other.cell.line == one.cell.line
  }

  is_on_its_line = stitches.map(it => it.cell.line == one.cell.line)
  prove cuts_no_stripe(stitches, is_on_its_line)
  prove divides_no_stripe(stitches, is_on_its_line)
}
