// The rules as the claims state them. None of this runs, and it calls no code that does, so a slip
// in the game can't change the rule that judges it. A position is a yard and its stitches' fates.
import ./geometry { Offset, length, meets_square, offset }
import ./knitting { Cell, Fate, Stitch, count_unraveled, fate_after, is_left_by, not_stolen }
import ./yard { Yard, columns, left_wall, stitch_size }

// How many of the first stitches hang from a line.
pub spec fn load_among(yard: Yard, fates: [Fate], line: Int, first: Int) -> Int {
  require first <= yard.knitting.stitches.size

  stitches = yard.knitting.stitches
  range_list(0, first).count(i => stitches[i].cell.line == line and is_hanging(fates, i))
}

pub spec fn is_hanging(fates: [Fate], stitch: Int) -> Bool {
  0 <= stitch < fates.size and fates[stitch] == :hanging
}

pub spec fn sag(yard: Yard, fates: [Fate], line: Int) -> Int {
  require 0 <= line < yard.lines.size

  load_among(yard, fates, line, yard.knitting.stitches.size) * yard.lines[line].give / 10
}

// A line's y above the middle of a column, which is its slope plus a parabola as deep as its sag.
pub spec fn line_y(yard: Yard, fates: [Fate], line: Int, column: Int) -> Int {
  ends = yard.lines.get(line) else return 0
  (from_left, from_right) = (2 * column + 1, 2 * (columns - column) - 1)
  slope = (ends.right_y - ends.left_y) * from_left / (2 * columns)
  ends.left_y + slope + sag(yard, fates, line) * (from_left * from_right) / (columns * columns)
}

// The way from the hand to the center of a cell.
pub spec fn way_to(yard: Yard, fates: [Fate], cell: Cell) -> Offset {
  opaque

  top = line_y(yard, fates, cell.line, cell.column)
  Offset {
    x: left_wall + cell.column * stitch_size + stitch_size / 2 - yard.hand.x,
    y: top + cell.row * stitch_size + stitch_size / 2 - yard.hand.y,
  }
}

pub spec fn is_near_enough(yard: Yard, fates: [Fate], target: Offset) -> Bool {
  opaque

  reach = yard.string + count_unraveled(fates)
  target.x * target.x + target.y * target.y <= reach * reach * length * length
}

pub spec fn is_behind_knitting(yard: Yard, fates: [Fate], target: Offset) -> Bool {
  opaque

  any i, stitch in yard.knitting.stitches {
    is_hanging(fates, i) and meets_square(target, way_to(yard, fates, stitch.cell), stitch_size / 2)
  }
}

pub spec fn can_fly_to(yard: Yard, fates: [Fate], target: Offset) -> Bool {
  is_near_enough(yard, fates, target) and not is_behind_knitting(yard, fates, target)
}

pub spec fn is_spoiled(yard: Yard, fates: [Fate]) -> Bool {
  any i, stitch in yard.knitting.stitches {
    yard.stripes.get(stitch.stripe)?.is_cardigan == true and not is_hanging(fates, i)
  }
}

pub spec fn is_won(yard: Yard, fates: [Fate]) -> Bool {
  opaque

  not is_spoiled(yard, fates) and can_fly_to(yard, fates, offset(yard.hand, yard.cloud))
}

// The game isn't over, the stripe is still up, and the kite can fly to its loose thread.
pub spec fn may_pull(yard: Yard, fates: [Fate], stripe: Int) -> Bool {
  opaque

  thread = yard.stripes.get(stripe)?.thread else return false
  not is_spoiled(yard, fates)
    and not is_won(yard, fates)
    and (any i, stitch in yard.knitting.stitches {
      stitch.stripe == stripe and is_hanging(fates, i)
    })
    and can_fly_to(yard, fates, way_to(yard, fates, thread))
}

// The position that some thefts leave.
pub spec fn fates_after(yard: Yard, thefts: [Int]) -> [Fate] {
  opaque

  claim is_left_by(yard.knitting.stitches, thefts, result)

  stitches = yard.knitting.stitches
  range_list(0, stitches.size).map(i => fate_after(stitches, thefts, i))
}

// Each theft is allowed in the position that the earlier ones left.
pub spec fn is_legal(yard: Yard, thefts: [Int]) -> Bool {
  every turn, stripe in thefts { may_pull(yard, fates_after(yard, thefts[..turn]), stripe) }
}

pub spec fn reach_after(yard: Yard, thefts: [Int]) -> Int {
  opaque

  yard.string + count_unraveled(fates_after(yard, thefts))
}

// None of a stolen stripe had gone before, so the string gains all of it.
pub proof fn a_theft_gains_its_whole_stripe(yard: Yard, thefts: [Int], turn: Int) {
  require is_legal(yard, thefts) and 0 <= turn < thefts.size
  claim reach_after(yard, thefts[..turn + 1])
    == reach_after(yard, thefts[..turn])
      + yard.knitting.stitches.count(it => it.stripe == thefts[turn])

  (before, after) = (fates_after(yard, thefts[..turn]), fates_after(yard, thefts[..turn + 1]))
  prove not thefts[..turn].has(thefts[turn])
  count_grows_by_the_stripe(yard.knitting.stitches, before, thefts[turn], after)
}

pub proof fn no_stripe_is_stolen_twice(yard: Yard, thefts: [Int]) {
  require is_legal(yard, thefts)
  claim every turn, stripe in thefts { not thefts[..turn].has(stripe) }
}

proof fn count_grows_by_the_stripe(stitches: [Stitch], before: [Fate], stripe: Int, after: [Fate]) {
  require before.size == after.size == stitches.size
  require every i, it in stitches {
    Int(after[i] == :unraveled) == Int(before[i] == :unraveled) + Int(it.stripe == stripe)
  }

  claim count_unraveled(after)
    == count_unraveled(before) + stitches.count(it => it.stripe == stripe)

  if stitches.size > 0 {
    count_grows_by_the_stripe(stitches[1..], before[1..], stripe, after[1..])
  }
}

pub proof fn order_is_ignored(yard: Yard, a: [Int], b: [Int]) {
  require is_permutation(a, b)
  claim fates_after(yard, a) == fates_after(yard, b)
}

pub proof fn less_washing_sags_less(yard: Yard, more: [Fate], less: [Fate], line: Int) {
  require 0 <= line < yard.lines.size
  require every i, stitch in yard.knitting.stitches {
    if stitch.cell.line == line and is_hanging(less, i) { is_hanging(more, i) }
  }

  claim sag(yard, less, line) <= sag(yard, more, line)
  claim every column in 0..columns {
    line_y(yard, less, line, column) <= line_y(yard, more, line, column)
  }
}
