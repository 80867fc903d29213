// Lays out a yard by the dice. Most drafts are thrown away, so it only has to make a good guess.
import random { Rng }
import ./basket { Basket, Bundle, between, one_of }
import ./fresh { Fresh }
import ./geometry { Point }
import ./washing { Garment }
import ./yard { Line, columns }
import ./yard_plan { YardPlan, Sky }

// Where the child stands, and the columns that are then left for the washing.
pub table Stand | first: Int | room: Int {
  lawn          | 0          | columns
  left_balcony  | 6          | columns - 6
  right_balcony | 0          | columns - 6
}

// What a run of drafts share, so that the kinds of yard that are easy to find don't crowd out the
// rest. Three lines leave no room to tack one garment below another.
pub data Setting { sky: Sky, stand: Stand, lines: Int, is_cardigan_tacked: Bool }

pub fn Setting.new(edit dice: Rng, fresh: Fresh) -> Setting {
  sky = one_of(edit dice, Sky.all)
  stand = one_of(edit dice, [Stand.lawn, :lawn, :lawn, :left_balcony, :right_balcony])
  lines = one_of(edit dice, fresh.load.lines)
  Setting { sky, stand, lines, is_cardigan_tacked: lines < 3 and dice.below(3) == 0 }
}

// Its cloud is out of all reach, and it has no string yet.
pub fn draft(edit dice: Rng, fresh: Fresh, setting: Setting) -> YardPlan {
  claim result.id == fresh.id() and result.par == fresh.par()

  lines = strung(edit dice, pegged(edit dice, setting))

  // The right balcony stays above Grandmother's remarks.
  hand = match setting.stand {
    :lawn => Point { x: between(edit dice, 180, 880), y: 690 }
    :left_balcony => Point {
      x: 160,
      y: balcony_height(edit dice, lines.map(it => it.0.left_y), 560),
    }
    :right_balcony => Point {
      x: 920,
      y: balcony_height(edit dice, lines.map(it => it.0.right_y), 495),
    }
  }

  YardPlan {
    id: fresh.id(),
    title: fresh.title(),
    note: "",
    sky: setting.sky,
    par: fresh.par(),
    hand,
    cloud: Point { x: 0, y: -10_000 },
    string: 0,
    lines,
  }
}

// It's clear of the hooks on its wall. If it can't be, the draft will be thrown away.
fn balcony_height(edit dice: Rng, hooks: [Int], lowest_hand: Int) -> Int {
  var heights = List<Int>()
  for y in 200..=lowest_hand {
    if hooks.all(hook => y < hook - 130 or y > hook + 45) { heights.push(y) }
  }

  if heights.is_empty() { lowest_hand } else { one_of(edit dice, heights) }
}

// The garments of each line, from the top line down.
fn pegged(edit dice: Rng, setting: Setting) -> List<List<Garment>> {
  var basket = Basket(setting.sky == :night), lines = List<List<Garment>>()
  cardigan_line = dice.below(setting.lines)
  for line in 0..setting.lines {
    var bundles = List<Bundle>()
    if line == cardigan_line {
      bundles.push(basket.take_cardigan(edit dice, setting.is_cardigan_tacked))
    }

    for _ in 0..4 {
      next = basket.take_other(edit dice, setting.lines < 3 and dice.below(4) == 0)
      if bundles.sum(it => it.width() + 1) + next.width() <= setting.stand.room {
        bundles.push(next)
      }
    }

    dice.shuffle(edit bundles)
    lines.push(spaced_out(edit dice, bundles, setting.stand))
  }

  lines
}

fn spaced_out(edit dice: Rng, bundles: [Bundle], stand: Stand) -> List<Garment> {
  gaps = shares(edit dice, stand.room + 1 - bundles.sum(it => it.width() + 1), bundles.size + 1)
  var garments = List<Garment>(), left = stand.first
  for i, bundle in bundles {
    middle = left + gaps[i] + bundle.width() / 2
    garments.append(bundle.garments.map(it => Garment { ..it, column: middle + it.column }))
    left += gaps[i] + bundle.width() + 1
  }

  garments
}

// The washing hangs between these heights, and the ends of a line are up to `tilt` off level.
const highest = 145
const highest_alone = 260
const lowest = 680
const tilt = 12

// Gives each row of washing a line, below where the one above it could sag to.
fn strung(edit dice: Rng, rows: [List<Garment>]) -> List<(Line, List<Garment>)> {
  var gives = List<Int>()
  for _ in rows {
    gives.push(between(edit dice, 2, if rows.size == 2 { 4 } else { 3 }))
  }

  depths = List.filled_by(rows.size, i => depth(rows[i], gives[i]))
  var y = if rows.size == 1 { highest_alone } else { highest }
  gaps = shares(edit dice, (lowest - y - depths.sum()) / 10, rows.size + 1)
  var lines = List<(Line, List<Garment>)>()
  for i, garments in rows {
    y += 10 * gaps[i]
    rise = between(edit dice, -tilt, tilt)
    lines.push((Line { left_y: y + rise, right_y: y - rise, give: gives[i] }, garments))
    y += depths[i]
  }

  lines
}

// About how far below its hooks a line's washing hangs, with room for the next line's pins.
fn depth(garments: [Garment], give: Int) -> Int {
  rows = garments.map(it => it.row + it.pattern.chart.size).max() else 0
  stitches =
    garments.sum(it => it.pattern.chart.sum(marks => marks.bytes.count(c => c is 'a'..='z')))
  rows * yard.stitch_size + stitches * give / 10 + 10
}

// Deals out a total at random. If there's nothing to spare, every share is 0.
fn shares(edit dice: Rng, total: Int, count: Int) -> List<Int> {
  var dealt = List.filled(count, 0)
  for _ in 0..total { dealt[dice.below(count)] += 1 }

  dealt
}
