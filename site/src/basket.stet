// The washing that a fresh yard is made from.
import random { Rng }
import ./patterns {
  Pattern, cardigan, hat, jersey, mitten, pullover, scarf, shawl, sock, sweater, vest,
}
import ./washing { Garment }
import ./wool { Wool }

const kinds: List<Pattern> = [sweater, pullover, jersey, vest, scarf, shawl, sock, mitten, hat]

// These are the main colors and trims that the nine yards pair up.
const dyes: List<(Wool, Wool)> = [
  (:red, :cream),
  (:orange, :brown),
  (:mustard, :red),
  (:green, :cream),
  (:teal, :mustard),
  (:blue, :cream),
  (:navy, :red),
  (:brown, :mustard),
]

// One or two of a kind, at these columns, from which a garment with no pins can hang.
data Holders { pattern: Pattern, columns: List<Int> = [0] }

const cardigan_holders: List<Holders> = [
  Holders { pattern: scarf, columns: [-3, 3] },
  Holders { pattern: mitten, columns: [-4, 4] },
  Holders { pattern: sock, columns: [-4, 4] },
  Holders { pattern: pullover },
  Holders { pattern: jersey },
]

// Garments that go on a line together. Its columns count from its middle.
pub data Bundle { garments: List<Garment> }

pub fn Bundle.width(self) -> Int {
  @garments.map(it => 2 * it.column.abs() + it.pattern.chart[0].size).max() else 0
}

// Kinds and colors are dealt like cards, so that none comes twice until all have come once.
pub type Basket {
  is_night: Bool,
  kinds_left: List<Pattern> = [],
  dyes_left: List<(Wool, Wool)> = [],
}

pub fn Basket.new(is_night: Bool) -> Basket { Basket { is_night } }

pub fn Basket.take_cardigan(edit self, edit dice: Rng, is_tacked: Bool) -> Bundle {
  if is_tacked {
    return @tacked(edit dice, one_of(edit dice, cardigan_holders), cardigan)
  }

  Bundle { garments: [@dyed(edit dice, cardigan)] }
}

// If it's tacked, something small hangs from it. A vest's threads are in the way of that.
pub fn Basket.take_other(edit self, edit dice: Rng, is_tacked: Bool) -> Bundle {
  pattern = deal(edit dice, edit @kinds_left, kinds)
  if is_tacked and [sweater, pullover, jersey, shawl].has(pattern) {
    return @tacked(edit dice, Holders { pattern }, one_of(edit dice, [sock, mitten, hat]))
  }

  Bundle { garments: [@dyed(edit dice, pattern)] }
}

fn Basket.tacked(edit self, edit dice: Rng, holders: Holders, below: Pattern) -> Bundle {
  var garments = List<Garment>()
  for column in holders.columns {
    garments.push(Garment { ..@dyed(edit dice, holders.pattern), column })
  }

  garments.push(Garment { ..@dyed(edit dice, below), row: holders.pattern.chart.size - 1 })
  Bundle { garments }
}

fn Basket.dyed(edit self, edit dice: Rng, pattern: Pattern) -> Garment {
  is_mirrored = dice.below(2) == 0
  if pattern == cardigan {
    return Garment(cardigan, :plum, :rose, 0, is_mirrored: is_mirrored)
  }

  // Navy would be lost against the night sky.
  showing = dyes.filter(it => not (@is_night and it.0 == :navy))
  (main, trim) = deal(edit dice, edit @dyes_left, showing)
  Garment(pattern, main, trim, 0, is_mirrored: is_mirrored)
}

fn deal<T: Copy + Owned>(edit dice: Rng, edit left: List<T>, pack: [T]) -> T {
  if left.is_empty() { left.extend(pack) }
  left.remove(dice.below(left.size))
}

// Only `below` is promised to give the same numbers in later releases of Stet.
pub fn one_of<T: Copy + Owned>(edit dice: Rng, choices: [T]) -> T {
  choices[dice.below(choices.size)]
}

pub fn between(edit dice: Rng, least: Int, most: Int) -> Int {
  least + dice.below(most - least + 1)
}
