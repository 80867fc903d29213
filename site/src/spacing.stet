// Whether a yard's washing has room, however far its lines spring up.
import ./geometry { Point }
import ./knitting { Cell, Fate }
import ./rules
import ./yard { Yard, columns, ground, left_wall, right_wall, stitch_size }

// The washing is given this much air on every side.
const air = 4

data Patch { left: Int, top: Int, right: Int, bottom: Int }

fn are_apart(a: Patch, b: Patch) -> Bool {
  a.right <= b.left or b.right <= a.left or a.bottom <= b.top or b.bottom <= a.top
}

// These three enclose the drawings. The child may face either way, and have a balcony.
const grandmother = Patch { left: 960, top: 655, right: 1060, bottom: 790 }

fn child(hand: Point) -> Patch {
  Patch { left: hand.x - 54, top: hand.y - 18, right: hand.x + 54, bottom: hand.y + 102 }
}

// A waiting kite keeps farther off, in motion.stet. This can't grow to match, since it decides
// which drafts become fresh yards.
fn cloud(at: Point) -> Patch {
  Patch { left: at.x - 98, top: at.y - 52, right: at.x + 90, bottom: at.y + 36 }
}

// The top left corner of a stitch, once the lines have come to rest.
spec data Corner { x: Int, y: Int }

spec fn corner_of(yard: Yard, fates: [Fate], cell: Cell) -> Corner {
  Corner {
    x: left_wall + cell.column * stitch_size,
    y: rules.line_y(yard, fates, cell.line, cell.column) + cell.row * stitch_size,
  }
}

spec fn misses(stitch: Corner, patch: Patch) -> Bool {
  not (patch.left - stitch_size < stitch.x < patch.right
    and patch.top - stitch_size < stitch.y < patch.bottom)
}

spec fn hangs_free(yard: Yard, stitch: Corner) -> Bool {
  left_wall <= stitch.x <= right_wall - stitch_size
    and stitch.y + stitch_size < ground
    and misses(stitch, child(yard.hand))
    and misses(stitch, grandmother)
    and misses(stitch, cloud(yard.cloud))
}

// That's whichever stitches have gone, and so wherever the lines come to rest.
spec fn is_always_free(yard: Yard, cell: Cell) -> Bool {
  every fates: List<Fate> { hangs_free(yard, corner_of(yard, fates, cell)) }
}

spec fn overlap(a: Corner, b: Corner) -> Bool {
  (a.x - b.x).abs() < stitch_size and (a.y - b.y).abs() < stitch_size
}

spec fn never_overlap(yard: Yard, a: Cell, b: Cell) -> Bool {
  every fates: List<Fate> {
    not overlap(corner_of(yard, fates, a), corner_of(yard, fates, b))
  }
}

pub spec fn is_always_clear(yard: Yard) -> Bool {
  opaque

  stitches = yard.knitting.stitches
  every i, stitch in stitches {
    is_always_free(yard, stitch.cell)
      and every j in 0..i { never_overlap(yard, stitch.cell, stitches[j].cell) }
  }
}

// Loose threads need room as well as stitches, and so do the lines, whose pins are in row -1.
pub fn has_room(yard: Yard) -> Bool {
  claim if result { is_always_clear(yard) }

  var cells = yard.knitting.stitches.map(it => it.cell) + yard.stripes.filter_map(it => it.thread)
  for line in 0..yard.lines.size {
    for column in 0..columns { cells.push(Cell { line, column, row: -1 }) }
  }

  prove every i, stitch in yard.knitting.stitches { cells[i] == stitch.cell }
  all_fit(yard, cells)
}

fn all_fit(yard: Yard, cells: [Cell]) -> Bool {
  claim if result {
    every i in 0..cells.size { is_always_free(yard, cells[i]) }
  }

  claim if result {
    every i in 0..cells.size {
      every j in 0..i { never_overlap(yard, cells[i], cells[j]) }
    }
  }

  all_up = List.filled(yard.knitting.stitches.size, Fate.hanging)
  laden = yard.sags(all_up)
  prove every fates: List<Fate> {
    every line in 0..laden.size { 0 <= rules.sag(yard, fates, line) <= laden[line] }
  } by {
    rules.less_washing_sags_less(yard, all_up, fates, line)
  }

  var sweeps = List<Patch>()
  for at, cell in cells {
    invariant sweeps.size == at and every i in 0..at { stays_in(yard, cells[i], sweeps[i]) }

    if not (0 <= cell.column < columns) { return false }
    swept = sweep(yard, cell, laden)
    if not is_in_the_open(yard, swept) { return false }
    for j, other in cells[..at] {
      if cell == other { return false }
      if cell.line != other.line and not are_apart(swept, sweeps[j]) { return false }
    }

    sweeps.push(swept)
  }

  true
}

spec fn stays_in(yard: Yard, cell: Cell, patch: Patch) -> Bool {
  every fates: List<Fate> {
    patch.left < corner_of(yard, fates, cell).x < patch.right - stitch_size
      and patch.top < corner_of(yard, fates, cell).y < patch.bottom - stitch_size
  }
}

// All that a cell covers on its way up, from a full line to a bare one.
fn sweep(yard: Yard, cell: Cell, laden: [Int]) -> Patch {
  require 0 <= cell.column < columns and laden.size == yard.lines.size
  proved require every fates: List<Fate> {
    every line in 0..yard.lines.size { 0 <= rules.sag(yard, fates, line) <= laden[line] }
  }

  claim stays_in(yard, cell, result)

  (lowest, highest) = (yard.place(cell, laden), yard.place(cell, List.filled(laden.size, 0)))
  half = stitch_size / 2 + air
  Patch {
    left: lowest.x - half,
    top: highest.y - half,
    right: lowest.x + half,
    bottom: lowest.y + half,
  }
}

fn is_in_the_open(yard: Yard, patch: Patch) -> Bool {
  patch.bottom <= ground
    and are_apart(patch, child(yard.hand))
    and are_apart(patch, grandmother)
    and are_apart(patch, cloud(yard.cloud))
}
