// Whether a yard's washing has room, however far its lines spring up.
import ./geometry { Point }
import ./knitting { Cell, Fate }
import ./yard { Yard, columns, ground, stitch_size }

// The washing is given this much air on every side.
const air = 4

data Patch { left: Int, top: Int, right: Int, bottom: Int }

fn are_apart(a: Patch, b: Patch) -> Bool {
  a.right <= b.left or b.right <= a.left or a.bottom <= b.top or b.bottom <= a.top
}

// These three enclose the drawings. The child may face either way, and have a balcony.
const grandmother = Patch { left: 960, top: 655, right: 1060, bottom: 790 }

fn child(hand: Point) -> Patch {
  Patch { left: hand.x - 54, top: hand.y - 18, right: hand.x + 54, bottom: hand.y + 102 }
}

fn cloud(at: Point) -> Patch {
  Patch { left: at.x - 98, top: at.y - 52, right: at.x + 90, bottom: at.y + 36 }
}

// Loose threads need room as well as stitches, and so do the lines, whose pins are in row -1.
pub fn has_room(yard: Yard) -> Bool {
  var cells = yard.knitting.stitches.map(it => it.cell) + yard.stripes.filter_map(it => it.thread)
  for line in 0..yard.lines.size {
    for column in 0..columns { cells.push(Cell { line, column, row: -1 }) }
  }

  laden = yard.sags(List.filled(yard.knitting.stitches.size, Fate.hanging))
  sweeps = cells.map(cell => sweep(yard, cell, laden))
  for i, cell in cells {
    if not (0 <= cell.column < columns and is_in_the_open(yard, sweeps[i])) { return false }
    for j in 0..i {
      if cell == cells[j] { return false }
      if cell.line != cells[j].line and not are_apart(sweeps[i], sweeps[j]) { return false }
    }
  }

  true
}

// All that a cell covers on its way up, from a full line to a bare one.
fn sweep(yard: Yard, cell: Cell, laden: [Int]) -> Patch {
  (lowest, highest) = (yard.place(cell, laden), yard.place(cell, List.filled(laden.size, 0)))
  half = stitch_size / 2 + air
  Patch {
    left: lowest.x - half,
    top: highest.y - half,
    right: lowest.x + half,
    bottom: lowest.y + half,
  }
}

fn is_in_the_open(yard: Yard, patch: Patch) -> Bool {
  patch.bottom <= ground
    and are_apart(patch, child(yard.hand))
    and are_apart(patch, grandmother)
    and are_apart(patch, cloud(yard.cloud))
}
