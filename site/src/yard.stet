// A yard full of washing, and where everything in it hangs as the lines are lightened.
import ./geometry { Point }
import ./knitting { Cell, Fate, Knitting, Stitch }
import ./rules
import ./wool { Wool }

pub const stitch_size = 18

// Every line runs between the same two walls, and has room for this many stitches.
pub const columns = 48
pub const left_wall = 108
pub const right_wall: Int = left_wall + columns * stitch_size
pub const ground = 730

// `give` is how far ten stitches pull down the middle of the line.
pub data Line { left_y: Int, right_y: Int, give: Size }

// `garment` is its garment's name, and `thread` is where its loose end dangles, if it has one.
pub data Stripe { garment: Text, part: Text, wool: Wool, is_cardigan: Bool, thread: Cell? }

// The string is held at `hand`, and `string` is how many lengths it has at first.
pub data Yard {
  hand: Point,
  cloud: Point,
  string: Size,
  lines: List<Line>,
  stripes: List<Stripe>,
  knitting: Knitting,
}

pub fn Stripe.name(self) -> Text { "{@garment}, {@part}" }

pub fn Yard.is_in_cardigan(self, stitch: Stitch) -> Bool {
  @stripes.get(stitch.stripe) is some(stripe) and stripe.is_cardigan
}

pub fn Line.sag(self, load: Size) -> Int { load * @give / 10 }

// The line's y above the middle of a column. It hangs in a parabola.
pub fn Line.height_at(self, column: Int, sag: Int) -> Int {
  (along, span) = (2 * column + 1, 2 * columns)
  @left_y + (@right_y - @left_y) * along / span + sag * (4 * along * (span - along)) / (span * span)
}

pub proof fn a_lighter_line_is_never_lower(line: Line, column: Int, less: Size, more: Size) {
  require 0 <= column < columns and less <= more
  claim line.height_at(column, line.sag(less)) <= line.height_at(column, line.sag(more))
}

// How far each line sags under the stitches that still hang from it.
pub fn Yard.sags(self, fates: [Fate]) -> List<Int> {
  claim result.size == @lines.size
  claim every line in 0..@lines.size { result[line] == rules.sag(self, fates, line) }

  var loads = List.filled(@lines.size, 0)
  for i, stitch in @knitting.stitches {
    invariant every line in 0..loads.size { loads[line] == rules.load_among(self, fates, line, i) }

    if fates[i] == :hanging { loads[stitch.cell.line] += 1 }
  }

  List.filled_by(@lines.size, i => @lines[i].sag(loads[i]))
}

// The center of a cell.
pub fn Yard.place(self, cell: Cell, sags: [Int]) -> Point {
  top = @lines[cell.line].height_at(cell.column, sags[cell.line])
  Point {
    x: left_wall + cell.column * stitch_size + stitch_size / 2,
    y: top + cell.row * stitch_size + stitch_size / 2,
  }
}
