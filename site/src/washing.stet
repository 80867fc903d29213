// Turns a list of garments into stitches and stripes.
import ./knitting { Cell, Knitting, Stitch }
import ./patterns { Pattern }
import ./wool { Wool }
import ./yard { Stripe }

// `column` is under the garment's middle. One whose `row` is 0 is pinned to its line, and any other
// has no pins, so it has to touch a garment above it.
pub data Garment {
  pattern: Pattern,
  main: Wool,
  trim: Wool,
  column: Int,
  row: Int = 0,
  is_mirrored: Bool = false,
}

pub fn Garment.new(
  pattern: Pattern,
  main: Wool,
  trim: Wool,
  column: Int,
  row: Int = 0,
  is_mirrored: Bool = false,
) -> Garment {
  Garment { pattern, main, trim, column, row, is_mirrored }
}

// `lines` has the garments of each line.
pub fn hang_out(lines: [List<Garment>]) -> (List<Stripe>, Knitting) {
  var stripes = List<Stripe>(), stitches = List<Stitch>()
  for line, garments in lines {
    for garment in garments {
      stitches.append(garment.stitches(line, stripes.size))
      stripes.append(garment.stripes(line))
    }
  }

  knitting =
    Knitting.of(stitches) else panic("a stripe is in pieces, or a garment hangs in mid-air")
  (stripes, knitting)
}

fn Garment.is_cardigan(self) -> Bool { @pattern == patterns.cardigan }

pub fn Garment.name(self) -> Text {
  if @is_cardigan() { return "Grandmother’s cardigan" }
  "{@main.title} {@pattern.name}"
}

// A stripe's color is given only where the garment's name would mislead.
fn Garment.part_name(self, part: Str, wool: Wool) -> Text {
  if wool == @main or @is_cardigan() { return part }
  color = wool.title.lower_ascii()
  if part.strip_prefix("other ") is some(rest) { "other {color} {rest}" } else { "{color} {part}" }
}

// The cell for a place in the chart, whose first row holds only the pins.
fn Garment.cell(self, line: Int, x: Int, y: Int) -> Cell {
  offset = x - @pattern.chart[0].size / 2
  Cell { line, column: @column + if @is_mirrored { -offset } else { offset }, row: @row + y - 1 }
}

fn Garment.stitches(self, line: Int, first_stripe: Int) -> List<Stitch> {
  var found = List<Stitch>()
  for y, marks in @pattern.chart {
    for x, mark in marks.bytes {
      if mark is not 'a'..='z' { continue }
      is_pinned = @row == 0 and y == 1 and @pattern.chart[0][x] == '^'
      found.push(Stitch { cell: @cell(line, x, y), stripe: first_stripe + (mark - 'a'), is_pinned })
    }
  }

  found
}

fn Garment.stripes(self, line: Int) -> List<Stripe> {
  List.filled_by(@pattern.parts.size, i => {
    wool = if @pattern.trimmed.has(u8('a' + i)) { @trim } else { @main }
    Stripe {
      garment: @name(),
      part: @part_name(@pattern.parts[i], wool),
      wool,
      is_cardigan: @is_cardigan(),
      thread: @pattern.find(u8('A' + i)).map(((x, y)) => @cell(line, x, y)),
    }
  })
}
