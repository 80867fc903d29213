// Makes knitting from rows of digits, each of which names a stripe. The top row is pinned.
fn knit(rows: [Str]) -> Knitting? {
  var stitches = List<Stitch>()
  for row, text in rows {
    for column, mark in text.bytes {
      stripe = mark.to_digit(10) else continue
      stitches.push(Stitch { cell: Cell { line: 0, column, row }, stripe, is_pinned: row == 0 })
    }
  }

  Knitting.of(stitches)
}

fn sample(rows: [Str]) -> Knitting { knit(rows) else panic("it was refused") }

// Gives the first letter of each stitch's fate, in reading order.
fn fates_after(knitting: Knitting, stripes: [Int]) -> Text {
  var fates = List.filled(knitting.stitches.size, Fate.hanging)
  for stripe in stripes { fates = knitting.unravel(fates, stripe) }

  fates.map(fate => "{fate.name.first_bytes(1)}").join("")
}

test "what hangs from a stripe falls, and what's above it stays" {
  expect fates_after(sample(["00", "11", "22"]), [1]) == "hhuuff"
}

test "a piece with two ways to a pin falls when the second has gone" {
  swing = sample(["0.1", "222"])
  expect fates_after(swing, [0]) == "uhhhh"
  expect fates_after(swing, [0, 1]) == "uufff"
}

test "a chain may run sideways and climb again" {
  expect fates_after(sample(["0..", "0.2", "0.1", "111", "3.."]), [3]) == "hhhhhhhhu"
}

test "stitches that meet only at a corner aren't joined" {
  expect fates_after(sample(["0.", "12"]), [1]) == "huf"
}

test "stitches on different lines aren't joined" {
  expect not are_joined(Cell { line: 0, column: 0, row: 0 }, Cell { line: 1, column: 0, row: 1 })
}

test "wool that has fallen can't be unraveled" {
  expect fates_after(sample(["0", "1"]), [0, 1]) == "uf"
}

// Stripe 2 would be worth two lengths if it were pulled before stripe 0, and one if after.
test "a stripe in two pieces is refused" {
  expect knit(["0.1", "2.2"]) is none
  expect knit(["01", "10"]) is none
}

test "a stripe may wind back on itself" { expect knit(["0.0.0", "0.0.0", "00000"]) is not none }

test "knitting that nothing holds up is refused" { expect knit(["0", ".", "1"]) is none }
