import ./patterns
import ./washing { Garment }

// The second line slopes, and has a hat of 16 stitches.
fn sample() -> Yard {
  hat = Garment { pattern: patterns.hat, main: :red, trim: :cream, column: 24 }
  (stripes, knitting) = washing.hang_out([[], [hat]])
  Yard {
    hand: Point { x: 0, y: 0 },
    cloud: Point { x: 0, y: 0 },
    string: 0,
    lines: [
      Line { left_y: 50, right_y: 50, give: 9 },
      Line { left_y: 200, right_y: 296, give: 50 },
    ],
    stripes,
    knitting,
  }
}

test "a line sags only under what still hangs from it" {
  var fates = List.filled(16, Fate.hanging)
  expect sample().sags(fates) == [0, 80]
  (fates[14], fates[15]) = (:unraveled, :fallen)
  expect sample().sags(fates) == [0, 70]
}

test "a cell follows its line's slope, and dips most in the middle" {
  expect sample().place(Cell { line: 1, column: 24, row: 2 }, [0, 0]) == Point { x: 549, y: 294 }
  expect sample().place(Cell { line: 1, column: 24, row: 2 }, [0, 80]) == Point { x: 549, y: 373 }
  expect sample().place(Cell { line: 1, column: 0, row: 0 }, [0, 80]) == Point { x: 117, y: 213 }
}
