// Distances and lines of sight. They use whole numbers, so that no rule depends on rounding.
part geometry_proofs

// One length of string, in the picture's units.
pub const length = 8

// As on the screen, y grows downward.
pub data Point { x: Int, y: Int }

pub fn is_within(from: Point, to: Point, lengths: Int) -> Bool {
  claim result == (lengths >= 0 and gap_squared(from, to) <= lengths * lengths * length * length)

  (dx, dy, radius) = (to.x - from.x, to.y - from.y, lengths * length)
  radius >= 0 and dx * dx + dy * dy <= radius * radius
}

pub spec fn gap_squared(a: Point, b: Point) -> Int {
  (b.x - a.x) * (b.x - a.x) + (b.y - a.y) * (b.y - a.y)
}

// The shortest string that joins two points.
pub fn lengths_between(from: Point, to: Point) -> Int {
  claim is_within(from, to, result)
  claim every shorter in 0..result { not is_within(from, to, shorter) }

  var lengths = 0
  while not is_within(from, to, lengths) { lengths += 1 }

  lengths
}

// The way from one point to another. It's for claims, so its numbers have no limit.
pub spec data Offset { x: Int, y: Int }

pub spec fn offset(from: Point, to: Point) -> Offset {
  Offset { x: to.x - from.x, y: to.y - from.y }
}

// A fraction of the way along a string.
pub spec data Share { along: Int, whole: Int }

// Whether any point of a taut string is in a square, with both measured from the string's start. An
// edge counts, so that a string can't slip along the seam between two stitches.
pub spec fn meets_square(string: Offset, center: Offset, half_side: Int) -> Bool {
  opaque

  any share: Share { is_in_square(string, share, center, half_side) }
}

pub spec fn is_in_square(string: Offset, share: Share, center: Offset, half_side: Int) -> Bool {
  0 <= share.along <= share.whole
    and share.whole > 0
    and (string.x * share.along - center.x * share.whole).abs() <= half_side * share.whole
    and (string.y * share.along - center.y * share.whole).abs() <= half_side * share.whole
}

pub fn touches_square(from: Point, to: Point, center: Point, half_side: Size) -> Bool {
  claim result == meets_square(offset(from, to), offset(from, center), half_side)

  proof three_tests_decide(offset(from, to), offset(from, center), half_side)
  if center.x + half_side < min(from.x, to.x) or center.x - half_side > max(from.x, to.x) {
    return false
  }

  if center.y + half_side < min(from.y, to.y) or center.y - half_side > max(from.y, to.y) {
    return false
  }

  // The square is beside the string, so they touch unless all four corners are on one side of it.
  (dx, dy) = (to.x - from.x, to.y - from.y)
  sideways = dx * (center.y - from.y) - dy * (center.x - from.x)
  sideways.abs() <= half_side * (dx.abs() + dy.abs())
}
