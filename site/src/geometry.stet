// Distances and lines of sight. They use whole numbers, so that no rule depends on rounding.

// One length of string, in the picture's units.
pub const length = 8

// As on the screen, y grows downward.
pub data Point { x: Int, y: Int }

pub fn is_within(from: Point, to: Point, lengths: Int) -> Bool {
  claim result == (lengths >= 0 and gap_squared(from, to) <= lengths * lengths * length * length)

  (dx, dy, radius) = (to.x - from.x, to.y - from.y, lengths * length)
  radius >= 0 and dx * dx + dy * dy <= radius * radius
}

pub spec fn gap_squared(a: Point, b: Point) -> Int {
  (b.x - a.x) * (b.x - a.x) + (b.y - a.y) * (b.y - a.y)
}

// The shortest string that joins two points.
pub fn lengths_between(from: Point, to: Point) -> Int {
  claim is_within(from, to, result)
  claim every shorter in 0..result { not is_within(from, to, shorter) }

  var lengths = 0
  while not is_within(from, to, lengths) { lengths += 1 }

  lengths
}

// Whether a taut string touches a square. An edge counts, so that a string can't slip along the
// seam between two stitches.
pub fn touches_square(from: Point, to: Point, center: Point, half_side: Int) -> Bool {
  if center.x + half_side < min(from.x, to.x) or center.x - half_side > max(from.x, to.x) {
    return false
  }

  if center.y + half_side < min(from.y, to.y) or center.y - half_side > max(from.y, to.y) {
    return false
  }

  // The square is beside the string, so they touch unless all four corners are on one side of it.
  (dx, dy) = (to.x - from.x, to.y - from.y)
  sideways = dx * (center.y - from.y) - dy * (center.x - from.x)
  sideways.abs() <= half_side * (dx.abs() + dy.abs())
}
