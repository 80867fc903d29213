const origin = Point { x: 0, y: 0 }

type Small = Int where -6 <= it <= 6

test "a point at the very end of the string is within reach" {
  expect is_within(origin, Point { x: 24, y: -32 }, 5)
  expect not is_within(origin, Point { x: 24, y: -33 }, 5)
}

test "a distance is rounded up to whole lengths" {
  expect lengths_between(origin, origin) == 0
  expect lengths_between(origin, Point { x: 24, y: -32 }) == 5
  expect lengths_between(origin, Point { x: 24, y: -33 }) == 6
}

test "a string that grazes a corner touches it, and one that stops short doesn't" {
  expect touches_square(origin, Point { x: 10, y: 10 }, Point { x: 7, y: 3 }, 2)
  expect not touches_square(origin, Point { x: 10, y: 10 }, Point { x: 8, y: 3 }, 2)
  expect not touches_square(origin, Point { x: 10, y: 10 }, Point { x: 13, y: 13 }, 2)
}

// The steps are fine enough to land on every place where the string crosses a whole x or y.
test "touching agrees with a walk along the string" (x: Small, y: Small, cx: Small, cy: Small) {
  steps = max(Int(x).abs(), 1) * max(Int(y).abs(), 1)
  var is_hit = false
  for step in 0..=steps {
    off_center = max((x * step - cx * steps).abs(), (y * step - cy * steps).abs())
    if off_center <= 2 * steps { is_hit = true }
  }

  (end, center) = (Point { x, y }, Point { x: cx, y: cy })
  expect touches_square(origin, end, center, 2) == is_hit
  expect touches_square(end, origin, center, 2) == is_hit
}
