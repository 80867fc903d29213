// Why three quick tests tell whether any point of a string is in a square.
part of geometry

spec fn passes_three_tests(string: Offset, center: Offset, half: Int) -> Bool {
  min(0, string.x) - half <= center.x <= max(0, string.x) + half
    and min(0, string.y) - half <= center.y <= max(0, string.y) + half
    and (string.x * center.y - string.y * center.x).abs()
      <= half * (string.x.abs() + string.y.abs())
}

// The picture is mirrored so that the string runs right and down, which leaves one case of four.
proof fn three_tests_decide(string: Offset, center: Offset, half: Int) {
  require half >= 0
  claim meets_square(string, center, half) == passes_three_tests(string, center, half)

  (end, middle) = (mirrored(string, string), mirrored(center, string))
  if passes_three_tests(end, middle, half) {
    the_entry_is_in_the_square(end, middle, half)
    mirroring_keeps_points(string, entry(end, middle, half), center, half)
  } else {
    prove every share: Share { not is_in_square(string, share, center, half) } by {
      if is_in_square(end, share, middle, half) {
        a_point_passes_the_tests(end, share, middle, half)
      }
    }
  }
}

spec fn mirrored(it: Offset, string: Offset) -> Offset {
  Offset { x: if string.x < 0 { -it.x } else { it.x }, y: if string.y < 0 { -it.y } else { it.y } }
}

proof fn mirroring_keeps_points(string: Offset, share: Share, center: Offset, half: Int) {
  claim is_in_square(string, share, center, half)
    == is_in_square(mirrored(string, string), share, mirrored(center, string), half)
}

// The first point of the string that's neither left of the square nor above it.
spec fn entry(string: Offset, center: Offset, half: Int) -> Share {
  (left, top) = (center.x - half, center.y - half)
  if left <= 0 and top <= 0 {
    Share { along: 0, whole: 1 }
  } else if top <= 0 or (left > 0 and left * string.y >= top * string.x) {
    Share { along: left, whole: string.x }
  } else {
    Share { along: top, whole: string.y }
  }
}

proof fn the_entry_is_in_the_square(string: Offset, center: Offset, half: Int) {
  require half >= 0 and string.x >= 0 and string.y >= 0 and passes_three_tests(string, center, half)
  claim is_in_square(string, entry(string, center, half), center, half)
}

proof fn a_point_passes_the_tests(string: Offset, share: Share, center: Offset, half: Int) {
  require half >= 0
    and string.x >= 0
    and string.y >= 0
    and is_in_square(string, share, center, half)
  claim passes_three_tests(string, center, half)

  across = center.x * share.whole - string.x * share.along
  down = center.y * share.whole - string.y * share.along
  sideways = string.x * center.y - string.y * center.x

  // The point is on the string, so the center's sideways distance can be measured from there.
  prove sideways * share.whole == string.x * down - string.y * across

  // Each of those two parts is at most half a side.
  prove (string.x * down).abs() <= string.x * half * share.whole
  prove (string.y * across).abs() <= string.y * half * share.whole
  prove sideways.abs() * share.whole <= half * (string.x + string.y) * share.whole
}
