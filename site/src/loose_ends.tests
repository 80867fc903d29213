import ./washday

// Reads the outline back as four-sided shapes, and asks whether any of them covers the point.
fn is_shaded(outline: Str, at: Point) -> Bool {
  outline.replace("M", "").split('Z').list().any(shape => {
    numbers = shape.split(' ').list().filter_map(word => word.to_int())
    numbers.size == 8 and [0, 2, 4, 6].all(i => {
      (x, y, next_x, next_y) =
        (numbers[i], numbers[i + 1], numbers[(i + 2) % 8], numbers[(i + 3) % 8])
      (next_x - x) * (at.y - y) <= (next_y - y) * (at.x - x)
    })
  })
}

test "a thread is drawn in shadow just when the rules say that it's blocked" {
  set_time_limit(2m)
  start = Game(washday.plans[each(0..washday.plans.size)].yard())
  game = Game.replay(start.yard, start.moves()[1..each(1, 2, 3)])
  outline = shadow_outline(game)
  for thread in threads.survey(game) {
    expect is_shaded(outline, thread.at) == game.is_blocked(thread.at)
  }
}
