import ./geometry { Point }
import ./patterns
import ./washing { Garment }
import ./yard { Line, Yard }

// A scarf has stripes of 6, 6, 6 and 3 stitches from the top down, and the cardigan's hem is in
// reach too. The cloud is off to the side, beyond the end of the string.
fn start(lengths_short: Int) -> Game {
  scarf = Garment { pattern: patterns.scarf, main: :red, trim: :cream, column: 23 }
  cardigan = Garment { ..scarf, pattern: patterns.cardigan, column: 12 }
  (stripes, knitting) = washing.hang_out([[scarf, cardigan]])
  (hand, cloud) = (Point { x: 531, y: 700 }, Point { x: 531 + (50 + lengths_short) * 8, y: 700 })
  lines: List<Line> = [Line { left_y: 400, right_y: 400, give: 0 }]
  Game(Yard { hand, cloud, string: 50, lines, stripes, knitting })
}

fn route(game: Game) -> List<Int>? {
  :win(end) = solve(game) else return none
  end.thefts
}

test "a game that's won needs no more thefts" { expect route(start(0)) == some([]) }

test "it takes as few stripes as will do" {
  expect route(start(6))?.size == 1
  expect route(start(7))?.size == 2
  expect route(start(18)) == some([2, 1, 0])
  expect route(start(21)) == some([3, 2, 1, 0])
}

test "it never counts on the cardigan's wool" { expect route(start(22)) is none }

test "it goes on from the thefts that have been made" {
  expect route(start(18).after_pulling(3) else panic("refused")) == some([3, 2, 1, 0])
  expect route(start(19).after_pulling(2) else panic("refused")) is none
}

test "a search that has found a win doesn't go on to call the game hopeless" {
  var search = Search(start(0))
  for _ in 0..2 { expect search.step() is some(:win(_)) }
}
