import ./patterns
import ./samples { pulled }
import ./washing { Garment }
import ./yard { Line }

// Unless the line sags, its threads are at (513, 427), (603, 445) and (477, 463).
const hat = Garment { pattern: patterns.hat, main: :red, trim: :cream, column: 24 }
const crown = 1
const band = 2
const brim = 3

const far_away = Point { x: 0, y: -5000 }

// The hand is 240 units, or 30 lengths, straight below the brim's thread.
fn start(garments: List<Garment>, string: Size, cloud: Point = far_away, give: Size = 0) -> Game {
  (stripes, knitting) = washing.hang_out([garments])
  line = Line { left_y: 400, right_y: 400, give }
  Game(Yard { hand: Point { x: 477, y: 703 }, cloud, string, lines: [line], stripes, knitting })
}

test "a thread can be pulled at the very end of the string, and no farther" {
  expect start([hat], 30).moves() == [brim]
  expect start([hat], 29).after_pulling(brim) is none
}

test "each stitch that's unraveled adds a length, and those that fall add none" {
  expect pulled(start([hat], 40), brim).reach == 47
  greedy = pulled(start([Garment { ..hat, pattern: patterns.scarf, column: 23 }], 40), 0)
  expect greedy.reach == 46 and greedy.stitches_fallen() == 15
  expect greedy.thefts == [0] and greedy.moves().is_empty()
}

test "there's nothing to pull on a stripe that has gone, has no thread or doesn't exist" {
  game = pulled(start([hat], 40), brim)
  expect game.after_pulling(each(brim, 0, -1, 4)) is none
}

test "knitting blocks the threads behind it until it has gone" {
  game = start([hat], 40)
  expect game.access(Point { x: 603, y: 445 }) == :blocked and not game.can_pull(band)
  expect pulled(game, brim).moves() == [band]
  expect pulled(pulled(game, brim), band).moves() == [crown]
}

test "a lightened line carries its threads upward" {
  game = start([hat], 40, give: 50)
  expect game.thread(band) == Point { x: 603, y: 523 }
  expect pulled(game, brim).thread(band) == Point { x: 603, y: 489 }
}

test "the cloud is reached once the string is long enough, and that ends the game" {
  expect pulled(start([hat], 42, cloud: Point { x: 477, y: 303 }), brim).outcome() == :playing
  won = pulled(start([hat], 43, cloud: Point { x: 477, y: 303 }), brim)
  expect won.outcome() == :won and won.moves().is_empty()
}

test "a cloud behind the washing isn't reached by any length of string" {
  expect start([hat], 900, cloud: Point { x: 620, y: 200 }).outcome() == :playing
}

const cardigan = Garment { pattern: patterns.cardigan, main: :plum, trim: :rose, column: 24 }

test "unraveling the cardigan spoils the game, even if its wool would reach the cloud" {
  game = pulled(start([cardigan], 43, cloud: Point { x: 77, y: 703 }), 9)
  expect game.reach == 50 and game.outcome() == :spoiled and game.moves().is_empty()
}

test "dropping the cardigan spoils the game too" {
  game = start([Garment { ..hat, column: 40 }, Garment { ..cardigan, column: 47, row: 4 }], 60)
  expect pulled(game, brim).stitches_fallen() == 72
  expect pulled(game, brim).outcome() == :spoiled
}

test "Undo hangs up what fell, and does nothing at the start" {
  game = start([Garment { ..hat, pattern: patterns.scarf, column: 23 }], 40, give: 5)
  expect pulled(game, 0).undone() == game and game.undone() == game
}
