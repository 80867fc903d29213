// Yards and games that the tests share.
import ./game { Game }
import ./geometry { Point }
import ./levels
import ./patterns
import ./search
import ./washing { Garment }
import ./yard { Line, Yard }

// The scarf has stripes of 6, 6, 6 and 3 stitches from the top down, and the cardigan's hem has 7.
// The cloud is off to the side, beyond the end of the string. With 25 lengths only the scarf's end
// is in reach, and with 26 the band above it is too.
pub fn scarf_yard(lengths_short: Int, string: Size = 50) -> Yard {
  scarf = Garment(patterns.scarf, :red, :cream, column: 23)
  cardigan = Garment(patterns.cardigan, :plum, :rose, column: 12)
  (stripes, knitting) = washing.hang_out([[scarf, cardigan]])
  hand = Point { x: 531, y: 700 }
  cloud = Point { ..hand, x: hand.x + (string + lengths_short) * 8 }
  lines: List<Line> = [Line { left_y: 400, right_y: 400, give: 0 }]
  Yard { hand, cloud, string, lines, stripes, knitting }
}

pub fn any_of_the_nine(pick: u8) -> Yard { levels.all[pick % levels.all.size].yard() }

// The new game, and then the game after each theft. Each pick chooses among the moves that are
// left.
pub fn play_by_picks(yard: Yard, picks: [u8], spares_cardigan: Bool = false) -> List<Game> {
  var game = Game(yard), games: List<Game> = [Game(yard)]
  for pick in picks {
    moves = game.moves().filter(it => not spares_cardigan or pulled(game, it).is_cardigan_whole())
    if moves.is_empty() { break }
    game = pulled(game, moves[pick % moves.size])
    games.push(game)
  }

  games
}

pub fn pulled(game: Game, stripe: Int) -> Game {
  game.after_pulling(stripe) else panic("it was refused")
}

pub fn last_theft_in(game: Game) -> Int { game.thefts[game.thefts.size - 1] }

pub fn shortest_win(yard: Yard) -> Game {
  :win(end) = search.solve(Game(yard)) else panic("there's no way to win")
  end
}
