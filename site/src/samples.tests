// Yards and games that the tests share.
import ./game { Game }
import ./geometry { Point }
import ./patterns
import ./progress { Bookmark }
import ./search
import ./washday
import ./washing { Garment }
import ./yard { Line, Yard }

// The scarf has stripes of 6, 6, 6 and 3 stitches from the top down, and the cardigan's hem has 7.
// The cloud is off to the side, beyond the end of the string. With 25 lengths only the scarf's end
// is in reach, and with 26 the band above it is too.
pub fn scarf_yard(lengths_short: Int, string: Size = 50) -> Yard {
  scarf = Garment(patterns.scarf, :red, :cream, column: 23)
  cardigan = Garment(patterns.cardigan, :plum, :rose, column: 12)
  (stripes, knitting) = washing.hang_out([[scarf, cardigan]])
  hand = Point { x: 531, y: 700 }
  cloud = Point { ..hand, x: hand.x + (string + lengths_short) * 8 }
  lines: List<Line> = [Line { left_y: 400, right_y: 400, give: 0 }]
  Yard { hand, cloud, string, lines, stripes, knitting }
}

pub fn any_of_the_nine(pick: u8) -> Yard { washday.plans[pick % washday.plans.size].yard() }

// The new game, and then the game after each theft. Each pick chooses among the moves that are
// left.
pub fn play_by_picks(yard: Yard, picks: [u8], spares_cardigan: Bool = false) -> List<Game> {
  var game = Game(yard), games: List<Game> = [Game(yard)]
  for pick in picks {
    moves = game.moves().filter(it => not spares_cardigan or pulled(game, it).is_cardigan_whole())
    if moves.is_empty() { break }
    game = pulled(game, moves[pick % moves.size])
    games.push(game)
  }

  games
}

pub fn pulled(game: Game, stripe: Int) -> Game {
  game.after_pulling(stripe) else panic("it was refused")
}

pub fn last_theft_in(game: Game) -> Int { game.thefts[game.thefts.size - 1] }

pub fn shortest_win(yard: Yard) -> Game {
  :win(end) = search.solve(Game(yard)) else panic("there's no way to win")
  end
}

pub fn stripe_named(yard: Yard, name: Str) -> Int {
  yard.stripes.find_where(it => it.name() == name) else panic("there's no such stripe")
}

pub fn names_of_thefts(game: Game) -> List<Text> {
  game.thefts.map(stripe => game.yard.stripes[stripe].name())
}

// These three take a yard's number, as the page shows it, and stripes' names.
pub fn stripe_in(number: Int, name: Str) -> Int {
  stripe_named(washday.plans[number - 1].yard(), name)
}

pub fn played(number: Int, names: [Text]) -> Game {
  var game = Game(washday.plans[number - 1].yard())
  for name in names { game = pulled(game, stripe_named(game.yard, name)) }

  game
}

pub fn attempt(number: Int, names: [Text]) -> Bookmark {
  Bookmark { level: washday.plans[number - 1].id, thefts: played(number, names).thefts }
}

// In yard 2, these leave only the cardigan in reach.
pub const out_of_wool: List<Text> = [
  "Green scarf, cream upper band",
  "Green scarf, top",
  "Mustard pullover, red yoke",
  "Orange shawl, edge",
]

// In yard 6, the eighth of these thefts lifts a line into the way to the cloud. Without it the game
// is won, before `after_the_win` could be stolen.
pub const lifted_too_high: List<Text> = [
  "Green vest, cream panel",
  "Green vest, other cream panel",
  "Orange sweater, brown sleeve",
  "Orange sweater, chest",
  "Mustard mitten, hand",
  "Brown pullover, waist",
  "Green vest, strap",
  "Red shawl, edge",
  "Brown pullover, sleeve",
]

pub const after_the_win = "Brown jersey, mustard hem"
