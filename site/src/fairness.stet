// Whether a yard makes a puzzle that's worth solving.
import ./game { Game }
import ./pars
import ./yard { Yard }

// A yard whose par takes more positions than this to find would keep its hints waiting too.
const most_positions = 2000

// The cheapest questions come first.
pub fn is_fair(yard: Yard, par: Int) -> Bool {
  start = Game(yard)
  safe_thefts(start).size >= 2
    and not greed_wins(start, par)
    and pars.confirms(yard, par, most_positions)
}

// The position after each theft that spares the cardigan.
pub fn safe_thefts(game: Game) -> List<Game> {
  game.moves().filter_map(it => game.after_pulling(it)).filter(it => it.is_cardigan_whole())
}

// Whether always taking the biggest safe gain wins within par, for some way of breaking the ties.
fn greed_wins(game: Game, par: Int) -> Bool {
  if game.outcome() == :won { return true }
  if game.thefts.size >= par { return false }
  choices = safe_thefts(game)
  for next in choices {
    if choices.all(it => it.reach <= next.reach) and greed_wins(next, par) { return true }
  }

  false
}
