// Giving back one stolen stripe, and keeping the other thefts.
import ./game { Game }
import ./rules
import ./threads { Obstacle }
import ./wool { Wool }

// A theft as the player sees it listed.
pub data Loot { key stripe: Int, name: Text, wool: Wool, gain: Int }

pub fn loot(game: Game) -> List<Loot> {
  game.thefts.map(stripe => Loot {
    stripe,
    name: game.yard.stripes[stripe].name(),
    wool: game.yard.stripes[stripe].wool,
    gain: game.yard.knitting.stitches.count(it => it.stripe == stripe),
  })
}

// A refusal names the first later theft that couldn't have been made without the stripe.
pub type Answer =
  | given(Game)
  | out_of_reach(later: Int, obstacle: Obstacle)
  | won_before(later: Int)

pub spec fn other_thefts(game: Game, turn: Int) -> [Int] {
  require 0 <= turn < game.thefts.size

  game.thefts[..turn] + game.thefts[turn + 1..]
}

// The other thefts are made again by the rules, so none can keep a reach that it no longer has.
pub fn give_back(game: Game, turn: Int) -> Answer {
  require 0 <= turn < game.thefts.size
  claim (result is :given(_)) == rules.is_legal(game.yard, other_thefts(game, turn))
  claim if result is :given(shorter) {
    identical(shorter.yard, game.yard) and shorter.thefts == other_thefts(game, turn)
  }

  var kept = copy game.thefts
  _ = kept.remove(turn)
  shorter = Game.replay(game.yard, kept)
  later = kept.get(shorter.thefts.size) else return :given(shorter)
  if shorter.outcome() == :won { return :won_before(later) }
  thread = shorter.thread(later) else panic("fewer thefts dropped more")
  obstacle = threads.obstacle_to(shorter, thread) else panic("a thread in reach was refused")
  :out_of_reach(later, obstacle)
}
