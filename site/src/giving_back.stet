// Giving back one stolen stripe, and keeping the other thefts.
import ./game { Game }
import ./knitting
import ./obstacles { Obstacle }
import ./rules

// A refusal names the first later theft that couldn't have been made without the stripe.
pub type Verdict =
  | given(Game)
  | out_of_reach(later: Int, obstacle: Obstacle)
  | won_before(later: Int)

pub spec fn other_thefts(game: Game, turn: Int) -> [Int] {
  require 0 <= turn < game.thefts.size

  game.thefts[..turn] + game.thefts[turn + 1..]
}

// The other thefts are allowed up to `later`, which isn't. `is_won` says how the game stands then.
pub spec fn stops_at(game: Game, turn: Int, at: Int, later: Int, is_won: Bool) -> Bool {
  require 0 <= turn < game.thefts.size and 0 <= at < game.thefts.size - 1

  kept = other_thefts(game, turn)
  fates = rules.fates_after(game.yard, kept[..at])
  kept[at] == later
    and rules.is_legal(game.yard, kept[..at])
    and not rules.may_pull(game.yard, fates, later)
    and rules.is_won(game.yard, fates) == is_won
}

// The other thefts are made again by the rules, so none can keep a reach that it no longer has.
pub fn give_back(game: Game, turn: Int) -> Verdict {
  require 0 <= turn < game.thefts.size
  claim (result is :given(_)) == rules.is_legal(game.yard, other_thefts(game, turn))
  claim if result is :given(shorter) {
    identical(shorter.yard, game.yard) and shorter.thefts == other_thefts(game, turn)
  }

  // It never costs another theft, and the stripe isn't among those that stay.
  claim if result is :given(shorter) {
    every stripe in game.thefts { shorter.thefts.has(stripe) == (stripe != game.thefts[turn]) }
  }

  // The player is never told of a reason that isn't so.
  claim if result is :won_before(later) {
    any at in 0..game.thefts.size - 1 { stops_at(game, turn, at, later, true) }
  }

  claim if result is :out_of_reach(later, _) {
    any at in 0..game.thefts.size - 1 { stops_at(game, turn, at, later, false) }
  }

  proof rules.no_stripe_is_stolen_twice(game.yard, game.thefts)
  var kept = copy game.thefts
  _ = kept.remove(turn)
  shorter = Game.replay(game.yard, kept)
  later = kept.get(shorter.thefts.size) else return :given(shorter)
  if shorter.outcome() == :won { return :won_before(later) }

  // With one theft fewer, the later stripe and the cardigan are still up, so only its way can be
  // barred.
  thread = shorter.thread(later) else panic("fewer thefts dropped more")
  obstacle = obstacles.obstacle_to(shorter, thread) else panic("a thread in reach was refused")
  :out_of_reach(later, obstacle)
}

// If the same game could have been played without the theft, giving it back leads to that very one.
pub proof fn as_if_never_stolen(game: Game, turn: Int, verdict: Verdict, thrifty: Game) {
  require 0 <= turn < game.thefts.size and identical(give_back(game, turn), verdict)
  require identical(thrifty.yard, game.yard) and thrifty.thefts == other_thefts(game, turn)
  claim verdict is :given(shorter) and identical(shorter, thrifty)
}

// Giving back takes down nothing that was hanging, so it can't harm the cardigan.
pub proof fn nothing_comes_down(game: Game, turn: Int, shorter: Game) {
  require 0 <= turn < game.thefts.size
  require give_back(game, turn) is :given(given) and identical(given, shorter)
  claim every i, fate in game.fates { fate != :hanging or shorter.fates[i] == :hanging }

  knitting.fewer_thefts_leave_more(game.yard.knitting, game.thefts, shorter.thefts)
}
