// Whether a yard makes a puzzle that's worth solving.
import ./game { Game }
import ./pars
import ./rules
import ./search { is_win }
import ./yard { Yard }

// A yard whose par takes more positions than this to find would keep its hints waiting too.
const most_positions = 2000

// After these thefts, the stripe can be pulled, and that spares the cardigan.
spec fn is_safe(yard: Yard, thefts: [Int], stripe: Int) -> Bool {
  rules.may_pull(yard, rules.fates_after(yard, thefts), stripe)
    and not rules.is_spoiled(yard, rules.fates_after(yard, thefts + [stripe]))
}

pub spec fn has_two_ways_to_begin(yard: Yard) -> Bool {
  any one: Int {
    any other: Int {
      one != other and is_safe(yard, [], one) and is_safe(yard, [], other)
    }
  }
}

// No safe theft ever gains more than the one that the route makes.
spec fn is_greedy(yard: Yard, route: [Int]) -> Bool {
  every turn in 0..route.size {
    every other: Int {
      if is_safe(yard, route[..turn], other) {
        rules.reach_after(yard, route[..turn] + [other])
          <= rules.reach_after(yard, route[..turn + 1])
      }
    }
  }
}

pub spec fn defeats_greed(yard: Yard, par: Int) -> Bool {
  every route: List<Int> {
    if pars.is_won_by(yard, route) and is_greedy(yard, route) { route.size > par }
  }
}

// The cheapest questions come first.
pub fn is_fair(yard: Yard, par: Int) -> Bool {
  claim if result { pars.is_fewest(yard, par) }
  claim if result { has_two_ways_to_begin(yard) }
  claim if result { defeats_greed(yard, par) }

  start = Game(yard)
  firsts = safe_thefts(start)
  if firsts.size < 2 { return false }
  prove is_safe(yard, [], last_theft(firsts[0])) and is_safe(yard, [], last_theft(firsts[1]))
  not greed_wins(start, par) and pars.confirms_par(yard, par, most_positions)
}

// The position after each theft that spares the cardigan.
pub fn safe_thefts(game: Game) -> List<Game> {
  claim every next in result { follows_safely(game, next) }
  claim every i in 1..result.size { last_theft(result[i - 1]) < last_theft(result[i]) }
  claim every stripe: Int {
    if is_safe(game.yard, game.thefts, stripe) {
      any next in result { last_theft(next) == stripe }
    }
  }

  var found = List<Game>()
  for stripe in 0..game.yard.stripes.size {
    invariant every it in found { follows_safely(game, it) and last_theft(it) < stripe }
    invariant every earlier in 0..stripe {
      if is_safe(game.yard, game.thefts, earlier) {
        any it in found { last_theft(it) == earlier }
      }
    }

    if game.after_pulling(stripe) is some(next) and next.is_cardigan_whole() { found.push(next) }
  }

  found
}

spec fn last_theft(game: Game) -> Int { game.thefts.last() else -1 }

spec fn follows_safely(game: Game, next: Game) -> Bool {
  identical(next.yard, game.yard)
    and next.thefts == game.thefts + [last_theft(next)]
    and is_safe(game.yard, game.thefts, last_theft(next))
}

// Whether always taking the biggest safe gain wins within par, for some way of breaking the ties.
fn greed_wins(game: Game, par: Int) -> Bool {
  decreases max(par - game.thefts.size, 0)
  claim result or greed_loses(game, par)

  if game.outcome() == :won { return true }
  if game.thefts.size >= par { return false }
  choices = safe_thefts(game)
  for at, next in choices {
    invariant every tried in choices[..at] {
      not is_biggest(tried, choices) or greed_loses(tried, par)
    }

    if choices.all(it => it.reach <= next.reach) and greed_wins(next, par) { return true }
  }

  prove every route: List<Int> {
    if is_win(game, route) and is_greedy(game.yard, route) { route.size > par }
  } by {
    greed_goes_on(game, choices, route)
  }

  false
}

spec fn greed_loses(game: Game, par: Int) -> Bool {
  every route: List<Int> {
    if is_win(game, route) and is_greedy(game.yard, route) { route.size > par }
  }
}

spec fn is_biggest(next: Game, choices: [Game]) -> Bool {
  every it in choices { it.reach <= next.reach }
}

// A greedy win that isn't over yet passes through one of the biggest safe thefts.
proof fn greed_goes_on(game: Game, choices: List<Game>, route: [Int]) {
  require identical(safe_thefts(game), choices) and not rules.is_won(game.yard, game.fates)
  require is_win(game, route) and is_greedy(game.yard, route)
  claim any next in choices { is_biggest(next, choices) and is_win(next, route) }

  made = game.thefts.size
  prove route[..made + 1] == game.thefts + [route[made]]
  prove not rules.is_spoiled(game.yard, rules.fates_after(game.yard, route[..made + 1]))
  prove every it in choices { it.reach == rules.reach_after(game.yard, it.thefts) }
  prove every it in choices { it.reach <= rules.reach_after(game.yard, route[..made + 1]) }
}
