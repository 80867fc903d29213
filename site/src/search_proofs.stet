// Why the search overlooks no win. Every winning route passes through a position that's waiting,
// and the one with the fewest thefts is looked at first.
part of search

spec fn follows(start: Game, later: Game) -> Bool {
  identical(later.yard, start.yard) and later.thefts.starts_with(start.thefts)
}

spec fn all_follow(start: Game, waiting: [Game]) -> Bool {
  every later in waiting { follows(start, later) }
}

// The queue has games with some number of thefts, and then games with one more.
spec fn is_in_layers(waiting: [Game]) -> Bool {
  every j in 0..waiting.size {
    every i in 0..j {
      waiting[i].thefts.size <= waiting[j].thefts.size <= waiting[i].thefts.size + 1
    }
  }
}

spec fn is_waiting(waiting: [Game], thefts: [Int]) -> Bool {
  any it in waiting { is_permutation(it.thefts, thefts) }
}

// No position that has more thefts than `depth` has left the queue yet.
spec fn has_deeper_ones(waiting: [Game], seen: Set<List<Int>>, depth: Int) -> Bool {
  every thefts in seen { thefts.size <= depth or is_waiting(waiting, thefts) }
}

spec fn is_at_depth(waiting: [Game], seen: Set<List<Int>>, depth: Int) -> Bool {
  is_in_layers(waiting)
    and has_deeper_ones(waiting, seen, depth)
    and every it in waiting { depth <= it.thefts.size <= depth + 1 }
}

spec fn adds_only_moves(from: Game, before: [Game], after: [Game]) -> Bool {
  before.size <= after.size and every i, it in after {
    if i < before.size { identical(it, before[i]) } else { follows(from, it) }
  }
}

spec fn has_all_moves(from: Game, waiting: [Game]) -> Bool {
  every stripe: Int {
    if rules.may_pull(from.yard, from.fates, stripe) { is_waiting(waiting, from.thefts + [stripe]) }
  }
}

// The route begins with this game's thefts, in some order.
spec fn passes_through(route: [Int], position: Game) -> Bool {
  made = position.thefts.size
  made <= route.size and is_permutation(position.thefts, route[..made])
}

spec fn misses_no_win(start: Game, waiting: [Game]) -> Bool {
  every route: List<Int> {
    if is_win(start, route) {
      any it in waiting { passes_through(route, it) }
    }
  }
}

// The first game isn't won, so its moves can take its place in the queue.
proof fn no_win_is_lost(start: Game, before: [Game], after: [Game]) {
  require before.size > 0 and follows(start, before[0]) and misses_no_win(start, before)
  require not rules.is_won(before[0].yard, before[0].fates)
  require adds_only_moves(before[0], before[1..], after) and has_all_moves(before[0], after)
  claim misses_no_win(start, after)

  prove every route: List<Int> {
    if is_win(start, route) {
      any it in after { passes_through(route, it) }
    }
  } by {
    if passes_through(route, before[0]) { a_win_goes_on(start, route, before[0], after) }
  }
}

proof fn a_win_goes_on(start: Game, route: [Int], from: Game, waiting: [Game]) {
  require is_win(start, route) and follows(start, from) and passes_through(route, from)
  require not rules.is_won(from.yard, from.fates) and has_all_moves(from, waiting)
  claim any it in waiting { passes_through(route, it) }

  made = from.thefts.size
  rules.order_is_ignored(from.yard, from.thefts, route[..made])

  // The route hasn't won yet either, so it has a next theft, which is one of this game's moves.
  prove made < route.size and rules.may_pull(from.yard, from.fates, route[made])
  prove is_permutation(from.thefts + [route[made]], route[..made + 1])
}
