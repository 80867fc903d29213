// A breadth-first search for the fewest thefts that win. It goes a step at a time, so that the page
// can keep drawing while it looks.
import ./game { Game }
import ./rules

part search_proofs

// `win` has the finished game, whose thefts begin with those that had been made already.
pub type Finding = win(Game) | hopeless

// No win has fewer thefts than one that's reported, and a hopeless game has no win at all.
pub spec fn Finding.is_right_for(self, start: Game) -> Bool {
  match self {
    :win(end) => identical(end.yard, start.yard) and is_shortest_win(start, end.thefts)
    :hopeless => every route: List<Int> { not is_win(start, route) }
  }
}

pub spec fn is_shortest_win(start: Game, route: [Int]) -> Bool {
  is_win(start, route) and every other: List<Int> {
    if is_win(start, other) { other.size >= route.size }
  }
}

// A route lists all the thefts of a game, with those that have been made already.
pub spec fn is_win(start: Game, route: [Int]) -> Bool {
  opaque

  route.starts_with(start.thefts)
    and rules.is_legal(start.yard, route)
    and rules.is_won(start.yard, rules.fates_after(start.yard, route))
}

// The same thefts leave the same yard in whatever order they're made, so `seen` keeps them sorted.
pub type Search { pub readonly start: ProofOnly<Game>, waiting: Deque<Game>, seen: Set<List<Int>> }
  claim all_follow(@start, @waiting.items()) and is_in_layers(@waiting.items())
  claim every next in @waiting.items() {
    has_deeper_ones(@waiting.items(), @seen, next.thefts.size)
  }
  claim misses_no_win(@start, @waiting.items())

pub fn Search.new(take start: Game) -> Search {
  claim identical(result.start, start)

  var waiting = Deque<Game>()
  waiting.push_back(start)
  Search { start: proof_only(old start), waiting, seen: Set() }
}

// Looks at one more position, and returns none if there's more to do.
pub fn Search.step(edit self) -> Finding? {
  claim if result is some(:win(end)) { end.outcome() == :won }
  claim if result is some(finding) { finding.is_right_for(@start) }
  claim identical(@start, old @start)
  claim terminates

  // A win stays in the queue, so that another step would give the same answer.
  if @waiting.first() is some(next) and next.outcome() == :won { return :win(next) }
  game = @waiting.pop_front() else return :hopeless
  add_moves(game, edit @waiting, edit @seen)
  proof no_win_is_lost(@start, (old @waiting).items(), @waiting.items())
  none
}

// Whether the search has gone on to positions with more thefts than this.
pub fn Search.is_beyond(self, thefts: Int) -> Bool {
  @waiting.first() is some(next) and next.thefts.size > thefts
}

// Queues each position that's one theft on from this one, unless it's there already.
fn add_moves(game: Game, edit waiting: Deque<Game>, edit seen: Set<List<Int>>) {
  proved require is_at_depth(waiting.items(), seen, game.thefts.size)
  claim is_at_depth(waiting.items(), seen, game.thefts.size)
  claim adds_only_moves(game, (old waiting).items(), waiting.items())
  claim has_all_moves(game, waiting.items())

  moves = game.moves()
  for at, stripe in moves {
    invariant is_at_depth(waiting.items(), seen, game.thefts.size)
    invariant every done in moves[..at] { is_waiting(waiting.items(), game.thefts + [done]) }

    thefts = (copy game.thefts + [stripe]).sorted()
    if seen.has(thefts) { continue }
    seen.add(thefts)
    waiting.push_back(game.after_pulling(stripe) else panic("a listed move was refused"))
  }
}

pub fn solve(take start: Game) -> Finding {
  claim result.is_right_for(start)

  var search = Search(start)
  loop {
    if search.step() is some(finding) { return finding }
  }
}
