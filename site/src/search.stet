// A breadth-first search for the fewest thefts that win. It goes a step at a time, so that the page
// can keep drawing while it looks.
import ./game { Game }

// `win` has the finished game, whose thefts begin with those that had been made already.
pub type Answer = win(Game) | hopeless

// The same thefts leave the same yard in whatever order they're made, so `seen` keeps them sorted.
pub type Search { waiting: Deque<Game>, seen: Set<List<Int>> }

pub fn Search.new(take start: Game) -> Search {
  var waiting = Deque<Game>()
  waiting.push_back(start)
  Search { waiting, seen: Set() }
}

// Looks at one more position, and returns none if there's more to do.
pub fn Search.step(edit self) -> Answer? {
  claim if result is some(:win(end)) { end.outcome() == :won }

  game = @waiting.pop_front() else return :hopeless
  if game.outcome() == :won { return :win(game) }
  for stripe in game.moves() {
    thefts = (copy game.thefts + [stripe]).sorted()
    if @seen.has(thefts) { continue }
    @seen.add(thefts)
    @waiting.push_back(game.after_pulling(stripe) else panic("a listed move was refused"))
  }

  none
}

pub fn solve(take start: Game) -> Answer {
  var search = Search(start)
  loop {
    if search.step() is some(answer) { return answer }
  }
}
