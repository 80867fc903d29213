// One attempt at a yard. Only this file can change a Game, so the page can't break its rules.
import ./geometry { Point, is_within, offset }
import ./knitting { Cell, Fate, Stitch, divides_no_stripe }
import ./rules
import ./yard { Yard }

pub type Access = in_reach | too_far | blocked
pub type Outcome = playing | won | spoiled

// `fates` has an entry for each stitch, `reach` is the string's length, and `thefts` lists the
// stripes that have been pulled, in order.
pub type Game {
  pub readonly yard: Frozen<Yard>,
  pub readonly fates: List<Fate>,
  pub readonly sags: List<Int>,
  pub readonly reach: Int,
  pub readonly thefts: List<Int>,
}
  claim @fates.size == @yard.knitting.stitches.size
  // Every length that the string has gained was once a stitch, and fallen wool adds nothing.
  claim @reach == @yard.string + @fates.count(fate => fate == :unraveled)
  // The thefts were all allowed, and they alone decide the position.
  claim rules.is_legal(@yard, @thefts)
  claim @fates == rules.fates_after(@yard, @thefts)
  // A stripe never goes in part. Its stitches all hang, are all unraveled or have all fallen.
  claim divides_no_stripe(@yard.knitting.stitches, @fates)
  claim @sags.size == @yard.lines.size
  claim every line in 0..@sags.size { @sags[line] == rules.sag(@yard, @fates, line) }

pub fn Game.new(take yard: Yard) -> Game {
  claim result.reach == yard.string and result.thefts.is_empty()
  claim identical(result.yard, Frozen.of(yard))

  fates = List.filled(yard.knitting.stitches.size, Fate.hanging)
  Game { sags: yard.sags(fates), reach: yard.string, thefts: [], fates, yard: Frozen.of(yard) }
}

// Makes these thefts in a new game, and stops at the first that the rules refuse.
pub fn Game.replay(take yard: Yard, thefts: [Int]) -> Game {
  claim identical(result.yard, Frozen.of(yard)) and thefts.starts_with(result.thefts)
  claim if rules.is_legal(yard, thefts) { result.thefts == thefts }
  claim if thefts.get(result.thefts.size) is some(next) {
    not rules.may_pull(yard, result.fates, next)
  }

  var game = Game(yard)
  for turn, stripe in thefts {
    invariant identical(game.yard, Frozen.of(old yard)) and game.thefts == thefts[..turn]

    game = game.after_pulling(stripe) else break
  }

  game
}

// The game as it was before the last theft, if there was one.
pub fn Game.undone(self) -> Game {
  claim identical(result.yard, @yard) and result.thefts == @thefts[..max(@thefts.size - 1, 0)]

  Game.replay(@yard, @thefts[..max(@thefts.size - 1, 0)])
}

pub fn Game.stitches_hanging(self, stripe: Int) -> Int {
  @yard.knitting.count_hanging(@fates, stripe)
}

// Where the stripe's loose thread is now. It's none if the stripe has gone, or never had one.
pub fn Game.thread(self, stripe: Int) -> Point? {
  cell = try @yard.stripes.get(stripe)?.thread
  if @stitches_hanging(stripe) == 0 { return none }
  @center_of(cell)
}

fn Game.center_of(self, cell: Cell) -> Point {
  claim offset(@yard.hand, result) == rules.way_to(@yard, @fates, cell)

  @yard.place(cell, @sags)
}

// The string runs straight from the hand, and can't pass through knitting.
pub fn Game.is_blocked(self, target: Point) -> Bool {
  claim result == rules.is_behind_knitting(@yard, @fates, offset(@yard.hand, target))

  for i in 0..@fates.size {
    if @is_in_the_way(i, target) { return true }
  }

  false
}

pub fn Game.is_in_the_way(self, stitch: Int, target: Point) -> Bool {
  @fates[stitch] == :hanging
    and geometry.touches_square(@yard.hand, target, @place(stitch), yard.stitch_size / 2)
}

pub fn Game.place(self, stitch: Int) -> Point { @center_of(@yard.knitting.stitches[stitch].cell) }

pub fn Game.access(self, target: Point) -> Access {
  claim (result == :too_far) == not is_within(@yard.hand, target, @reach)
  claim (result == :in_reach) == rules.can_fly_to(@yard, @fates, offset(@yard.hand, target))

  if not is_within(@yard.hand, target, @reach) { return :too_far }
  if @is_blocked(target) { :blocked } else { :in_reach }
}

pub fn Game.is_cardigan_whole(self) -> Bool {
  claim result == every i, stitch in @yard.knitting.stitches {
    if @yard.is_in_cardigan(stitch) { @fates[i] == :hanging }
  }

  for i, stitch in @yard.knitting.stitches {
    if @fates[i] != :hanging and @yard.is_in_cardigan(stitch) { return false }
  }

  true
}

pub fn Game.outcome(self) -> Outcome {
  claim (result == :spoiled) == rules.is_spoiled(@yard, @fates)
  claim (result == :won) == rules.is_won(@yard, @fates)

  // Nobody wins with a string that's too short, or at the cost of a single stitch of the cardigan.
  // These two don't go through rules.stet, so they would catch a slip there.
  claim if result == :won { is_within(@yard.hand, @yard.cloud, @reach) }
  claim every i, stitch in @yard.knitting.stitches {
    if result == :won and @yard.is_in_cardigan(stitch) { @fates[i] == :hanging }
  }

  if not @is_cardigan_whole() { return :spoiled }
  if @access(@yard.cloud) == :in_reach { :won } else { :playing }
}

pub fn Game.can_pull(self, stripe: Int) -> Bool {
  claim result == rules.may_pull(@yard, @fates, stripe)

  thread = @thread(stripe) else return false
  @access(thread) == :in_reach and @outcome() == :playing
}

// The game after the kite has flown to the stripe's thread and pulled it, or none if it can't.
pub fn Game.after_pulling(self, stripe: Int) -> Game? {
  claim terminates
  claim (result is none) == not @can_pull(stripe)

  // A thread that's in reach and in the clear is never refused, and any other always is.
  claim (result is not none) == rules.may_pull(@yard, @fates, stripe)

  // The kite never visits a thread beyond the reach that it had before the move.
  claim if result is not none {
    @thread(stripe) is some(thread) and is_within(@yard.hand, thread, @reach)
  }

  // The stripe is unraveled, and another stitch falls just if no chain joins it to a clothespin.
  claim if result is some(next) { @yard.knitting.is_unraveling(@fates, stripe, next.fates) }

  // The string gains exactly as many lengths as the stitches removed.
  claim if result is some(next) { next.reach == @reach + @stitches_hanging(stripe) }

  // No move is ever spent for nothing, or goes uncounted.
  claim if result is some(next) { next.reach > @reach and next.thefts == @thefts + [stripe] }
  claim if result is some(next) { identical(next.yard, @yard) }

  if not @can_pull(stripe) { return none }
  fates = @yard.knitting.unravel(@fates, stripe)
  proof knitting.thefts_add_up(@yard.knitting, @thefts, @fates, stripe, fates)
  Game {
    yard: @yard,
    sags: @yard.sags(fates),
    reach: @reach + @stitches_hanging(stripe),
    thefts: copy @thefts + [stripe],
    fates,
  }
}

// A theft never lowers any part of any line. A smaller y is higher up.
pub proof fn no_line_is_lowered(before: Game, stripe: Int, after: Game, line: Int) {
  require before.after_pulling(stripe) is some(next) and identical(next, after)
  require 0 <= line < before.yard.lines.size
  claim after.sags[line] <= before.sags[line]
  claim every column in 0..yard.columns {
    rules.line_y(after.yard, after.fates, line, column)
      <= rules.line_y(before.yard, before.fates, line, column)
  }

  rules.less_washing_sags_less(before.yard, before.fates, after.fates, line)
}

// A theft leaves the other lines where they were, with all that hung from them.
pub proof fn other_lines_stay(before: Game, pulled: Stitch, after: Game, line: Int) {
  require before.yard.knitting.stitches.has(pulled)
  require before.after_pulling(pulled.stripe) is some(next) and identical(next, after)
  require 0 <= line < before.yard.lines.size and line != pulled.cell.line
  claim after.sags[line] == before.sags[line]
  claim every i, stitch in before.yard.knitting.stitches {
    if stitch.cell.line == line { after.fates[i] == before.fates[i] }
  }

  knitting.a_theft_stays_on_its_line(
    before.yard.knitting, before.thefts, before.fates, pulled, after.fates,
  )
  rules.less_washing_sags_less(before.yard, before.fates, after.fates, line)
  rules.less_washing_sags_less(before.yard, after.fates, before.fates, line)
}

// Undo gives back the very position that the player had.
pub proof fn undo_takes_back_a_theft(before: Game, stripe: Int, after: Game, undone: Game) {
  require before.after_pulling(stripe) is some(next) and identical(next, after)
  require identical(after.undone(), undone)
  claim identical(undone, before)
}

// The same thefts leave the same yard and string, in whatever order they're made.
pub proof fn order_does_not_matter(a: Game, b: Game) {
  require identical(a.yard, b.yard) and is_permutation(a.thefts, b.thefts)
  claim a.fates == b.fates and a.sags == b.sags and a.reach == b.reach

  rules.order_is_ignored(a.yard, a.thefts, b.thefts)
}

// The stripes that can be pulled now.
pub fn Game.moves(self) -> List<Int> {
  claim every stripe: Int { result.has(stripe) == rules.may_pull(@yard, @fates, stripe) }

  var moves = List<Int>()
  for stripe in 0..@yard.stripes.size {
    if @can_pull(stripe) { moves.push(stripe) }
  }

  moves
}

pub fn Game.stitches_fallen(self) -> Int { @fates.count(fate => fate == :fallen) }
