// A second, plain version of the game, written from README.md's rules. It shares only the yards
// with the real one. It has a sight test of its own, and its search never supposes that order is
// ignored.
import ./fresh { Fresh, Load }
import ./game { Game, Outcome }
import ./geometry { Point }
import ./giving_back
import ./knitting { Cell, Stitch }
import ./maker
import ./samples {
  after_the_win, any_of_the_nine, last_theft_in, lifted_too_high, play_by_picks, played,
}
import ./search
import ./washday
import ./yard { Yard }

data Model { hanging: List<Stitch>, string: Int }

fn Model.new(yard: Yard) -> Model {
  Model { hanging: yard.knitting.stitches, string: yard.string }
}

fn Model.without(self, stripe: Int) -> Model {
  left = @hanging.filter(it => it.stripe != stripe)
  var loose = Set.of(left.map(it => it.cell))
  var to_try = left.filter(it => it.is_pinned).map(it => it.cell)
  while to_try.pop() is some(cell) {
    if not loose.has(cell) { continue }
    loose.swap_remove(cell)
    for step in [-1, 1] {
      to_try.push(Cell { ..cell, row: cell.row + step })
      to_try.push(Cell { ..cell, column: cell.column + step })
    }
  }

  Model {
    string: @string + @hanging.size - left.size,
    hanging: left.filter(it => not loose.has(it.cell)),
  }
}

fn Model.centers(self, yard: Yard, cells: [Cell]) -> List<Point> {
  loads = List.filled_by(yard.lines.size, line => @hanging.count(it => it.cell.line == line))
  cells.map(cell => {
    (line, x) = (yard.lines[cell.line], cell.column * 18 + 9)
    sag = loads[cell.line] * line.give / 10
    rope = line.left_y + (line.right_y - line.left_y) * x / 864 + sag * x * (864 - x) / (432 * 432)
    Point { x: 108 + x, y: rope + cell.row * 18 + 9 }
  })
}

// The stretch of a string of `steps` steps that's within a stitch's width, or within its height.
fn stretch(run: Int, center: Int, steps: Int) -> (Int, Int) {
  if run == 0 {
    return if center.abs() <= 9 { (0, steps) } else { (1, 0) }
  }

  (a, b) = ((center - 9) * steps / run, (center + 9) * steps / run)
  (max(min(a, b), 0), min(max(a, b), steps))
}

fn Model.reaches(self, hand: Point, stitches: [Point], target: Point) -> Bool {
  (dx, dy) = (target.x - hand.x, target.y - hand.y)
  steps = max(dx.abs(), 1) * max(dy.abs(), 1)
  dx.pow(2) + dy.pow(2) <= (@string * 8).pow(2) and stitches.all(stitch => {
    (across, down) = (stretch(dx, stitch.x - hand.x, steps), stretch(dy, stitch.y - hand.y, steps))
    max(across.0, down.0) > min(across.1, down.1)
  })
}

// How the game stands, and the stripes that can be pulled.
fn Model.judge(self, yard: Yard) -> (Outcome, List<Int>) {
  if cardigan_size(yard, @hanging) < cardigan_size(yard, yard.knitting.stitches) {
    return (:spoiled, [])
  }

  stitches = @centers(yard, @hanging.map(it => it.cell))
  if @reaches(yard.hand, stitches, yard.cloud) { return (:won, []) }
  var moves = List<Int>()
  for stripe, details in yard.stripes {
    thread = details.thread else continue
    if not @hanging.any(it => it.stripe == stripe) { continue }
    if @reaches(yard.hand, stitches, @centers(yard, [thread])[0]) { moves.push(stripe) }
  }

  (:playing, moves)
}

fn cardigan_size(yard: Yard, stitches: [Stitch]) -> Int {
  stitches.count(it => yard.stripes[it.stripe].is_cardigan)
}

fn Model.fewest_thefts(self, yard: Yard) -> Int? {
  var positions = Set.of([self]), thefts = 0
  while not positions.is_empty() {
    var next = Set<Model>()
    for position in positions {
      (outcome, moves) = position.judge(yard)
      if outcome == :won { return thefts }
      for stripe in moves { next.add(position.without(stripe)) }
    }

    positions = next
    thefts += 1
  }

  none
}

test "a plain search finds the same pars" {
  set_time_limit(5m)
  plan = washday.plans[each(0..washday.plans.size)]
  yard = plan.yard()
  expect Model(yard).fewest_thefts(yard) == plan.par
}

fn still_up(game: Game) -> List<Stitch> {
  indexes = List.filled_by(game.fates.size, i => i).filter(i => game.fates[i] == :hanging)
  indexes.map(i => game.yard.knitting.stitches[i])
}

test "the game agrees with the plain one after every theft" (yard_pick: u8, picks: [u8; 12]) {
  set_time_limit(2m)
  yard = any_of_the_nine(yard_pick)
  var model = Model(yard)
  for game in play_by_picks(yard, picks) {
    if game.thefts.last() is some(stripe) { model = model.without(stripe) }
    expect still_up(game) == model.hanging and game.reach == model.string
    expect (game.outcome(), game.moves()) == model.judge(yard)
  }
}

// Makes the thefts in order, and stops at the first that isn't allowed, which it returns too.
fn Model.after(yard: Yard, thefts: [Int]) -> (Model, Int?) {
  var model = Model(yard)
  for stripe in thefts {
    if not model.judge(yard).1.has(stripe) { return (model, stripe) }
    model = model.without(stripe)
  }

  (model, none)
}

fn give_back_each(game: Game) {
  for turn, stripe in game.thefts {
    kept = game.thefts.filter(it => it != stripe)
    (model, refused) = Model.after(game.yard, kept)
    outcome = model.judge(game.yard).0
    match giving_back.give_back(game, turn) {
      :given(shorter) => {
        expect refused is none and shorter.thefts == kept
        expect shorter.reach == model.string and shorter.outcome() == outcome
        expect still_up(shorter) == model.hanging
      }
      :out_of_reach(later, _) => expect refused == later and outcome == :playing
      :won_before(later) => expect refused == later and outcome == :won
    }
  }
}

test "giving back agrees with a plain game that never made the theft" (
  yard_pick: u8,
  picks: [u8; 8],
) {
  set_time_limit(3m)
  games = play_by_picks(any_of_the_nine(yard_pick), picks)
  give_back_each(games[games.size - 1])
}

test "the plain game agrees where a lifted line hides the cloud" {
  give_back_each(played(6, lifted_too_high + [after_the_win]))
}

// The player always drops as much as is safe, which soon leads to a dead end.
test "a wasteful player gets the plain search's hints, and is told just when it's hopeless" {
  set_time_limit(5m)
  yard = washday.plans[each(0..washday.plans.size)].yard()
  var game = Game(yard), model = Model(yard)
  loop {
    safe =
      game.moves().filter_map(it => game.after_pulling(it)).filter(it => it.is_cardigan_whole())
    game = safe.max_by(it => it.stitches_fallen()) else break
    model = model.without(last_theft_in(game))
    remaining: Int? = if search.solve(game) is :win(end) {
      end.thefts.size - game.thefts.size
    } else {
      none
    }

    expect remaining == model.fewest_thefts(yard)
  }
}

fn Model.after_safe_thefts(self, yard: Yard) -> List<Model> {
  @judge(yard).1.map(stripe => @without(stripe)).filter(it => it.judge(yard).0 != :spoiled)
}

test "the first thirty of each load have a true par, two ways to begin, and no greedy win" {
  set_time_limit(10m)
  load = Load.all[each(0..3)]
  for number in 1..=30 {
    plan = maker.make(Fresh { load, number })
    yard = plan.yard()
    expect Model(yard).fewest_thefts(yard) == plan.par
    expect Model(yard).after_safe_thefts(yard).size >= 2
    var greedy: List<Model> = [Model(yard)]
    for _ in 0..plan.par {
      greedy = greedy.flat_map(position => {
        choices = position.after_safe_thefts(yard)
        choices.filter(it => choices.all(other => other.string <= it.string))
      })
    }

    expect greedy.all(it => it.judge(yard).0 != :won)
  }
}
