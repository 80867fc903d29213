// What the player is told about each loose thread.
import ./game { Game }
import ./geometry { Point, offset }
import ./knitting { Cell, Fate }
import ./obstacles { Obstacle, obstacle_to }
import ./rules
import ./wool { Wool }
import ./yard { Yard }

// What a theft would do. `gain` and `falling` count stitches.
pub data Haul { gain: Int, falling: Int, harms_cardigan: Bool }

pub type Prospect = ready(Haul) | barred(Obstacle)

pub data Thread {
  key stripe: Int,
  cell: Cell,
  at: Point,
  name: Text,
  wool: Wool,
  is_cardigan: Bool,
  prospect: Prospect,
}

pub fn Thread.is_safe(self) -> Bool { @prospect is :ready(haul) and not haul.harms_cardigan }

// Where it's drawn, which isn't `at` while its line bounces.
pub fn Thread.tip(self, yard: Yard, sags: [Int]) -> Point { yard.place(@cell, sags) }

// All the loose threads, in reach or not. There are none once the game is over.
pub fn survey(game: Game) -> List<Thread> {
  // The player is offered every move that the rules allow, and no other.
  claim every stripe in 0..game.yard.stripes.size {
    if rules.may_pull(game.yard, game.fates, stripe) {
      any thread in result { thread.stripe == stripe }
    }
  }

  claim every thread in result { thread.prospect.is_true_of(game, thread.stripe) }
  claim every thread in result { thread.looks_like_its_stripe(game) }
  claim every thread in result {
    if thread.prospect is :barred(obstacle) { obstacle_to(game, thread.at) == obstacle }
  }

  claim terminates

  var threads = List<Thread>()
  if game.outcome() != :playing { return threads }
  for stripe, details in game.yard.stripes {
    invariant every earlier in 0..stripe {
      if rules.may_pull(game.yard, game.fates, earlier) {
        any thread in threads { thread.stripe == earlier }
      }
    }

    cell = details.thread else continue
    at = game.thread(stripe) else continue
    prospect = prospect_of(game, stripe, at)
    threads.push(Thread {
      stripe,
      cell,
      at,
      name: details.name(),
      wool: details.wool,
      is_cardigan: details.is_cardigan,
      prospect,
    })
  }

  threads
}

// The threads that can be pulled, with those that would harm the cardigan last.
pub fn in_reach(threads: [Thread]) -> List<Thread> {
  claim is_permutation(result, threads.filter(it => it.prospect is :ready(_)))
  claim every i in 1..result.size { result[i - 1].is_safe() or not result[i].is_safe() }

  threads.filter(it => it.prospect is :ready(_)).sorted_by(it => not it.is_safe())
}

// The rest. A hidden thread lacks no lengths, so it comes first, unless it's the cardigan's.
pub fn barred(threads: [Thread]) -> List<Thread> {
  claim is_permutation(result, threads.filter(it => it.prospect is :barred(_)))
  claim every i in 1..result.size { result[i].is_cardigan or not result[i - 1].is_cardigan }

  threads
    .filter(it => it.prospect is :barred(_))
    .sorted_by(it => (it.is_cardigan, it.lengths_lacking()))
}

fn Thread.lengths_lacking(self) -> Int {
  if @prospect is :barred(:too_far(lengths)) { lengths } else { 0 }
}

// The player can't be shown one thread and pull another.
pub spec fn Thread.looks_like_its_stripe(self, game: Game) -> Bool {
  details = game.yard.stripes.get(@stripe) else return false
  @name == "{details.garment}, {details.part}"
    and @wool == details.wool
    and @is_cardigan == details.is_cardigan
    and details.thread == @cell
    and offset(game.yard.hand, @at) == rules.way_to(game.yard, game.fates, @cell)
}

pub spec fn Prospect.is_true_of(self, game: Game, stripe: Int) -> Bool {
  :ready(haul) = self else return not rules.may_pull(game.yard, game.fates, stripe)
  thefts = game.thefts + [stripe]
  rules.may_pull(game.yard, game.fates, stripe)
    and haul.gain == rules.reach_after(game.yard, thefts) - game.reach
    and haul.falling
      == count_fallen(rules.fates_after(game.yard, thefts)) - count_fallen(game.fates)
    and haul.harms_cardigan == rules.is_spoiled(game.yard, rules.fates_after(game.yard, thefts))
}

spec fn count_fallen(fates: [Fate]) -> Int { fates.count(fate => fate == :fallen) }

// The forecast comes from really making the move, so the two can't disagree.
fn prospect_of(game: Game, stripe: Int, thread: Point) -> Prospect {
  proved require game.thread(stripe) == thread
  claim result.is_true_of(game, stripe)

  if obstacle_to(game, thread) is some(obstacle) { return :barred(obstacle) }
  next = game.after_pulling(stripe) else panic("a thread in reach was refused")
  :ready(haul_between(game, next))
}

pub fn haul_between(before: Game, after: Game) -> Haul {
  Haul {
    gain: after.reach - before.reach,
    falling: after.stitches_fallen() - before.stitches_fallen(),
    harms_cardigan: not after.is_cardigan_whole(),
  }
}

pub type Mark = plain | chosen | falling | blocking

// The part that each stitch would play if the kite went for this thread.
pub fn marks(game: Game, considered: Thread?) -> List<Mark> {
  thread = considered else return List.filled(game.fates.size, Mark.plain)
  fates_after = game.yard.knitting.unravel(game.fates, thread.stripe)
  List.filled_by(game.fates.size, i => {
    if thread.prospect is :barred(:behind(_, _)) and game.is_in_the_way(i, thread.at) {
      return Mark.blocking
    }

    match (game.fates[i], fates_after[i]) {
      (:hanging, :unraveled) => Mark.chosen
      (:hanging, :fallen) if thread.prospect is :ready(_) => Mark.falling
      else => Mark.plain
    }
  })
}
