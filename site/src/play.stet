// The game that's being played, and the player's moves in it.
import ./aim
import ./game { Game }
import ./giving_back
import ./hint
import ./refusals
import ./saves
import ./stage
import ./theft { Theft }
import ./washday
import ./yard_plan { YardPlan }

// The yard that's on show, and the player's game in it.
pub data Round { plan: YardPlan, game: Game }

// There's none while a fresh yard is being made, so nothing can be played or shown by mistake.
pub var round: Round? = round_at_load()

// How many thefts Undo would bring back, if it would take back a Restart.
pub live offer: Int? = if thefts().is_empty() { after_undo()?.thefts.size } else { none }

// However the player comes to a won game, it's in the scores.
tested claim if @round is some(it) and it.game.outcome() == :won {
  saves.scores.best.get(it.plan.id) is some(best) and best <= it.game.thefts.size
}

fn round_at_load() -> Round? {
  :washday(index) = saves.yard_at_load() else return none
  plan = washday.plans[index]
  Round { plan, game: saves.game_at_load(plan) }
}

pub fn thefts() -> List<Int> { @round?.game.thefts else [] }

// A press while the kite is busy does nothing.
pub fn pull(stripe: Int) {
  (some(game), some(kite)) = (@round?.game, stage.kite) else return
  if stage.is_busy { return }
  theft = Theft.of(game, stripe, kite) else return
  move_to(theft.after)
  stage.perform(theft)
}

pub fn undo() {
  if after_undo() is some(earlier) { move_to(earlier) }
}

fn after_undo() -> Game? {
  Round { plan, game } = try @round
  saves.after_undo(plan.id, game)
}

pub fn give_back(stripe: Int) {
  game = @round?.game else return
  turn = game.thefts.find(stripe) else return
  stripes = game.yard.stripes
  if stage.is_busy { return refusals.say_kite_is_busy(stripes[stripe]) }

  match giving_back.give_back(game, turn) {
    :given(shorter) => move_to(shorter)
    :out_of_reach(later, obstacle) =>
      refusals.say_out_of_reach(stripes[stripe], stripes[later], obstacle)
    :won_before(later) => refusals.say_won_before(stripes[stripe], stripes[later])
  }
}

pub fn ask_for_hint() {
  if @round is some(it) { hint.ask(it.game) }
}

pub fn start_over() {
  Round { plan, game } = @round else return
  if game.thefts.is_empty() { return }
  saves.record_offer(plan.id, game)
  move_to(Game(game.yard))
}

pub fn leave_yard() { show(none) }

pub fn arrive_at(plan: YardPlan) {
  game = saves.game_on_arrival(plan)
  show(Round { plan, game })
  saves.record_arrival(plan.id, game)
}

fn move_to(game: Game) {
  plan = @round?.plan else panic("a move was made with no yard")
  show(Round { plan, game })
  saves.record_move(plan.id, game)
}

// Nothing that was about the last position is left on the page.
fn show(next: Round?) {
  stage.interrupt()
  aim.consider(none)
  hint.forget()
  refusals.withdraw()
  @round = next
}
