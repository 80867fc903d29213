// The game that's being played, and the player's moves in it.
import ./aim
import ./game { Game }
import ./giving_back
import ./hint
import ./refusals
import ./saves
import ./stage
import ./theft { Theft }
import ./washday
import ./yard_plan { YardPlan }

// Until the chosen yard is ready, `plan` and `game` are another's, and aren't shown or played.
pub var is_ready = saves.yard_at_load() is :washday(_)
pub var plan = washday.plans[if saves.yard_at_load() is :washday(index) { index } else { 0 }]
pub var game = if @is_ready { saves.game_at_load(@plan) } else { Game(@plan.yard()) }

// How many thefts Undo would bring back, if it would take back a Restart.
pub live offer: Int? = if @game.thefts.is_empty() { after_undo()?.thefts.size } else { none }

// However the player comes to a won game, it's in the scores.
tested claim if @game.outcome() == :won {
  saves.scores.best.get(@plan.id) is some(best) and best <= @game.thefts.size
}

// A press while the kite is busy does nothing.
pub fn pull(stripe: Int) {
  if stage.is_busy or not @is_ready { return }
  theft = Theft.of(@game, stripe, stage.kite) else return
  move_to(theft.after)
  stage.perform(theft)
}

pub fn undo() {
  if after_undo() is some(earlier) { move_to(earlier) }
}

fn after_undo() -> Game? {
  if @is_ready { saves.after_undo(@plan.id, @game) } else { none }
}

pub fn give_back(stripe: Int) {
  if not @is_ready { return }
  turn = @game.thefts.find(stripe) else return
  stripes = @game.yard.stripes
  if stage.is_busy { return refusals.say_kite_is_busy(stripes[stripe]) }

  match giving_back.give_back(@game, turn) {
    :given(shorter) => move_to(shorter)
    :out_of_reach(later, obstacle) =>
      refusals.say_out_of_reach(stripes[stripe], stripes[later], obstacle)
    :won_before(later) => refusals.say_won_before(stripes[stripe], stripes[later])
  }
}

pub fn ask_for_hint() {
  if @is_ready { hint.ask(@game) }
}

pub fn start_over() {
  if @game.thefts.is_empty() or not @is_ready { return }
  saves.record_offer(@plan.id, @game)
  move_to(Game(@game.yard))
}

pub fn leave_yard() {
  @is_ready = false
  clear_stage()
}

pub fn arrive_at(next: YardPlan) {
  (@plan, @is_ready) = (next, true)
  show(saves.game_on_arrival(next))
  saves.record_arrival(next.id, @game)
}

fn move_to(next: Game) {
  show(next)
  saves.record_move(@plan.id, next)
}

fn show(next: Game) {
  clear_stage()
  @game = next
}

fn clear_stage() {
  stage.interrupt()
  aim.consider(none)
  hint.forget()
  refusals.withdraw()
}
