// The game that's being played, and the player's scores.
import storage
import ./aim
import ./background
import ./calendar
import ./fresh { Fresh }
import ./game { Game }
import ./giving_back
import ./hint
import ./links
import ./yard_choice { YardChoice }
import ./progress { Bookmark, Scores }
import ./refusals
import ./stage
import ./theft { Theft }
import ./washday
import ./yard_plan { YardPlan }

live saved_scores = storage.slot("scores", Scores {})

// A tab comes back to its own attempt at a yard, or else takes up the one that was played last.
// Only its own bookmark has the attempts that it restarted.
live latest_bookmark = storage.slot("bookmark", Bookmark {})
live own_bookmark = storage.slot("own-bookmark", Bookmark {}, area: :session)
live bookmark = @own_bookmark.found else @latest_bookmark.value

// This is the id of the fresh yard that the tab showed last.
live last_fresh = storage.slot<Text>("last-fresh", "", area: :session)

// Until the chosen yard is ready, `plan` and `game` are another's, and aren't shown or played.
pub var chosen = linked_yard() else @bookmark.chosen_yard()
pub var is_ready = @chosen is :washday(_)
pub var plan = washday.plans[if @chosen is :washday(index) { index } else { 0 }]
pub var game = if @is_ready { @bookmark.resume(@plan) } else { Game(@plan.yard()) }

pub live scores = @saved_scores.value

// How many thefts Undo would bring back, if it would take back a Restart.
pub live offer: Int? = if @game.thefts.is_empty() { after_undo()?.thefts.size } else { none }

// However the player comes to a won game, it's in the scores.
tested claim if @game.outcome() == :won {
  @scores.best.get(@plan.id) is some(best) and best <= @game.thefts.size
}

// This keeps the tab's place even if another tab moves first.
task keep_place {
  if links.asked_for() is not none and linked_yard() is none { refusals.say_no_such_yard() }
  links.point_to(@chosen)
  if @chosen is :fresh(wanted) { hang_out(wanted) } else { save_place_and_score() }
}

fn linked_yard() -> YardChoice? { :fresh(try Fresh.from_id(try links.asked_for())) }

// A press while the kite is busy does nothing.
pub fn pull(stripe: Int) {
  if stage.is_busy or not @is_ready { return }
  theft = Theft.of(@game, stripe, stage.kite) else return
  go_to(theft.after)
  stage.perform(theft)
}

pub fn undo() {
  if after_undo() is some(earlier) { go_to(earlier) }
}

fn after_undo() -> Game? {
  if @is_ready { @own_bookmark.value.after_undo(@plan.id, @game) } else { none }
}

pub fn give_back(stripe: Int) {
  if not @is_ready { return }
  turn = @game.thefts.find(stripe) else return
  stripes = @game.yard.stripes
  if stage.is_busy { return refusals.say_kite_is_busy(stripes[stripe]) }

  match giving_back.give_back(@game, turn) {
    :given(shorter) => go_to(shorter)
    :out_of_reach(later, obstacle) =>
      refusals.say_out_of_reach(stripes[stripe], stripes[later], obstacle)
    :won_before(later) => refusals.say_won_before(stripes[stripe], stripes[later])
  }
}

pub fn ask_for_hint() {
  if @is_ready { hint.ask(@game) }
}

pub fn start_over() {
  (id, attempt) = (@plan.id, @game.thefts)
  if attempt.is_empty() or not @is_ready { return }
  @own_bookmark.change(it => it.restart(id, attempt))
  go_to(Game(@game.yard))
}

pub fn choose(choice: YardChoice) {
  if choice == @chosen { return }
  @chosen = choice
  links.point_to(choice)
  match choice {
    :washday(index) => {
      hang_out.stop()
      open(washday.plans[index])
    }
    :fresh(wanted) => hang_out(wanted)
  }
}

pub fn choose_fresh_washing() {
  if @chosen is :fresh(_) { return }
  choose(:fresh(Fresh.from_id(@last_fresh.value)
    else Fresh { load: :light, number: calendar.today() }))
}

action hang_out(wanted: Fresh) {
  restart if running

  @is_ready = false
  clear_stage()
  made = await background.make(wanted)
  @last_fresh.set(made.id)
  open(made)
}

fn open(next: YardPlan) {
  (@plan, @is_ready) = (next, true)
  (id, own) = (next.id, @own_bookmark.value)

  // After a reload, or a wait that was called off, the tab hasn't been anywhere else.
  if own.level == id { return show(own.resume(next)) }
  saved = if own.thefts_in(id).is_empty() { @latest_bookmark.value } else { own }
  show(saved.resume(next))
  @latest_bookmark.change(it => it.turn_to(id))
}

// Only a move replaces the attempt that other tabs would take up.
fn go_to(next: Game) {
  show(next)
  id = @plan.id
  @latest_bookmark.change(it => it.record(id, next.thefts))
}

fn show(next: Game) {
  clear_stage()
  @game = next
  save_place_and_score()
}

fn clear_stage() {
  stage.interrupt()
  aim.consider(none)
  hint.forget()
  refusals.withdraw()
}

fn save_place_and_score() {
  (id, thefts) = (@plan.id, @game.thefts)
  @own_bookmark.change(it => it.record(id, thefts))
  if @game.outcome() == :won { @saved_scores.change(it => it.record(id, thefts.size)) }
}
