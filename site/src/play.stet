// The game that's being played, and the player's scores.
import storage
import ./aim
import ./game { Game }
import ./hint
import ./levels
import ./progress { Bookmark, Scores }
import ./stage
import ./theft { Theft }

live saved_scores = storage.slot("scores", Scores {})

// A tab comes back to its own attempt at a yard, or else takes up the one that was played last.
// Only its own bookmark has the attempts that it restarted.
live latest_bookmark = storage.slot("bookmark", Bookmark {})
live own_bookmark = storage.slot("own-bookmark", Bookmark {}, area: :session)
live bookmark = @own_bookmark.found else @latest_bookmark.value

pub var level_index = @bookmark.level_index()
pub var game = @bookmark.resume(levels.all[@level_index])

pub live level = levels.all[@level_index]
pub live scores = @saved_scores.value

// How many thefts Undo would bring back, if it would take back a Restart.
pub live offer: Int? = if @game.thefts.is_empty() { after_undo()?.thefts.size } else { none }

// However the player comes to a won game, it's in the scores.
tested claim if @game.outcome() == :won {
  @scores.best.get(@level.id) is some(best) and best <= @game.thefts.size
}

// This keeps the tab's place even if another tab moves first.
task keep_place { save_place_and_score() }

// A press while the kite is busy does nothing.
pub fn pull(stripe: Int) {
  if stage.is_busy { return }
  theft = Theft.of(@game, stripe, stage.kite) else return
  go_to(theft.after)
  stage.perform(theft)
}

pub fn undo() {
  if after_undo() is some(earlier) { go_to(earlier) }
}

fn after_undo() -> Game? { @own_bookmark.value.after_undo(@level.id, @game) }

pub fn start_over() {
  (id, attempt) = (@level.id, @game.thefts)
  if attempt.is_empty() { return }
  @own_bookmark.change(it => it.restart(id, attempt))
  go_to(Game(@game.yard))
}

pub fn open_level(index: Int) {
  if index == @level_index { return }
  @level_index = index
  (id, own) = (@level.id, @own_bookmark.value)
  saved = if own.thefts_in(id).is_empty() { @latest_bookmark.value } else { own }
  show(saved.resume(@level))
  @latest_bookmark.change(it => it.turn_to(id))
}

// Only a move replaces the attempt that other tabs would take up.
fn go_to(next: Game) {
  show(next)
  id = @level.id
  @latest_bookmark.change(it => it.record(id, next.thefts))
}

fn show(next: Game) {
  stage.interrupt()
  aim.consider(none)
  hint.forget()
  @game = next
  save_place_and_score()
}

fn save_place_and_score() {
  (id, thefts) = (@level.id, @game.thefts)
  @own_bookmark.change(it => it.record(id, thefts))
  if @game.outcome() == :won { @saved_scores.change(it => it.record(id, thefts.size)) }
}
