// What the browser keeps of the player's games, and which of them a tab takes up.
import storage
import ./fresh { Fresh }
import ./game { Game }
import ./links
import ./progress { Bookmark, Scores }
import ./yard_choice { YardChoice }
import ./yard_plan { YardPlan }

live saved_scores = storage.slot("scores", Scores {})

// Every tab shares the latest bookmark. Only a tab's own has the attempts that it restarted.
live latest_bookmark = storage.slot("bookmark", Bookmark {})
live own_bookmark = storage.slot("own-bookmark", Bookmark {}, area: :session)

// This is the id of the fresh yard that the tab showed last.
live last_fresh = storage.slot<Text>("last-fresh", "", area: :session)

pub live scores = @saved_scores.value

// A tab reloads to its own game, and a new one takes up the game that was played last.
live opening_bookmark = @own_bookmark.found else @latest_bookmark.value

// A link to a fresh yard comes before any bookmark.
pub fn yard_at_load() -> YardChoice { links.linked_yard() else @opening_bookmark.chosen_yard() }

pub fn game_at_load(plan: YardPlan) -> Game { @opening_bookmark.resume(plan) }

// A tab comes back to its own attempt at a yard, or else takes up the one that was played last.
pub fn game_on_arrival(plan: YardPlan) -> Game {
  own = @own_bookmark.value
  has_own = is_last_shown(plan.id) or not own.thefts_in(plan.id).is_empty()
  if has_own { own.resume(plan) } else { @latest_bookmark.value.resume(plan) }
}

// After a reload, or a wait that was called off, the tab hasn't been anywhere else.
fn is_last_shown(yard_id: Str) -> Bool { @own_bookmark.value.level == yard_id }

pub fn after_undo(yard_id: Str, game: Game) -> Game? {
  @own_bookmark.value.after_undo(yard_id, game)
}

pub fn last_fresh_yard() -> Fresh? { Fresh.from_id(@last_fresh.value) }

pub fn record_fresh_yard(yard_id: Text) { @last_fresh.set(yard_id) }

// Whatever game a tab shows is the one that it reloads to, and is scored if it's won.
pub fn record_shown(yard_id: Text, game: Game) {
  @own_bookmark.change(it => it.record(yard_id, game.thefts))
  if game.outcome() == :won {
    @saved_scores.change(it => it.record(yard_id, game.thefts.size))
  }
}

// Going to a yard also makes it the one that a new tab opens, but leaves the shared attempt alone.
pub fn record_arrival(yard_id: Text, game: Game) {
  has_moved = not is_last_shown(yard_id)
  record_shown(yard_id, game)
  if has_moved { @latest_bookmark.change(it => it.turn_to(yard_id)) }
}

// Only a move replaces the attempt that other tabs would take up.
pub fn record_move(yard_id: Text, game: Game) {
  record_shown(yard_id, game)
  @latest_bookmark.change(it => it.record(yard_id, game.thefts))
}

// Keeps a game that's about to be restarted, for Undo to bring back.
pub fn record_offer(yard_id: Text, game: Game) {
  @own_bookmark.change(it => it.restart(yard_id, game.thefts))
}
