// The game that's being played, and the player's scores.
import storage
import ./aim
import ./game { Game }
import ./hint
import ./levels
import ./progress { Bookmark, Scores }
import ./stage
import ./theft { Theft }

live saved_scores = storage.slot("scores", Scores {})

// A tab comes back to its own attempt, and a new tab takes up the one that was played last.
live latest_bookmark = storage.slot("bookmark", Bookmark {})
live own_bookmark = storage.slot("own-bookmark", Bookmark {}, area: :session)
live bookmark = @own_bookmark.found else @latest_bookmark.value

pub var level_index = @bookmark.level_index()
pub var game = @bookmark.resume(levels.all[@level_index])

pub live level = levels.all[@level_index]
pub live scores = @saved_scores.value

// This keeps the tab's place even if another tab moves first.
task keep_place { @own_bookmark.set(Bookmark.of(@level, @game)) }

// A press while the kite is busy does nothing, so a double click is just one theft.
pub fn pull(stripe: Int) {
  if stage.is_busy { return }
  theft = Theft.of(@game, stripe) else return
  go_to(theft.after)
  stage.perform(theft)
  if @game.outcome() == :won {
    (id, thefts) = (@level.id, @game.thefts.size)
    @saved_scores.change(it => it.record(id, thefts))
  }
}

pub fn undo() { go_to(@game.undone()) }

pub fn start_over() { go_to(Game(@game.yard)) }

pub fn open_level(index: Int) {
  if index == @level_index { return }
  @level_index = index
  go_to(Game(@level.yard()))
}

fn go_to(next: Game) {
  stage.interrupt()
  aim.consider(none)
  hint.forget()
  @game = next
  @own_bookmark.set(Bookmark.of(@level, next))
  @latest_bookmark.set(Bookmark.of(@level, next))
}
