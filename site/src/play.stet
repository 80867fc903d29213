// The game that's being played, and the player's scores.
import storage
import ./aim
import ./game { Game }
import ./hint
import ./levels
import ./progress { Bookmark, Scores }
import ./stage
import ./theft { Theft }

live saved_scores = storage.slot("scores", Scores {})
live bookmark = storage.slot("bookmark", Bookmark {})

pub var level_index = @bookmark.value.level_index()
pub var game = @bookmark.value.resume(levels.all[@level_index])

pub live level = levels.all[@level_index]
pub live scores = @saved_scores.value

// A press while the kite is busy does nothing, so a double click is just one theft.
pub fn pull(stripe: Int) {
  if stage.is_busy { return }
  theft = Theft.of(@game, stripe) else return
  go_to(theft.after)
  stage.perform(theft)
  if @game.outcome() == :won {
    (id, thefts) = (@level.id, @game.thefts.size)
    @saved_scores.change(it => it.record(id, thefts))
  }
}

pub fn undo() { go_to(@game.undone()) }

pub fn start_over() { go_to(Game(@game.yard)) }

pub fn open_level(index: Int) {
  if index == @level_index { return }
  @level_index = index
  go_to(Game(@level.yard()))
}

fn go_to(next: Game) {
  stage.interrupt()
  aim.consider(none)
  hint.forget()
  @game = next
  @bookmark.set(Bookmark.of(@level, next))
}
