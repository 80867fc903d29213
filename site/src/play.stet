// The game that's being played.
import ./aim
import ./game { Game }
import ./levels
import ./stage
import ./theft { Theft }

pub live level = levels.all[0]
pub var game = Game(levels.all[0].yard())

// A press while the kite is busy does nothing, so a double click is just one theft.
pub fn pull(stripe: Int) {
  if stage.is_busy { return }
  theft = Theft.of(@game, stripe) else return
  @game = theft.after
  aim.consider(none)
  stage.perform(theft)
}

pub fn undo() { rewind(max(@game.thefts.size - 1, 0)) }

pub fn start_over() { rewind(0) }

fn rewind(thefts: Int) {
  stage.interrupt()
  aim.consider(none)
  @game = Game.replay(@game.yard, @game.thefts[..thefts])
}
