// The game that's being played.
import ./game { Game }
import ./levels
import ./threads

pub live level = levels.all[0]
pub var game = Game(levels.all[0].yard())

pub live loose_threads = threads.survey(@game)

pub fn pull(stripe: Int) { @game = @game.after_pulling(stripe) else return }

pub fn undo() {
  if @game.thefts.is_empty() { return }
  @game = Game.replay(@level.yard(), @game.thefts[..@game.thefts.size - 1])
}

pub fn start_over() { @game = Game(@level.yard()) }
