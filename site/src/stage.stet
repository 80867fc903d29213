// What's on show at this moment. A move takes effect at once, and the picture then catches up.
import ./game { Game }
import ./geometry { Point }
import ./motion
import ./play
import ./sound
import ./theft { Theft }
import ./threads { Thread }

var current: Theft? = none
var time = 0.0

// Whether it was a theft that led to this position, and not an Undo or a change of yard, say.
pub var follows_theft = false

// The kite is busy until it has drawn out the whole stripe.
pub live is_busy = @current is some(it) and @time < it.unraveled

pub live game: Game = if @is_busy and @current is some(it) { it.before } else { play.game }
pub live loose_threads = threads.survey(@game)

pub live stolen_stripe = @current?.stripe
pub live reach = @current?.reach(@time) else play.game.reach
pub live kite = @current?.kite(@time) else motion.perch(play.game)
pub live running_stitch = @current?.running_stitch(@time)
pub live sags = @current?.sags(@time) else play.game.sags
pub live poses = @current?.poses(@time) else motion.poses(play.game, play.game.sags)
pub live pieces = threads.pieces(play.game, @reach)

// A thread bounces with its line.
pub fn tip_of(thread: Thread) -> Point { play.game.yard.place(thread.cell, @sags) }

pub action perform(theft: Theft) {
  restart if running

  @follows_theft = true
  if Window.matches_media("(prefers-reduced-motion: reduce)") {
    sound.announce(theft.after.outcome())
    return
  }

  (@current, @time) = (theft, 0.0)
  start = await Window.next_frame()
  while @time < theft.settled {
    now = (await Window.next_frame() - start) / 1000.0
    accompany(theft, @time, now)
    @time = now
  }

  @current = none
}

// Plays whatever falls between two frames.
fn accompany(theft: Theft, from: F64, to: F64) {
  if theft.stitches_taken(to) > theft.stitches_taken(from) {
    sound.pluck(theft.stitches_taken(from))
  }

  if from < theft.unraveled <= to { sound.announce(theft.after.outcome()) }
}

pub fn interrupt() {
  perform.stop()
  (@current, @follows_theft) = (none, false)
}
