// What's on show at this moment. A move takes effect at once, and the picture then catches up.
import ./game { Game }
import ./geometry { Point }
import ./motion { Pose }
import ./play
import ./sound
import ./theft { Theft }
import ./threads { Thread }

var current: Theft? = none
var time = 0.0

// Whether it was a theft that led to this position, and not an Undo or a change of yard, say.
pub var follows_theft = false

// The kite is busy until it has drawn out the whole stripe.
pub live is_busy = @current is some(it) and @time < it.unraveled

pub live stolen_stripe = @current?.stripe
pub live running_stitch = @current?.running_stitch(@time)

// These take a search to work out, so their answers are shared. During a wait there are none.
live position: Game? = play.round.map(it => position_of(it.game))
pub live loose_threads: List<Thread> = if @position is some(it) { threads.survey(it) } else { [] }
pub live kite: Point? = @current?.kite(@time) else play.round.map(it => motion.perch(it.game))

// The rest take the player's game, and say how far the picture has caught up with it.
pub fn position_of(game: Game) -> Game {
  if @is_busy and @current is some(it) { it.before } else { game }
}

pub fn reach(game: Game) -> Int { @current?.reach(@time) else game.reach }

pub fn sags(game: Game) -> List<Int> { @current?.sags(@time) else game.sags }

pub fn poses(game: Game) -> List<Pose> { @current?.poses(@time) else motion.poses(game, game.sags) }

pub action perform(theft: Theft) {
  restart if running

  @follows_theft = true
  if Window.matches_media("(prefers-reduced-motion: reduce)") {
    sound.announce(theft.after.outcome())
    return
  }

  (@current, @time) = (theft, 0.0)
  start = await Window.next_frame()
  while @time < theft.settled {
    now = (await Window.next_frame() - start) / 1000.0
    accompany(theft, @time, now)
    @time = now
  }

  @current = none
}

// Plays whatever falls between two frames.
fn accompany(theft: Theft, from: F64, to: F64) {
  if theft.stitches_taken(to) > theft.stitches_taken(from) {
    sound.pluck(theft.stitches_taken(from))
  }

  if from < theft.unraveled <= to { sound.announce(theft.after.outcome()) }
}

pub fn interrupt() {
  perform.stop()
  (@current, @follows_theft) = (none, false)
}
