// The thread that the player is considering, by pointer, finger or keyboard.
import ./geometry { Point }
import ./play
import ./scenery
import ./stage
import ./threads { Thread }

// A press picks the nearest thread within this many lengths.
const mouse_slack = 4
const finger_slack = 9

// The mouse aims at a place, since a bouncing line can carry another thread under it.
type Target = nothing | listed(stripe: Int) | tapped(stripe: Int) | mouse(Point)

var target = Target.nothing

// Whether this run of quick clicks has had its theft.
var has_pulled = false

pub live is_tapped = @target is :tapped(_)

pub live thread: Thread? = match @target {
  _ if stage.is_busy => none
  :nothing => none
  :listed(stripe) | :tapped(stripe) => stage.loose_threads.first_where(it => it.stripe == stripe)
  :mouse(at) => thread_near(at, mouse_slack)
}

pub fn consider(stripe: Int?) {
  @target = if stripe is some(it) { :listed(it) } else { :nothing }
}

pub fn hover(event: PointerEvent) {
  if not event.touch and place_of(event) is some(at) { @target = :mouse(at) }
}

pub fn press(event: PointerEvent) {
  at = place_of(event) else return
  if event.touch { tap_at(at) } else { click_at(at, is_repeat: event.click_count > 1) }
}

fn click_at(at: Point, is_repeat: Bool) {
  if is_repeat and @has_pulled { return }
  @target = :mouse(at)
  @has_pulled = @thread?.prospect is some(:ready(_))
  if @thread is some(chosen) { play.pull(chosen.stripe) }
}

// A finger can't hover, so its first tap shows what would happen, and its second pulls.
fn tap_at(at: Point) {
  if stage.is_busy { return }
  match thread_near(at, finger_slack) {
    some(chosen) if @target == :tapped(chosen.stripe) => play.pull(chosen.stripe)
    some(chosen) => @target = :tapped(chosen.stripe)
    none => @target = :nothing
  }
}

// Where the event was, in the picture's units.
fn place_of(event: PointerEvent) -> Point? {
  scale = F64(scenery.width) / event.width
  Point { x: try (event.x * scale).round().to_int(), y: try (event.y * scale).round().to_int() }
}

fn thread_near(at: Point, slack: Int) -> Thread? {
  game = try play.round?.game
  (yard, sags) = (game.yard, stage.sags(game))
  nearest = try stage.loose_threads.min_by(it => geometry.lengths_between(at, it.tip(yard, sags)))
  if geometry.is_within(at, nearest.tip(yard, sags), slack) { nearest } else { none }
}
