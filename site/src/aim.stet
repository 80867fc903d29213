// The thread that the player is considering, by pointer, finger or keyboard.
import ./geometry { Point }
import ./play
import ./scenery
import ./stage
import ./threads { Thread }

// A press picks the nearest thread within this many lengths.
const mouse_slack = 4
const finger_slack = 9

var stripe: Int? = none
pub var is_tapped = false

pub live thread: Thread? =
  stage.loose_threads.first_where(it => not stage.is_busy and @stripe == it.stripe)

pub live marks = threads.marks(stage.game, @thread)

pub fn consider(stripe: Int?) { (@stripe, @is_tapped) = (stripe, false) }

pub fn hover(event: PointerEvent) {
  if not event.touch { consider(stripe_under(event)) }
}

// A finger can't hover, so its first tap shows what would happen, and its second pulls.
pub fn press(event: PointerEvent) {
  pressed = stripe_under(event)
  is_decided = not event.touch or pressed == @stripe
  (@stripe, @is_tapped) = (pressed, event.touch)
  if is_decided and pressed is some(chosen) { play.pull(chosen) }
}

fn stripe_under(event: PointerEvent) -> Int? {
  if stage.is_busy { return none }
  scale = F64(scenery.width) / event.width
  pointer = Point {
    x: try (event.x * scale).round().to_int(),
    y: try (event.y * scale).round().to_int(),
  }

  nearest =
    try stage.loose_threads.min_by(it => geometry.lengths_between(pointer, stage.tip_of(it)))
  slack = if event.touch { finger_slack } else { mouse_slack }
  if geometry.is_within(pointer, stage.tip_of(nearest), slack) { nearest.stripe } else { none }
}
