// What the page says when it won't do as it's asked.
import widgets/toasts
import ./obstacles { Obstacle }
import ./yard { Stripe }

pub fn say_no_such_yard() {
  toasts.show("There’s no such yard", kind: :error, duration: 10s)
}

// These three say why a stripe can't be given back. `later` is the theft that needed it.
pub fn say_kite_is_busy(stripe: Stripe) { explain(stripe, "while the kite is busy") }

pub fn say_out_of_reach(stripe: Stripe, later: Stripe, obstacle: Obstacle) {
  explain(stripe, "because {quoted(later)} would have been {obstacle.words()}")
}

pub fn say_won_before(stripe: Stripe, later: Stripe) {
  explain(stripe, "because you’d have won before you stole {quoted(later)}")
}

// Takes that reason away, so that it never outlasts the position that it's about.
pub fn withdraw() { explain.stop() }

// No other toast may be of this kind, since app.css finds it by that, to move it off the list.
action explain(stripe: Stripe, reason: Text) {
  restart if running

  words = "{quoted(stripe)} can’t be given back {reason}."
  _ = await toasts.show_with_button(words, "OK", kind: :info)
}

fn quoted(stripe: Stripe) -> Text { "“{stripe.name()}”" }
