// A score, as it's shown on a card, under a yard's tab and on a load's button.
import ./progress { most_stars }

pub view Stars(count: Int) {
  <span class="stars" role="img" aria-label="{count} of {most_stars} stars">
    for star in 1..=most_stars {
      <span class.earned={star <= count}>
        if star <= count { "★" } else { "☆" }
      </span>
    }
  </span>
}
