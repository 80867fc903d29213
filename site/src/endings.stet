// The cards that say how a game has ended.
import ./navigation
import ./play { Round }
import ./progress { most_stars }
import ./saves
import ./stage
import ./washday

// The card is scrolled to last, since it matters more in a window that can't show both.
view Card(children: view()) {
  task come_into_sight {
    if not stage.follows_theft { return }
    Window.scroll_into_view("picture")
    Window.scroll_into_view("ending")
  }

  <div id="ending" class="ending" role="alert">children()</div>
}

pub view Setback(title: Str, detail: Str) {
  <Card>
    <h3>{title}</h3>
    <p>{detail}</p>
    <button class="primary" on.click={play.undo()}>"Knit it back"</button>
  </Card>
}

pub view Victory(round: Round) {
  (thefts, par) = (round.game.thefts.size, round.plan.par)

  <Card>
    <div class="prize"><Stars count={progress.stars_for(thefts, par)}/></div>
    <h3>"The kite has its cloud!"</h3>
    if thefts == par {
      <p>"{thefts} thefts. It can’t be done in fewer."</p>
    } else {
      <p>"{thefts} thefts. It can be done in {par}."</p>
    }
    if navigation.chosen.next() is some(next) {
      <button class="primary" on.click={navigation.choose(next)}>"Next yard"</button>
    } else {
      total = washday.plans.sum(plan => saves.scores.stars(plan))
      <p><b>"Washday is over, with {total} of {washday.plans.size * most_stars} stars."</b></p>
      <button class="primary" on.click={navigation.choose_fresh_washing()}>"Fresh washing"</button>
    }
  </Card>
}

pub view Stars(count: Int) {
  <span class="stars" role="img" aria-label="{count} of {most_stars} stars">
    for star in 1..=most_stars {
      <span class.earned={star <= count}>
        if star <= count { "★" } else { "☆" }
      </span>
    }
  </span>
}
