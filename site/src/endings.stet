// The cards that say how a game has ended.
import ./navigation
import ./play { Round }
import ./progress { most_stars }
import ./saves
import ./stage
import ./stars { Stars }
import ./washday

// It waits for the picture, so there's no new card while the kite is busy.
pub view Ending(round: Round) {
  match stage.position_of(round.game).outcome() {
    :won => <Victory round={round}/>
    :spoiled => <Setback
      title="Oh, the cardigan!"
      detail="Grandmother saw that. Put it back, quickly."
    />
    :playing if not stage.loose_threads.any(it => it.is_safe()) => <Setback
      title="Out of wool"
      detail="Nothing that’s safe to steal is left in reach."
    />
    :playing => {}
  }
}

// The card is scrolled to last, since it matters more in a window that can't show both.
view Card(children: view()) {
  task come_into_sight {
    if not stage.follows_theft { return }
    Window.scroll_into_view("picture")
    Window.scroll_into_view("ending")
  }

  <div id="ending" class="ending" role="alert">children()</div>
}

view Setback(title: Str, detail: Str) {
  <Card>
    <h3>{title}</h3>
    <p>{detail}</p>
    <button class="primary" on.click={play.undo()}>"Knit it back"</button>
  </Card>
}

view Victory(round: Round) {
  (thefts, par) = (round.game.thefts.size, round.plan.par)

  <Card>
    <div class="prize"><Stars count={progress.stars_for(thefts, par)}/></div>
    <h3>"The kite has its cloud!"</h3>
    if thefts == par {
      <p>"{thefts} thefts. It can’t be done in fewer."</p>
    } else {
      <p>"{thefts} thefts. It can be done in {par}."</p>
    }
    if navigation.chosen.next() is some(next) {
      <button class="primary" on.click={navigation.choose(next)}>"Next yard"</button>
    } else {
      total = washday.plans.sum(plan => saves.scores.stars(plan))
      <p><b>"Washday is over, with {total} of {washday.plans.size * most_stars} stars."</b></p>
      <button class="primary" on.click={navigation.choose_fresh_washing()}>"Fresh washing"</button>
    }
  </Card>
}
