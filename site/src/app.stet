import widgets/tabs
import widgets/tooltips
import ./endings { Stars }
import ./levels
import ./panel { Choices, Controls, Gauge }
import ./play
import ./scene { Scene }

view Page() {
  <main>
    <header>
      <h1>"The Kite That " <em>"Unravels"</em></h1>
      <LevelPicker/>
    </header>
    <tabs.Panel id="yards" class="board">
      <hgroup><h2>{play.level.title}</h2><p>{play.level.note}</p></hgroup>
      <div class="picture"><Scene key={play.level_index}/></div>
      <Gauge/>
      <Controls/>
      <Choices/>
    </tabs.Panel>
    <tooltips.Tooltips/>
  </main>
}

view LevelPicker() {
  <tabs.Tabs
    id="yards"
    class="yards"
    aria-label="Yards"
    items={List.filled_by(levels.all.size, i => i)}
    selected={play.level_index}
    on.select={play.open_level(value)}
  >
    view label(index) {
      <span class="ball" data-tip={levels.all[index].title}>"{index + 1}"</span>
      <Stars count={play.scores.stars(levels.all[index])}/>
    }
  </tabs.Tabs>
}
