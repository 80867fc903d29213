import icons { Icon }
import widgets/shortcuts
import widgets/tabs
import widgets/toasts
import widgets/tooltips
import ./help { Help, Shortcut }
import ./links { BrowserClipboard, Copier }
import ./load_picker { LoadPicker }
import ./navigation
import ./panel { BareGauge, Controls, Gauge, Moves }
import ./play
import ./saves
import ./scene { BareScene, Scene }
import ./sound { Speaker, WebAudio }
import ./stars { Stars }
import ./washday

with Speaker = WebAudio {}, Copier = BrowserClipboard {}

var is_help_open = false

fn run(shortcut: Shortcut) {
  match shortcut {
    :undo => play.undo()
    :restart => play.start_over()
    :hint => play.ask_for_hint()
    :help => @is_help_open = true
  }
}

view Page() {
  var listener = shortcuts.Listener()

  // The listener hears a held key's repeats too, so that the browser doesn't act on them.
  fn press(key: KeyEvent) {
    if @listener.press(key, help.commands) is some(shortcut) and not key.repeat { run(shortcut) }
  }

  <main on.keydown={press(event)}>
    <header>
      <h1>"The Kite That " <em>"Unravels"</em></h1>
      <Tools/>
      <YardPicker/>
    </header>
    <tabs.Panel id="yards" class="board">
      match navigation.chosen {
        :fresh(fresh) => <div>
          <hgroup>
            <h2>{fresh.title()}</h2>
            <p>"{saves.scores.fresh_wins().with_noun("fresh yard", "fresh yards")} won"</p>
          </hgroup>
          <LoadPicker fresh={fresh}/>
        </div>
        :washday(index) => {
          plan = washday.plans[index]
          <hgroup><h2>{plan.title}</h2><p>{plan.note}</p></hgroup>
        }
      }
      <div id="picture" class="picture">
        if play.round is some(round) {
          <Scene key={round.plan.id} round={round}/>
        } else {
          <BareScene sky={navigation.waiting_sky}/>
        }
        <div role="status">
          if play.round is none { <p class="waiting">"Hanging out the washing…"</p> }
        </div>
      </div>
      if play.round is some(round) { <Gauge round={round}/> } else { <BareGauge/> }
      <Controls/>
      <Moves/>
    </tabs.Panel>
    if @is_help_open { <Help on.close={@is_help_open = false}/> }
    <toasts.ToastList/>
    <tooltips.Tooltips/>
  </main>
}

view Tools() {
  live sound_label = if sound.is_on { "Turn the sound off" } else { "Turn the sound on" }

  <div class="tools">
    <button
      class="ghost icon"
      aria-label={@sound_label}
      data-tip={@sound_label}
      on.click={sound.toggle()}
    >
      <Icon name={if sound.is_on { icons.volume_2 } else { icons.volume_x }}/>
    </button>
    <button
      class="ghost icon"
      aria-label="How to play"
      data-tip="How to play"
      on.click={run(:help)}
    >
      <Icon name={icons.circle_help}/>
    </button>
  </div>
}

// The tab after the nine is for all the fresh yards.
view YardPicker() {
  <tabs.Tabs
    id="yards"
    class="yards"
    aria-label="Yards"
    items={List.filled_by(washday.plans.size + 1, i => i)}
    selected={if navigation.chosen is :washday(index) { index } else { washday.plans.size }}
    on.select={
      if value < washday.plans.size {
        navigation.choose(:washday(value))
      } else {
        navigation.choose_fresh_washing()
      }
    }
  >
    view label(index) {
      if washday.plans.get(index) is some(plan) {
        <span class="ball" data-tip={plan.title}>"{index + 1}"</span>
        <Stars count={saves.scores.stars(plan)}/>
      } else {
        <span class="basket">"Fresh washing"</span>
      }
    }
  </tabs.Tabs>
}
