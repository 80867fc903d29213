import icons { Icon }
import widgets/shortcuts
import widgets/tabs
import widgets/tooltips
import ./endings { Stars }
import ./help { Help, Shortcut }
import ./hint
import ./levels
import ./panel { Choices, Controls, Gauge }
import ./play
import ./scene { Scene }
import ./sound { Speaker, WebAudio }

with Speaker = WebAudio {}

var is_help_open = false

fn run(shortcut: Shortcut) {
  match shortcut {
    :undo => play.undo()
    :restart => play.start_over()
    :hint => hint.ask(play.game)
    :help => @is_help_open = true
  }
}

view Page() {
  var listener = shortcuts.Listener()

  <main on.keydown={if @listener.press(event, help.commands) is some(shortcut) { run(shortcut) }}>
    <header>
      <h1>"The Kite That " <em>"Unravels"</em></h1>
      <Tools/>
      <LevelPicker/>
    </header>
    <tabs.Panel id="yards" class="board">
      <hgroup><h2>{play.level.title}</h2><p>{play.level.note}</p></hgroup>
      <div class="picture"><Scene key={play.level_index}/></div>
      <Gauge/>
      <Controls/>
      <Choices/>
    </tabs.Panel>
    if @is_help_open { <Help on.close={@is_help_open = false}/> }
    <tooltips.Tooltips/>
  </main>
}

view Tools() {
  live sound_label = if sound.is_on { "Turn the sound off" } else { "Turn the sound on" }

  <div class="tools">
    <button
      class="ghost icon"
      aria-label={@sound_label}
      data-tip={@sound_label}
      on.click={sound.toggle()}
    >
      <Icon name={if sound.is_on { icons.volume_2 } else { icons.volume_x }}/>
    </button>
    <button
      class="ghost icon"
      aria-label="How to play"
      data-tip="How to play"
      on.click={run(:help)}
    >
      <Icon name={icons.circle_help}/>
    </button>
  </div>
}

view LevelPicker() {
  <tabs.Tabs
    id="yards"
    class="yards"
    aria-label="Yards"
    items={List.filled_by(levels.all.size, i => i)}
    selected={play.level_index}
    on.select={play.open_level(value)}
  >
    view label(index) {
      <span class="ball" data-tip={levels.all[index].title}>"{index + 1}"</span>
      <Stars count={play.scores.stars(levels.all[index])}/>
    }
  </tabs.Tabs>
}
