// The controls that choose another fresh yard.
import ./calendar
import ./fresh { Fresh, Load, read_number }
import ./links
import ./navigation
import ./refusals
import ./saves
import ./stars { Stars }

pub view LoadPicker(fresh: Fresh) {
  fn enter(typed: Str) {
    number = read_number(typed.trim()) else return refusals.say_no_such_yard()
    navigation.choose(:fresh(Fresh { ..fresh, number }))
  }

  <div class="picker">
    <div class="loads" role="group" aria-label="Load">
      for load in Load.all {
        <button
          aria-pressed={load == fresh.load}
          on.click={navigation.choose(:fresh(Fresh { ..fresh, load }))}
        >
          <span>{load.title}</span>
          <Stars count={saves.scores.fresh_stars(Fresh { ..fresh, load })}/>
        </button>
      }
    </div>
    <div class="numbers">
      <label>
        "No."
        <input
          inputmode="numeric"
          enterkeyhint="go"
          autocomplete="off"
          value="{fresh.number}"
          on.change={enter(value)}
        />
      </label>
      <button on.click={navigation.choose(:fresh(Fresh { ..fresh, number: calendar.today() }))}>
        "Today"
      </button>
      <button on.click={links.copy_link()}>"Copy link"</button>
    </div>
  </div>
}
