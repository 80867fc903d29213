// Which yard the player has chosen, and the wait while a fresh one is made.
import ./background
import ./calendar
import ./fresh { Fresh }
import ./links
import ./play
import ./refusals
import ./saves
import ./washday
import ./yard_choice { YardChoice }
import ./yard_plan { Sky }

pub var chosen = saves.yard_at_load()

// The picture keeps the last yard's sky during a wait, so as not to flash.
pub var waiting_sky = Sky.morning

// Saving the first game at once keeps it for this tab, even if another tab moves first.
task open_first_yard {
  if links.asked_for() is not none and links.linked_yard() is none { refusals.say_no_such_yard() }
  links.point_to(@chosen)
  if play.round is some(round) { saves.record_shown(round.plan.id, round.game) }
  if @chosen is :fresh(wanted) { wait_for(wanted) }
}

pub fn choose(choice: YardChoice) {
  if choice == @chosen { return }
  @chosen = choice
  links.point_to(choice)
  match choice {
    :washday(index) => {
      wait_for.stop()
      play.arrive_at(washday.plans[index])
    }
    :fresh(wanted) => wait_for(wanted)
  }
}

pub fn choose_fresh_washing() {
  if @chosen is :fresh(_) { return }
  choose(:fresh(saves.last_fresh_yard() else Fresh { load: :light, number: calendar.today() }))
}

action wait_for(wanted: Fresh) {
  restart if running

  if play.round is some(round) { @waiting_sky = round.plan.sky }
  play.leave_yard()
  made = await background.make(wanted)
  saves.record_fresh_yard(made.id)
  play.arrive_at(made)
}
