// Grandmother's advice, which is worked out afresh from wherever the player has got to.
import ./game { Game }
import ./search { Answer, Search }

// The search pauses after this many positions, so that the page stays responsive.
const batch = 10

// `remaining` counts the suggested theft too.
pub type Advice = thinking | steal(stripe: Int, remaining: Int) | hopeless

pub var advice: Advice? = none
pub live stripe: Int? = if @advice is some(:steal(suggested, _)) { suggested } else { none }

pub action ask(game: Game) {
  restart if running

  if game.outcome() != :playing { return }
  @advice = :thinking
  made = game.thefts.size
  @advice = match await think(game) {
    :win(end) => :steal(end.thefts[made], end.thefts.size - made)
    :hopeless => :hopeless
  }
}

fn think(game: Game) -> Answer {
  var looking = Search(game)
  loop {
    for _ in 0..batch {
      if looking.step() is some(answer) { return answer }
    }

    await sleep(1ms)
  }
}

pub fn forget() {
  ask.stop()
  @advice = none
}
