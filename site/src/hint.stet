// Grandmother's advice, which is worked out afresh from wherever the player has got to.
import ./counsel { Advice }
import ./game { Game }
import ./search { Search }

// The search pauses after this many positions, so that the page stays responsive.
const batch = 10

pub var advice: Advice? = none
pub live stripe: Int? = if @advice is some(:steal(suggested, _)) { suggested } else { none }

pub action ask(game: Game) {
  restart if running

  if game.outcome() != :playing { return }
  @advice = :thinking
  @advice = await think(game)
}

fn think(game: Game) -> Advice {
  claim result.is_true_of(game)

  var looking = Search(game)
  loop {
    for _ in 0..batch {
      if looking.step() is some(finding) { return Advice.of(game, finding) }
    }

    await sleep(1ms)
  }
}

pub fn forget() {
  ask.stop()
  @advice = none
}
