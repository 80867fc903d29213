// What Grandmother says, and what it takes for that to be true.
import ./game { Game }
import ./search { Finding, is_shortest_win, is_win }

// `remaining` counts the suggested theft too.
pub type Advice = thinking | steal(stripe: Int, remaining: Int) | hopeless

pub spec fn Advice.is_true_of(self, game: Game) -> Bool {
  made = game.thefts.size
  match self {
    :steal(stripe, remaining) => any route: List<Int> {
      is_shortest_win(game, route) and route.get(made) == stripe and route.size == made + remaining
    }
    :hopeless => every route: List<Int> { not is_win(game, route) }
    :thinking => false
  }
}

pub fn Advice.of(game: Game, finding: Finding) -> Advice {
  proved require finding.is_right_for(game)
  claim result.is_true_of(game)

  made = game.thefts.size
  match finding {
    :win(end) => :steal(end.thefts[made], end.thefts.size - made)
    :hopeless => :hopeless
  }
}

pub fn Advice.words(self, game: Game) -> Text {
  match self {
    :thinking => "Let me count my stitches…"
    :hopeless => "You can’t get there from here, dear. Undo a little."
    :steal(stripe, remaining) => {
      name = game.yard.stripes[stripe].name().lower_ascii()
      "Try the {name}. The cloud is {remaining.with_noun("theft", "thefts")} away."
    }
  }
}
