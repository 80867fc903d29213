// What keeps the kite from a thread or the cloud, and how that's put to the player.
import ./game { Game }
import ./geometry { Point, is_within, offset }
import ./rules
import ./yard { Stripe }

// `behind` has the name of the nearest garment that's in the way.
pub type Obstacle = too_far(lengths: Int) | behind(garment: Text, is_cardigan: Bool)

pub fn obstacle_to(game: Game, target: Point) -> Obstacle? {
  claim (result is none) == rules.can_fly_to(game.yard, game.fates, offset(game.yard.hand, target))
  claim (result is some(:too_far(_))) == not is_within(game.yard.hand, target, game.reach)

  // That many more lengths would be enough, and one fewer wouldn't.
  claim if result is some(:too_far(lengths)) {
    game.reach + lengths == geometry.lengths_between(game.yard.hand, target)
  }

  match game.access(target) {
    :in_reach => none
    :too_far => :too_far(geometry.lengths_between(game.yard.hand, target) - game.reach)
    :blocked => {
      stripe = first_in_the_way(game, target)
      :behind(stripe.garment, stripe.is_cardigan)
    }
  }
}

fn first_in_the_way(game: Game, target: Point) -> Stripe {
  blockers = List.filled_by(game.fates.size, i => i).filter(i => game.is_in_the_way(i, target))
  nearest = blockers.min_by(i => geometry.lengths_between(game.yard.hand, game.place(i)))
    else panic("nothing is in the way")
  game.yard.stripes[game.yard.knitting.stitches[nearest].stripe]
}

pub fn Obstacle.words(self) -> Text {
  match self {
    :too_far(lengths) => "{lengths.with_noun("length", "lengths")} out of reach"
    :behind(garment, is_cardigan) if is_cardigan => "behind {garment}"
    :behind(garment, _) => "behind the {garment.lower_ascii()}"
  }
}
