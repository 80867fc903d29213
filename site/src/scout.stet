// Guesses a string and a cloud that would make a draft fair. It looks at only a few ways to play,
// so its guess has to be checked.
import random { Rng }
import ./basket { between }
import ./fairness { safe_thefts }
import ./game { Game }
import ./geometry { Point, lengths_between }
import ./yard { Yard }

const shortest_string = 20
const farthest_first_thread = 45

// A little more than it takes to reach the two nearest threads.
pub fn string_for(edit dice: Rng, yard: Yard) -> Size? {
  game = Game(Yard { ..yard, string: farthest_first_thread })
  threads =
    game.moves().filter(it => not yard.stripes[it].is_cardigan).filter_map(it => game.thread(it))
  lengths = threads.map(it => lengths_between(yard.hand, it)).sorted()
  max(try lengths.get(1), shortest_string) + dice.below(6)
}

// The scout follows this many of the positions that have the most string.
const most_leaders = 8

// The farthest spot in the sky that good play first reaches at par, and that greedy play doesn't.
pub fn cloud_for(edit dice: Rng, yard: Yard, par: Int) -> Point? {
  var spots = spots_in_the_sky(edit dice, yard)
  var leaders: List<Game> = [Game(yard)], greedy = Game(yard)
  for turn in 1..=par {
    // Too few choices make a dull puzzle, and too many make a long search.
    choices = leaders.flat_map(it => safe_thefts(it))
    if not (3 * leaders.size / 2 <= choices.size <= 6 * leaders.size) { return none }
    leaders = leaders_among(choices)
    if safe_thefts(greedy).max_by(it => it.reach) is some(next) { greedy = next }
    spots.retain(spot => {
      is_reached = leaders.any(it => it.access(spot) == :in_reach)
      is_reached == (turn == par) and greedy.access(spot) != :in_reach
    })
  }

  spots.max_by(it => lengths_between(yard.hand, it))
}

const highest_cloud = 60

// They're at most halfway down to the top line, which a draft always strings low enough for that.
fn spots_in_the_sky(edit dice: Rng, yard: Yard) -> List<Point> {
  lowest_cloud = min(yard.lines[0].left_y, yard.lines[0].right_y) / 2
  var spots = List<Point>()
  for x in 220..=860 by 20 {
    spots.push(Point { x, y: between(edit dice, highest_cloud, lowest_cloud) })
  }

  spots
}

fn leaders_among(choices: [Game]) -> List<Game> {
  var leaders = List<Game>()
  for game in choices.sorted_by(it => -it.reach) {
    if leaders.size == most_leaders { break }
    if leaders.all(it => it.thefts.sorted() != game.thefts.sorted()) { leaders.push(game) }
  }

  leaders
}
