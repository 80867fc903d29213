import ./first_yard { cardigan_hem, red_hem, red_yoke }
import ./samples { any_of_the_nine, play_by_picks, played }
import ./washday
import ./yard

fn prospect(name: Str) -> Prospect? {
  survey(played(1, [])).first_where(thread => thread.name == name)?.prospect
}

test "a yoke is worth more than a hem, but drops the four rows below it" {
  expect prospect(red_hem) == :ready(Haul { gain: 7, falling: 0, harms_cardigan: false })
  expect prospect(red_yoke) == :ready(Haul { gain: 13, falling: 28, harms_cardigan: false })
}

test "the cardigan's own threads carry a warning" {
  expect prospect(cardigan_hem) == :ready(Haul { gain: 7, falling: 0, harms_cardigan: true })
}

// A thread's place in its list, by README.md's rule 35. Stripes are numbered as they're hung out.
fn rank(thread: Thread) -> (Int, Int) {
  last_of_all = if thread.name.starts_with("Grandmother") { 1000 } else { 0 }
  place = match thread.prospect {
    :ready(haul) => Int(haul.harms_cardigan)
    :barred(:behind(_, _)) => last_of_all - 1
    :barred(:too_far(lengths)) => last_of_all + lengths
  }

  (place, thread.stripe)
}

test "in any yard, both lists are in order, ties and all" (yard_pick: u8, picks: [u8; 6]) {
  set_time_limit(2m)
  for game in play_by_picks(any_of_the_nine(yard_pick), picks, spares_cardigan: true) {
    loose = survey(game)
    for listed in [in_reach(loose), barred(loose)] {
      expect listed.map(rank) == listed.map(rank).sorted()
    }
  }
}

test "a thread that would only drop the cardigan is listed last too" {
  hung = yard.Yard {
    ..washday.plans[7].yard(),
    hand: Point { x: 450, y: 250 },
    cloud: Point { x: 0, y: -5000 },
  }

  loose = survey(Game(hung)).filter(it => it.prospect is :ready(_))
  expect not loose[0].is_cardigan and not loose[0].is_safe() and loose.any(it => it.is_safe())
  expect in_reach(loose) == loose.filter(it => it.is_safe()) + loose.filter(it => not it.is_safe())
}
