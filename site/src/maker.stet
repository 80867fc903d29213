// Makes the yard for a load and a number. It uses only whole numbers and seeded dice, so the yard
// is the same everywhere. Links, scores and attempts rely on that, so neither this nor the basket,
// the drafts, the scout or the checks can be changed without changing the fresh yards' ids.
import random { Rng }
import ./drafts { Setting }
import ./fairness
import ./fresh { Fresh }
import ./knitting { are_joined }
import ./levels { Level }
import ./pars
import ./scout
import ./spacing
import ./yard { Yard }

const most_settings = 32
const drafts_in_a_setting = 60

pub fn make(fresh: Fresh) -> Level {
  claim is_fit_to_play(fresh, result)
  claim terminates

  make_with_pauses(fresh, () => {})
}

// It calls `pause` before each draft, so that a page which does the work itself can keep drawing.
pub fn make_with_pauses(fresh: Fresh, pause: fn()) -> Level {
  claim is_fit_to_play(fresh, result)

  find(fresh, fresh.number, pause) else spare(fresh, pause)
}

pub spec fn is_fit_to_play(fresh: Fresh, level: Level) -> Bool {
  level.id == fresh.id()
    and level.par == fresh.par()
    and pars.is_fewest(level.yard(), level.par)
    and fairness.has_two_ways_to_begin(level.yard())
    and fairness.defeats_greed(level.yard(), level.par)
    and spacing.is_always_clear(level.yard())
}

// A number that has no luck borrows the washing of the first one that has its par.
fn spare(fresh: Fresh, pause: fn()) -> Level {
  find(fresh, (fresh.number - 1) % fresh.load.pars.size + 1, pause)
    else panic("the first numbers of a load have no yard")
}

fn find(fresh: Fresh, seed: Int, pause: fn()) -> Level? {
  claim if result is some(level) { is_fit_to_play(fresh, level) }

  var dice = random.stream(Int(fresh.load), seed)
  for _ in 0..most_settings {
    setting = Setting(edit dice, fresh)
    for _ in 0..drafts_in_a_setting {
      pause()
      draft = drafts.draft(edit dice, fresh, setting)
      if finished(edit dice, draft) is some(level) and passes(level) { return level }
    }
  }

  none
}

fn finished(edit dice: Rng, draft: Level) -> Level? {
  yard = draft.yard()
  string = try scout.string_for(edit dice, yard)
  cloud = try scout.cloud_for(edit dice, Yard { ..yard, string }, draft.par)
  Level { ..draft, string, cloud }
}

fn passes(level: Level) -> Bool {
  yard = level.yard()
  has_distinct_names(level)
    and has_distinct_stripes(yard)
    and spacing.has_room(yard)
    and fairness.is_fair(yard, level.par)
}

fn has_distinct_names(level: Level) -> Bool {
  names = level.lines.flat_map(line => line.1.map(it => it.name()))
  Set.of(names).size == names.size
}

// Where one garment is tacked to another, their stripes could be of the same wool.
fn has_distinct_stripes(yard: Yard) -> Bool {
  stitches = yard.knitting.stitches
  stitches.all(a => stitches.all(b => {
    a.stripe == b.stripe
      or not are_joined(a.cell, b.cell)
      or yard.stripes[a.stripe].wool != yard.stripes[b.stripe].wool
  }))
}
