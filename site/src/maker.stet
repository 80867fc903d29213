// Makes the yard for a load and a number. It uses only whole numbers and seeded dice, so the yard
// is the same everywhere. Links, scores and attempts rely on that, so neither this nor the basket,
// the drafts, the scout or the checks can be changed without changing the fresh yards' ids.
import random { Rng }
import ./drafts { Setting }
import ./fairness
import ./fresh { Fresh }
import ./knitting { are_joined }
import ./pars
import ./scout
import ./spacing
import ./yard { Yard }
import ./yard_plan { YardPlan }

const most_settings = 32
const drafts_in_a_setting = 60

pub fn make(fresh: Fresh) -> YardPlan {
  claim is_fit_to_play(fresh, result)
  claim terminates

  make_with_pauses(fresh, () => {})
}

// It calls `pause` before each draft, so that a page which does the work itself can keep drawing.
pub fn make_with_pauses(fresh: Fresh, pause: fn()) -> YardPlan {
  claim is_fit_to_play(fresh, result)

  find(fresh, fresh.number, pause) else spare(fresh, pause)
}

pub spec fn is_fit_to_play(fresh: Fresh, plan: YardPlan) -> Bool {
  plan.id == fresh.id()
    and plan.par == fresh.par()
    and pars.is_fewest(plan.yard(), plan.par)
    and fairness.has_two_ways_to_begin(plan.yard())
    and fairness.defeats_greed(plan.yard(), plan.par)
    and spacing.is_always_clear(plan.yard())
}

// A number that has no luck borrows the washing of the first one that has its par.
fn spare(fresh: Fresh, pause: fn()) -> YardPlan {
  find(fresh, (fresh.number - 1) % fresh.load.pars.size + 1, pause)
    else panic("the first numbers of a load have no yard")
}

fn find(fresh: Fresh, seed: Int, pause: fn()) -> YardPlan? {
  claim if result is some(plan) { is_fit_to_play(fresh, plan) }

  var dice = random.stream(Int(fresh.load), seed)
  for _ in 0..most_settings {
    setting = Setting(edit dice, fresh)
    for _ in 0..drafts_in_a_setting {
      pause()
      draft = drafts.draft(edit dice, fresh, setting)
      if finished(edit dice, draft) is some(plan) and passes(plan) { return plan }
    }
  }

  none
}

fn finished(edit dice: Rng, draft: YardPlan) -> YardPlan? {
  yard = draft.yard()
  string = try scout.string_for(edit dice, yard)
  cloud = try scout.cloud_for(edit dice, Yard { ..yard, string }, draft.par)
  YardPlan { ..draft, string, cloud }
}

fn passes(plan: YardPlan) -> Bool {
  yard = plan.yard()
  has_distinct_names(plan)
    and has_distinct_stripes(yard)
    and spacing.has_room(yard)
    and fairness.is_fair(yard, plan.par)
}

fn has_distinct_names(plan: YardPlan) -> Bool {
  names = plan.lines.flat_map(line => line.1.map(it => it.name()))
  Set.of(names).size == names.size
}

// Where one garment is tacked to another, their stripes could be of the same wool.
fn has_distinct_stripes(yard: Yard) -> Bool {
  stitches = yard.knitting.stitches
  stitches.all(a => stitches.all(b => {
    a.stripe == b.stripe
      or not are_joined(a.cell, b.cell)
      or yard.stripes[a.stripe].wool != yard.stripes[b.stripe].wool
  }))
}
