// What's remembered between visits.
import json { Json }
import ./fresh { Fresh }
import ./game { Game }
import ./yard_choice { YardChoice }
import ./rules
import ./washday
import ./yard_plan { YardPlan }

// `best` has the fewest thefts with which each yard has been won, by the yard's id.
pub data Scores { best: Map<Text, Size> = Map() }
Scores is Json

// The yard that's open and the thefts made in it. `level` is that yard's id, under the name that
// it's saved by. `others` has the thefts in the rest, by their ids, and `restarted` has those that
// Undo can bring back. They're all replayed by the rules, so editing them wins nothing.
pub data Bookmark {
  level: Text = "",
  thefts: List<Int> = [],
  others: Map<Text, List<Int>> = Map(),
  restarted: Map<Text, List<Int>> = Map(),
}

Bookmark is Json

pub fn Bookmark.thefts_in(self, yard_id: Str) -> List<Int> {
  if yard_id == @level { @thefts } else { @others.get(yard_id) else [] }
}

pub fn Bookmark.offer_in(self, yard_id: Str) -> List<Int> { @restarted.get(yard_id) else [] }

pub fn Bookmark.turn_to(edit self, yard_id: Str) {
  claim @level == yard_id

  // Looking at a yard never costs anyone an attempt.
  claim every id: Text { @thefts_in(id) == (old self).thefts_in(id) }
  claim identical(@restarted, old @restarted)

  thefts = @thefts_in(yard_id)
  if @thefts.is_empty() { _ = @others.swap_remove(@level) } else { @others[@level] = @thefts }
  _ = @others.swap_remove(yard_id)
  (@level, @thefts) = (yard_id, thefts)
}

pub fn Bookmark.record(edit self, yard_id: Str, thefts: [Int]) {
  claim @level == yard_id and @thefts_in(yard_id) == thefts
  claim every id: Text { id == yard_id or @thefts_in(id) == (old self).thefts_in(id) }

  // An offer ends just when its own yard has a theft again, and nothing here revives one.
  claim every id: Text {
    if id == yard_id and not thefts.is_empty() {
      @offer_in(id).is_empty()
    } else {
      @offer_in(id) == (old self).offer_in(id)
    }
  }

  @turn_to(yard_id)
  @thefts = thefts
  if not thefts.is_empty() { _ = @restarted.swap_remove(yard_id) }
}

// Clears a yard, and offers to bring back the attempt that it had.
pub fn Bookmark.restart(edit self, yard_id: Str, attempt: [Int]) {
  claim @level == yard_id and @thefts_in(yard_id).is_empty() and @offer_in(yard_id) == attempt
  claim every id: Text { id == yard_id or @thefts_in(id) == (old self).thefts_in(id) }
  claim every id: Text { id == yard_id or @offer_in(id) == (old self).offer_in(id) }

  @record(yard_id, [])
  @restarted[yard_id] = attempt
}

// The game that Undo leads to, if there's anything to take back. `game` is the one on show.
pub fn Bookmark.after_undo(self, yard_id: Str, game: Game) -> Game? {
  claim if not game.thefts.is_empty() { identical(result, some(game.undone())) }
  claim if game.thefts.is_empty() and @offer_in(yard_id).is_empty() { result is none }

  if not game.thefts.is_empty() { return game.undone() }
  attempt = Game.replay(game.yard, @offer_in(yard_id))
  if attempt.thefts.is_empty() { none } else { attempt }
}

// Restart and then Undo gives back the very position that the player had, thefts and all.
pub proof fn undo_takes_back_a_restart(saved: Bookmark, yard_id: Str, left: Game, undone: Game?) {
  require not left.thefts.is_empty() and saved.offer_in(yard_id) == left.thefts
  require identical(saved.after_undo(yard_id, Game(left.yard)), undone)
  claim identical(undone, some(left))
}

// A bookmark for a yard that doesn't exist opens the first.
pub fn Bookmark.chosen_yard(self) -> YardChoice { YardChoice.from_id(@level) else :washday(0) }

pub fn Bookmark.resume(self, plan: YardPlan) -> Game {
  Game.replay(plan.yard(), @thefts_in(plan.id))
}

// These are the steps of a reload, which gives back the very position that the player had.
pub proof fn a_bookmark_reads_back(saved: Bookmark) {
  claim json.try_decode<Bookmark>(json.encode(saved)) == some(saved)
}

pub proof fn a_bookmark_finds_its_yard(saved: Bookmark, index: Int) {
  require 0 <= index < washday.plans.size and saved.level == washday.plans[index].id
  claim saved.chosen_yard() == :washday(index)
}

pub proof fn a_bookmark_finds_its_fresh_yard(saved: Bookmark, fresh: Fresh) {
  require saved.level == fresh.id()
  claim saved.chosen_yard() == :fresh(fresh)
}

pub proof fn a_bookmark_restores_its_game(
  saved: Bookmark,
  plan: YardPlan,
  left: Game,
  resumed: Game,
) {
  require identical(left.yard, Frozen.of(plan.yard())) and saved.thefts_in(plan.id) == left.thefts
  require identical(saved.resume(plan), resumed)
  claim identical(resumed, left)
}

// However a bookmark was edited, it's followed up to the first theft that the rules refuse.
pub proof fn a_bookmark_is_followed(saved: Bookmark, plan: YardPlan, resumed: Game) {
  require identical(saved.resume(plan), resumed)
  claim identical(resumed.yard, Frozen.of(plan.yard()))
  claim saved.thefts_in(plan.id).starts_with(resumed.thefts)
  claim if saved.thefts_in(plan.id).get(resumed.thefts.size) is some(next) {
    not rules.may_pull(resumed.yard, resumed.fates, next)
  }
}

pub fn Scores.record(edit self, yard_id: Str, thefts: Size) {
  claim @best.get(yard_id) == min(thefts, (old @best).get(yard_id) else thefts)

  // Playing again can never cost anyone a score.
  claim every id, was in old @best { @best.get(id) is some(now) and now <= was }

  // A win in one yard earns nothing in another.
  claim every id: Text { id == yard_id or @best.get(id) == (old @best).get(id) }

  @best[yard_id] = min(thefts, @best.get(yard_id) else thefts)
}

pub fn Scores.stars(self, plan: YardPlan) -> Int {
  stars_for(@best.get(plan.id) else return 0, plan.par)
}

pub fn Scores.fresh_stars(self, fresh: Fresh) -> Int {
  stars_for(@best.get(fresh.id()) else return 0, fresh.par())
}

pub fn Scores.fresh_wins(self) -> Int { @best.count((id, _) => Fresh.from_id(id) is not none) }

pub const most_stars = 3

pub fn stars_for(thefts: Int, par: Int) -> Int {
  if thefts <= par { most_stars } else if thefts <= par + 2 { 2 } else { 1 }
}

expect [5, 6, 7, 8].map(thefts => stars_for(thefts, 5)) == [3, 2, 2, 1]
