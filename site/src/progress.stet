// What's remembered between visits.
import json { Json }
import ./fresh { Fresh }
import ./game { Game }
import ./levels { Level }
import ./place { Place }
import ./rules

// `best` has the fewest thefts with which each level has been won, by the level's id.
pub data Scores { best: Map<Text, Size> = Map() }
Scores is Json

// The level that's open and the thefts made in it. `others` has the thefts in the rest, by their
// ids, and `restarted` has those that Undo can bring back. They're all replayed by the rules, so
// editing them wins nothing.
pub data Bookmark {
  level: Text = "",
  thefts: List<Int> = [],
  others: Map<Text, List<Int>> = Map(),
  restarted: Map<Text, List<Int>> = Map(),
}

Bookmark is Json

pub fn Bookmark.thefts_in(self, level: Str) -> List<Int> {
  if level == @level { @thefts } else { @others.get(level) else [] }
}

pub fn Bookmark.offer_in(self, level: Str) -> List<Int> { @restarted.get(level) else [] }

pub fn Bookmark.turn_to(edit self, level: Str) {
  claim @level == level

  // Looking at a level never costs anyone an attempt.
  claim every id: Text { @thefts_in(id) == (old self).thefts_in(id) }
  claim identical(@restarted, old @restarted)

  thefts = @thefts_in(level)
  if @thefts.is_empty() { _ = @others.swap_remove(@level) } else { @others[@level] = @thefts }
  _ = @others.swap_remove(level)
  (@level, @thefts) = (level, thefts)
}

pub fn Bookmark.record(edit self, level: Str, thefts: [Int]) {
  claim @level == level and @thefts_in(level) == thefts
  claim every id: Text { id == level or @thefts_in(id) == (old self).thefts_in(id) }

  // An offer ends just when its own level has a theft again, and nothing here revives one.
  claim every id: Text {
    if id == level and not thefts.is_empty() {
      @offer_in(id).is_empty()
    } else {
      @offer_in(id) == (old self).offer_in(id)
    }
  }

  @turn_to(level)
  @thefts = thefts
  if not thefts.is_empty() { _ = @restarted.swap_remove(level) }
}

// Clears a level, and offers to bring back the attempt that it had.
pub fn Bookmark.restart(edit self, level: Str, attempt: [Int]) {
  claim @level == level and @thefts_in(level).is_empty() and @offer_in(level) == attempt
  claim every id: Text { id == level or @thefts_in(id) == (old self).thefts_in(id) }
  claim every id: Text { id == level or @offer_in(id) == (old self).offer_in(id) }

  @record(level, [])
  @restarted[level] = attempt
}

// The game that Undo leads to, if there's anything to take back. `game` is the one on show.
pub fn Bookmark.after_undo(self, level: Str, game: Game) -> Game? {
  claim if not game.thefts.is_empty() { identical(result, some(game.undone())) }
  claim if game.thefts.is_empty() and @offer_in(level).is_empty() { result is none }

  if not game.thefts.is_empty() { return game.undone() }
  attempt = Game.replay(game.yard, @offer_in(level))
  if attempt.thefts.is_empty() { none } else { attempt }
}

// Restart and then Undo gives back the very position that the player had, thefts and all.
pub proof fn undo_takes_back_a_restart(saved: Bookmark, level: Str, left: Game, undone: Game?) {
  require not left.thefts.is_empty() and saved.offer_in(level) == left.thefts
  require identical(saved.after_undo(level, Game(left.yard)), undone)
  claim identical(undone, some(left))
}

// A bookmark for a level that doesn't exist opens the first.
pub fn Bookmark.place(self) -> Place { Place.from_id(@level) else :washday(0) }

pub fn Bookmark.resume(self, level: Level) -> Game {
  Game.replay(level.yard(), @thefts_in(level.id))
}

// These are the steps of a reload, which gives back the very position that the player had.
pub proof fn a_bookmark_reads_back(saved: Bookmark) {
  claim json.try_decode<Bookmark>(json.encode(saved)) == some(saved)
}

pub proof fn a_bookmark_finds_its_level(saved: Bookmark, index: Int) {
  require 0 <= index < levels.all.size and saved.level == levels.all[index].id
  claim saved.place() == :washday(index)
}

pub proof fn a_bookmark_finds_its_fresh_yard(saved: Bookmark, fresh: Fresh) {
  require saved.level == fresh.id()
  claim saved.place() == :fresh(fresh)
}

pub proof fn a_bookmark_restores_its_game(
  saved: Bookmark,
  level: Level,
  left: Game,
  resumed: Game,
) {
  require identical(left.yard, Frozen.of(level.yard())) and saved.thefts_in(level.id) == left.thefts
  require identical(saved.resume(level), resumed)
  claim identical(resumed, left)
}

// However a bookmark was edited, it's followed up to the first theft that the rules refuse.
pub proof fn a_bookmark_is_followed(saved: Bookmark, level: Level, resumed: Game) {
  require identical(saved.resume(level), resumed)
  claim identical(resumed.yard, Frozen.of(level.yard()))
  claim saved.thefts_in(level.id).starts_with(resumed.thefts)
  claim if saved.thefts_in(level.id).get(resumed.thefts.size) is some(next) {
    not rules.may_pull(resumed.yard, resumed.fates, next)
  }
}

pub fn Scores.record(edit self, level: Str, thefts: Size) {
  claim @best.get(level) == min(thefts, (old @best).get(level) else thefts)

  // Playing again can never cost anyone a score.
  claim every id, was in old @best { @best.get(id) is some(now) and now <= was }

  // A win in one level earns nothing in another.
  claim every id: Text { id == level or @best.get(id) == (old @best).get(id) }

  @best[level] = min(thefts, @best.get(level) else thefts)
}

pub fn Scores.stars(self, level: Level) -> Int {
  stars_for(@best.get(level.id) else return 0, level.par)
}

pub fn Scores.fresh_stars(self, fresh: Fresh) -> Int {
  stars_for(@best.get(fresh.id()) else return 0, fresh.par())
}

pub fn Scores.fresh_wins(self) -> Int { @best.count((id, _) => Fresh.from_id(id) is not none) }

pub const most_stars = 3

pub fn stars_for(thefts: Int, par: Int) -> Int {
  if thefts <= par { most_stars } else if thefts <= par + 2 { 2 } else { 1 }
}

expect [5, 6, 7, 8].map(thefts => stars_for(thefts, 5)) == [3, 2, 2, 1]
