// What's remembered between visits.
import json { Json }
import ./game { Game }
import ./levels { Level }

// `best` has the fewest thefts with which each level has been won, by the level's id.
pub data Scores { best: Map<Text, Size> = Map() }
Scores is Json

// The attempt that was under way. It's replayed by the rules, so editing it wins nothing.
pub data Bookmark { level: Text = "", thefts: List<Int> = [] }
Bookmark is Json

pub fn Bookmark.of(level: Level, game: Game) -> Bookmark {
  Bookmark { level: level.id, thefts: game.thefts }
}

// A bookmark for a level that doesn't exist opens the first.
pub fn Bookmark.level_index(self) -> Int { levels.all.find_where(it => it.id == @level) else 0 }

pub fn Bookmark.resume(self, level: Level) -> Game {
  if @level == level.id { Game.replay(level.yard(), @thefts) } else { Game(level.yard()) }
}

// These three are the steps of a reload, which gives back the very position that the player had.
pub proof fn a_bookmark_reads_back(saved: Bookmark) {
  claim json.try_decode<Bookmark>(json.encode(saved)) == some(saved)
}

pub proof fn a_bookmark_finds_its_level(index: Int, game: Game) {
  require 0 <= index < levels.all.size
  claim Bookmark.of(levels.all[index], game).level_index() == index
}

pub proof fn a_bookmark_restores_its_game(level: Level, left: Game, resumed: Game) {
  require identical(left.yard, Frozen.of(level.yard()))
  require identical(Bookmark.of(level, left).resume(level), resumed)
  claim identical(resumed, left)
}

pub fn Scores.record(edit self, level: Str, thefts: Size) {
  claim @best.get(level) == min(thefts, (old @best).get(level) else thefts)

  // Playing again can never cost anyone a score.
  claim every id, was in old @best { @best.get(id) is some(now) and now <= was }

  @best[level] = min(thefts, @best.get(level) else thefts)
}

pub fn Scores.stars(self, level: Level) -> Int {
  stars_for(@best.get(level.id) else return 0, level.par)
}

pub const most_stars = 3

pub fn stars_for(thefts: Int, par: Int) -> Int {
  if thefts <= par { most_stars } else if thefts <= par + 2 { 2 } else { 1 }
}

expect [5, 6, 7, 8].map(thefts => stars_for(thefts, 5)) == [3, 2, 2, 1]
