// What's remembered between visits.
import json { Json }
import ./levels { Level }

// `best` has the fewest thefts with which each level has been won, by the level's id.
pub data Scores { best: Map<Text, Size> = Map() }
Scores is Json

// The attempt that was under way. It's replayed by the rules, so editing it wins nothing.
pub data Bookmark { level: Text = "", thefts: List<Int> = [] }
Bookmark is Json

pub fn Scores.record(edit self, level: Str, thefts: Size) {
  claim @best.get(level) == min(thefts, (old @best).get(level) else thefts)

  // Playing again can never cost anyone a score.
  claim every id, was in old @best { @best.get(id) is some(now) and now <= was }

  @best[level] = min(thefts, @best.get(level) else thefts)
}

pub fn Scores.stars(self, level: Level) -> Int {
  stars_for(@best.get(level.id) else return 0, level.par)
}

pub const most_stars = 3

pub fn stars_for(thefts: Int, par: Int) -> Int {
  if thefts <= par { most_stars } else if thefts <= par + 2 { 2 } else { 1 }
}

expect [5, 6, 7, 8].map(thefts => stars_for(thefts, 5)) == [3, 2, 2, 1]
