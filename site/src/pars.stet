// What "It can't be done in fewer" means. The searches are too long for the build to make, so a
// test asks is_par about each yard.
import ./game { Game }
import ./rules
import ./search
import ./yard { Yard }

pub spec fn is_won_by(yard: Yard, route: [Int]) -> Bool {
  rules.is_legal(yard, route) and rules.is_won(yard, rules.fates_after(yard, route))
}

// The yard can be won with this many thefts, and not with fewer.
pub spec fn is_fewest(yard: Yard, thefts: Int) -> Bool {
  (any route: List<Int> { is_won_by(yard, route) and route.size == thefts })
    and every route: List<Int> {
      if is_won_by(yard, route) { route.size >= thefts }
    }
}

pub fn is_par(yard: Yard, thefts: Int) -> Bool {
  claim result == is_fewest(yard, thefts)

  start = Game(yard)
  prove every route: List<Int> { search.is_win(start, route) == is_won_by(yard, route) }
  search.solve(start) is :win(end) and end.thefts.size == thefts
}

// Like is_par, but it gives up and says no once it has looked at this many positions.
pub fn confirms_par(yard: Yard, thefts: Int, positions: Int) -> Bool {
  claim if result { is_fewest(yard, thefts) }

  start = Game(yard)
  prove every route: List<Int> { search.is_win(start, route) == is_won_by(yard, route) }
  var looking = search.Search(start)
  for _ in 0..positions {
    if looking.step() is some(finding) { return finding is :win(end) and end.thefts.size == thefts }
    if looking.is_beyond(thefts) { break }
  }

  false
}
