// The yards that the player can choose from.
import ./fresh { Fresh }
import ./washday

// `index` is a position in washday.plans.
pub type YardChoice = washday(index: Int) | fresh(Fresh)

pub fn YardChoice.from_id(id: Str) -> YardChoice? {
  if washday.plans.find_where(it => it.id == id) is some(index) { return :washday(index) }
  :fresh(try Fresh.from_id(id))
}

// Washday comes to an end, but a load never does.
pub fn YardChoice.next(self) -> YardChoice? {
  match self {
    :washday(index) if index + 1 < washday.plans.size => :washday(index + 1)
    :washday(_) => none
    :fresh(it) => :fresh(it.next())
  }
}
