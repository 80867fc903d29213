// The yards that the player can choose from.
import ./fresh { Fresh }
import ./washday

// `index` is a position in washday.plans.
pub type Place = washday(index: Int) | fresh(Fresh)

pub fn Place.from_id(id: Str) -> Place? {
  if washday.plans.find_where(it => it.id == id) is some(index) { return :washday(index) }
  :fresh(try Fresh.from_id(id))
}

// Washday comes to an end, but a load never does.
pub fn Place.next(self) -> Place? {
  match self {
    :washday(index) if index + 1 < washday.plans.size => :washday(index + 1)
    :washday(_) => none
    :fresh(it) => :fresh(it.next())
  }
}
