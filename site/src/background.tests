import test_tabs { css }
import ./fresh { Fresh, Load }
import ./game { Game }
import ./maker
import ./steps { figures, open_page }
import ./threads

with test_tabs

// The test's own copy is made by native code, and the page's by JavaScript.
test "the page shows the very yard that the maker's tests look at" {
  set_time_limit(2m)
  wanted = Fresh { load: Load.all[each(0..3)], number: 999_999 }
  plan = maker.make(wanted)
  tab = open_page(address: "/?yard={wanted.id()}", zone: "Asia/Tokyo")
  expect figures(tab).starts_with("{plan.string} ") and figures(tab).ends_with(" 0 {plan.par}")
  expect tab.attribute(css(".sky-{plan.sky.name} g:has(> .cloud)"), "transform")
    == "translate({plan.cloud.x} {plan.cloud.y})"
  loose = threads.survey(Game(plan.yard()))
  expect tab.texts(css(".name")).sorted() == loose.map(it => it.name).sorted()
  for it in loose {
    expect tab.count(css(".thread[transform='translate({it.at.x} {it.at.y})']")) == 1
  }
}
