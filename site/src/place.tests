import clock { FakeClock }
import test_tabs { css, open_tab, role, wait }
import ./first_yard { red_hem, red_yoke }
import ./game { Game }
import ./maker
import ./steps {
  eighth_of_january, figures, follow_hints, go_to_fresh_washing, go_to_yard, heading, open_page,
  settle, steal, thefts_shown, waiting,
}
import ./threads

with Clock = FakeClock { ms: eighth_of_january }, test_tabs

test "fresh washing starts with today's light load, and a reload or a new tab comes back to it" {
  tab = open_page()
  go_to_fresh_washing(tab)
  expect heading(tab) == "Light load No. 8" and tab.count(css(".rope")) == 1
  follow_hints(tab, 1)
  before = tab.screen()
  tab.reload()
  expect tab.is_visible(waiting) and heading(tab) == "Light load No. 8"
  settle(tab)
  expect tab.screen() == before and not tab.is_visible(waiting)
  other = open_tab("/")
  settle(other)
  expect other.screen() == before and thefts_shown(other) == "1"
}

test "during the wait, the last yard can't be seen, undone, restarted or hinted at" {
  tab = open_page()
  steal(tab, [red_yoke])
  tab.click("Fresh washing")
  expect tab.is_visible(waiting) and figures(tab) == "" and tab.count(css(".stitch, .choice")) == 0
  expect ["Undo", "Restart", "Hint"].all(it => tab.is_disabled(it))
  tab.press(each("u", "r", "h"))
  expect tab.count(css(".advice, .offer")) == 0
  go_to_yard(tab, 1)
  wait(10s)
  expect heading(tab) == "The First Thread" and figures(tab) == "53 69 1 3"
}

test "a wait that's called off keeps the tab's offer, even if another tab has played there" {
  tab = open_page()
  steal(tab, [red_yoke])
  tab.press("r")
  steal(open_tab("/"), [red_hem])
  tab.click("Fresh washing")
  tab.press("u")
  expect tab.count(css(".offer")) == 0
  go_to_yard(tab, 1)
  expect figures(tab) == "40 69 0 3" and tab.is_visible("Restarted. Undo will bring back 1 theft.")
}

test "the last of the nine offers fresh washing, whose stars aren't washday's" {
  set_time_limit(5m)
  tab = open_page()
  go_to_fresh_washing(tab)
  follow_hints(tab, 4)
  go_to_yard(tab, 9)
  follow_hints(tab, 10)
  expect tab.is_visible("Washday is over, with 3 of 27 stars.")
  tab.click(role(:button, "Fresh washing"))
  settle(tab)
  expect heading(tab) == "Light load No. 8"
    and tab.is_visible("4 thefts. It can’t be done in fewer.")
}

// The test's own copy is made by native code, and the page's by JavaScript.
test "the page shows the very yard that the maker's tests look at" {
  set_time_limit(2m)
  wanted = Fresh { load: fresh.Load.all[each(0..3)], number: 999_999 }
  level = maker.make(wanted)
  tab = open_page(address: "/?yard={wanted.id()}", zone: "Asia/Tokyo")
  expect figures(tab).starts_with("{level.string} ") and figures(tab).ends_with(" 0 {level.par}")
  expect tab.attribute(css(".sky-{level.sky.name} g:has(> .cloud)"), "transform")
    == "translate({level.cloud.x} {level.cloud.y})"
  loose = threads.survey(Game(level.yard()))
  expect tab.texts(css(".name")).sorted() == loose.map(it => it.name).sorted()
  for it in loose {
    expect tab.count(css(".thread[transform='translate({it.at.x} {it.at.y})']")) == 1
  }
}

test "two tabs wait for and play their own fresh yards, and each remembers its own last one" {
  set_time_limit(2m)
  (one, other) = (open_tab("/?yard=light-1"), open_tab("/?yard=full-1"))
  settle(one)
  settle(other)
  for tab in [one, other, one] { follow_hints(tab, 1) }

  for (tab, title, thefts) in [(one, "Light load No. 1", "2"), (other, "Full load No. 1", "1")] {
    go_to_yard(tab, 1)
    expect figures(tab) == "40 69 0 3"
    go_to_fresh_washing(tab)
    expect heading(tab) == title and thefts_shown(tab) == thefts
  }
}

test "fresh washing survives someone who presses things at random" {
  set_time_limit(5m)
  open_page(address: "/?yard=light-8").run_random_steps(60)
}
