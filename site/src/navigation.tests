import clock { FakeClock }
import test_tabs { css, open_tab, wait }
import ./first_yard { first_route, red_hem, red_yoke }
import ./steps {
  card_stars, choose_load, eighth_of_january, figures, follow_hints, go_to_fresh_washing,
  go_to_yard, heading, open_page, settle, steal, thefts_shown, waiting, washday_stars,
}

with Clock = FakeClock { ms: eighth_of_january }, test_tabs

test "fresh washing starts with today's light load, and a reload or a new tab comes back to it" {
  tab = open_page()
  go_to_fresh_washing(tab)
  expect heading(tab) == "Light load No. 8" and tab.count(css(".rope")) == 1
  follow_hints(tab, 1)
  before = tab.screen()
  tab.reload()
  expect tab.is_visible(waiting) and heading(tab) == "Light load No. 8"
  settle(tab)
  expect tab.screen() == before and not tab.is_visible(waiting)
  other = open_tab("/")
  settle(other)
  expect other.screen() == before and thefts_shown(other) == "1"
}

test "during the wait, the sky is the last yard's, and the heading is the new one's" {
  tab = open_page()
  go_to_yard(tab, 9)
  tab.click("Fresh washing")
  expect tab.is_visible(waiting) and tab.count(css(".scene.sky-night")) == 1
  expect tab.count(css(".stitch, .kite, .cloud")) == 0
  expect heading(tab) == "Light load No. 8" and tab.address() == "/?yard=light-8"
  settle(tab)
  expect tab.count(css(".scene.sky-noon")) == 1 and figures(tab) == "38 70 0 4"
}

test "a link's wait has no game in it, even if the tab had won one" {
  set_time_limit(2m)
  tab = open_page()
  steal(tab, first_route)
  expect tab.is_visible("Lovely, dear.")
  tab.visit("/?yard=heavy-8")
  for key in ["u", "r", "h"] {
    expect tab.is_visible(waiting) and tab.count(css(".scene.sky-morning")) == 1
    expect tab.count(css(".ending")) == 0
    tab.press(key)
  }

  settle(tab)
  expect figures(tab) == "27 81 0 8" and tab.count(css(".advice, .hinted, .offer")) == 0
  expect tab.is_visible("0 fresh yards won")
  go_to_yard(tab, 1)
  expect tab.is_visible("The kite has its cloud!") and figures(tab) == "70 69 3 3"
  expect card_stars(tab) == 3 and washday_stars(tab) == 3
}

test "during the wait, the last yard can't be seen, undone, restarted or hinted at" {
  tab = open_page()
  steal(tab, [red_yoke])
  tab.click("Fresh washing")
  expect tab.is_visible(waiting) and figures(tab) == "" and tab.count(css(".stitch, .choice")) == 0
  expect ["Undo", "Restart", "Hint"].all(it => tab.is_disabled(it))
  tab.press(each("u", "r", "h"))
  expect tab.count(css(".advice, .offer")) == 0
  go_to_yard(tab, 1)
  wait(10s)
  expect heading(tab) == "The First Thread" and figures(tab) == "53 69 1 3"
}

test "the last choice wins, and R does nothing during the wait" {
  tab = open_page()
  steal(tab, [red_yoke])
  go_to_fresh_washing(tab)
  follow_hints(tab, 1)
  tab.click(css(".loads span", text: "Heavy"))
  expect tab.is_visible(waiting)
  tab.press("r")
  go_to_yard(tab, 1)
  wait(10s)
  expect heading(tab) == "The First Thread" and figures(tab) == "53 69 1 3"
  go_to_fresh_washing(tab)
  expect heading(tab) == "Light load No. 8" and thefts_shown(tab) == "1"
  tab.click(css(".loads span", text: "Heavy"))
  choose_load(tab, "Full")
  wait(10s)
  expect heading(tab) == "Full load No. 8" and figures(tab).ends_with(" 0 6")
}

test "a wait that's called off keeps the tab's offer, even if another tab has played there" {
  tab = open_page()
  steal(tab, [red_yoke])
  tab.press("r")
  steal(open_tab("/"), [red_hem])
  tab.click("Fresh washing")
  tab.press("u")
  expect tab.count(css(".offer")) == 0
  go_to_yard(tab, 1)
  expect figures(tab) == "40 69 0 3" and tab.is_visible("Restarted. Undo will bring back 1 theft.")
}

test "two tabs wait for and play their own fresh yards, and each remembers its own last one" {
  set_time_limit(2m)
  (one, other) = (open_tab("/?yard=light-1"), open_tab("/?yard=full-1"))
  settle(one)
  settle(other)
  for tab in [one, other, one] { follow_hints(tab, 1) }

  for (tab, title, thefts) in [(one, "Light load No. 1", "2"), (other, "Full load No. 1", "1")] {
    go_to_yard(tab, 1)
    expect figures(tab) == "40 69 0 3"
    go_to_fresh_washing(tab)
    expect heading(tab) == title and thefts_shown(tab) == thefts
  }
}

test "an arrow key on the row of yards doesn't cost the player an attempt" {
  tab = open_tab("/")
  steal(tab, [red_yoke])
  tab.press_in(css(`[aria-selected="true"]`), "right")
  expect figures(tab) == "37 74 0 4"
  tab.press("left")
  expect figures(tab) == "53 69 1 3"
}
