// Restart, and the offer to take it back.
import json
import test_tabs { BrowserTab, css, open_tab, wait }
import ./first_yard { cardigan_hem, first_route, red_hem, red_yoke }
import ./samples { stripe_in }
import ./steps { figures, go_to_yard, settle, steal, washday_stars }

with test_tabs

fn offer(tab: BrowserTab) -> Text? { tab.texts(css(".offer")).first() }

fn undo(tab: BrowserTab) -> Text {
  expect tab.is_enabled("Undo")
  tab.press("u")
  figures(tab)
}

fn has_nothing_to_undo(tab: BrowserTab) -> Bool {
  before = figures(tab)
  tab.press("u")
  tab.is_disabled("Undo") and offer(tab) is none and figures(tab) == before
}

test "the offer outlasts more presses of R, a hint, another yard and a reload" {
  tab = open_tab("/")
  steal(tab, first_route[..2])
  for key in ["r", "r", "h"] { tab.press(key) }

  settle(tab)
  expect figures(tab) == "40 69 0 3" and tab.count(css(".advice")) == 1
  expect offer(tab) == "Restarted. Undo will bring back 2 thefts."
  go_to_yard(tab, 2)
  expect has_nothing_to_undo(tab)
  go_to_yard(tab, 1)
  tab.reload()
  expect offer(tab) == "Restarted. Undo will bring back 2 thefts."
  expect undo(tab) == "64 69 2 3" and offer(tab) is none
  expect undo(tab) == "53 69 1 3"
  expect undo(tab) == "40 69 0 3" and has_nothing_to_undo(tab)
}

test "a won game comes back won, and its stars never go" {
  tab = open_tab("/")
  steal(tab, first_route)
  won = tab.screen()
  tab.click("Restart")
  expect figures(tab) == "40 69 0 3" and washday_stars(tab) == 3
  tab.click("Undo")
  expect figures(tab) == "70 69 3 3" and tab.is_visible("The kite has its cloud!")
  expect tab.screen() == won
}

test "a spoiled game comes back spoiled, even if it was restarted in mid-flight" {
  tab = open_tab("/")
  tab.click("{cardigan_hem} ruins the cardigan +7")
  wait(300ms)
  tab.press("r")
  expect undo(tab) == "47 69 1 3" and tab.is_visible("Oh, the cardigan!")
}

test "a new theft ends the offer for good" {
  tab = open_tab("/")
  steal(tab, [red_yoke])
  tab.click("Restart")
  expect offer(tab) == "Restarted. Undo will bring back 1 theft."
  steal(tab, [red_hem])
  expect figures(tab) == "47 69 1 3" and offer(tab) is none
  expect undo(tab) == "40 69 0 3" and has_nothing_to_undo(tab)
  tab.reload()
  expect has_nothing_to_undo(tab)
}

test "each yard has its own offer" {
  tab = open_tab("/")
  steal(tab, first_route[..2])
  tab.press("r")
  go_to_yard(tab, 2)
  steal(tab, ["Orange shawl, brown upper band"])
  tab.press("r")
  go_to_yard(tab, 1)
  expect undo(tab) == "64 69 2 3"
  go_to_yard(tab, 2)
  expect undo(tab) == "46 74 1 4"
}

test "an offer is its own tab's, and lasts until that tab takes up another's attempt" {
  one = open_tab("/")
  steal(one, first_route[..2])
  one.press("r")
  other = open_tab("/")
  expect figures(other) == "40 69 0 3" and has_nothing_to_undo(other)
  steal(other, [red_hem])
  one.reload()
  expect offer(one) == "Restarted. Undo will bring back 2 thefts."
  go_to_yard(one, 2)
  go_to_yard(one, 1)
  expect figures(one) == "47 69 1 3" and offer(one) is none
  expect undo(one) == "40 69 0 3" and has_nothing_to_undo(one)
}

test "an attempt that's brought back is the one that a new tab takes up" {
  tab = open_tab("/")
  steal(tab, first_route[..2])
  tab.press("r")
  expect undo(tab) == "64 69 2 3" and figures(open_tab("/")) == "64 69 2 3"
}

test "Undo takes back a Restart even when nothing can be saved" {
  tab = open_tab("/")
  tab.set_storage_full(true)
  steal(tab, first_route[..2])
  tab.press("r")
  expect undo(tab) == "64 69 2 3"
}

test "an edited offer counts only the thefts that the rules allow" {
  tab = open_tab("/")
  thefts = json.encode([red_hem, red_hem, red_yoke].map(it => stripe_in(1, it)))
  edited = `{"level":"first-thread","restarted":{"first-thread":` + thefts + `,"hem-first":[-1]}}`
  tab.store(:session, "own-bookmark", edited)
  tab.reload()
  expect offer(tab) == "Restarted. Undo will bring back 1 theft." and undo(tab) == "47 69 1 3"
  go_to_yard(tab, 2)
  expect has_nothing_to_undo(tab)
}
