import test_tabs { BrowserTab, css, open_tab }
import ./steps { figures, go_to_yard, settle, steal }

with test_tabs

fn advice_in(tab: BrowserTab) -> Text {
  tab.click("Hint")
  settle(tab)
  tab.texts(css(".advice")).join("")
}

test "a hint gives the stripe's color" {
  expect advice_in(open_tab("/"))
    == "“Try the navy pullover, red yoke. The cloud is 3 thefts away.”"
}

test "following the hints wins at par" {
  set_time_limit(2m)
  tab = open_tab("/")
  go_to_yard(tab, 2)
  for remaining in ["4 thefts", "3 thefts", "2 thefts", "1 theft"] {
    expect advice_in(tab).ends_with("The cloud is {remaining} away.”")
    expect tab.count(css(".thread.hinted")) == 1
    tab.click(css(".choice.hinted"))
    settle(tab)
    expect tab.count(css(".hinted")) == 0
  }

  expect tab.is_visible("4 thefts. It can’t be done in fewer.") and tab.is_disabled("Hint")
}

test "a hint that's still being worked out is dropped when the yard changes" {
  tab = open_tab("/")
  go_to_yard(tab, 3)
  tab.click("Hint")
  expect tab.is_visible("“Let me count my stitches…”")
  go_to_yard(tab, 1)
  settle(tab)
  expect tab.count(css(".advice, .hinted")) == 0
}

test "the hardest yard gets a hint from its start" {
  set_time_limit(2m)
  tab = open_tab("/")
  go_to_yard(tab, 9)
  expect advice_in(tab).ends_with("The cloud is 10 thefts away.”")
}

test "a hint warns of a dead end before the player runs out of wool" {
  tab = open_tab("/")
  go_to_yard(tab, 4)
  steal(tab, ["Teal sock, foot", "Orange jersey, brown yoke", "Green shawl, edge"])
  expect advice_in(tab) == "“You can’t get there from here, dear. Undo a little.”"
  loop {
    safe = tab.texts(css(".choice:not(:has(.danger)) .name"))
    if safe.is_empty() { break }
    steal(tab, safe[..1])
  }

  expect tab.is_visible("Out of wool")
}
