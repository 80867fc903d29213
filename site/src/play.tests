import test_tabs { css, open_tab }
import ./first_yard { mustard_sleeve, red_hem, red_yoke }
import ./samples { names_of_thefts, shortest_win }
import ./steps { fallen, figures, steal }
import ./washday

with test_tabs

test "a theft lengthens the string, drops what hung below, and lifts the line" {
  tab = open_tab("/")
  steal(tab, [red_yoke])
  expect figures(tab) == "53 69 1 3" and tab.is_visible("The cloud is 16 lengths out of reach.")
  expect tab.attribute(css(".limit"), "r") == "{53 * 8}"
  expect tab.attribute(css(".string + .string"), "stroke-dasharray") == "0 40 13 53"
  expect fallen(tab) == 28 and tab.count(css(".is-hanging")) == 135
  expect tab.attribute(css(".rope"), "d") == "M108 385Q540 467 972 390"
}

test "Undo takes back one theft, and Restart takes back all of them" {
  tab = open_tab("/")
  expect tab.is_disabled("Undo") and tab.is_disabled("Restart")
  steal(tab, [red_hem, mustard_sleeve, red_yoke])
  tab.click("Undo")
  expect figures(tab) == "52 69 2 3" and fallen(tab) == 0
  tab.click("Restart")
  expect figures(tab) == "40 69 0 3" and tab.count(css(".is-hanging")) == 176
}

test "the whole washday can be played at par" {
  set_time_limit(5m)
  tab = open_tab("/")
  for index, plan in washday.plans {
    if index > 0 { tab.click("Next yard") }
    steal(tab, names_of_thefts(shortest_win(plan.yard())))
  }

  expect tab.is_visible("Washday is over, with 27 of 27 stars.")
}
