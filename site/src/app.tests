import clock { FakeClock }
import test_tabs { css, open_tab }
import ./first_yard { mustard_sleeve, red_hem, red_yoke }
import ./steps { eighth_of_january, figures, open_page, settle, steal }

with Clock = FakeClock { ms: eighth_of_january }, test_tabs

test "the keys do what the help says, and rest while it's open" {
  tab = open_tab("/")
  steal(tab, [red_hem, mustard_sleeve, red_yoke])
  tab.press("?")
  expect tab.is_visible("Let’s fly")
  tab.press("r")
  tab.press("escape")
  tab.press("u")
  expect figures(tab) == "52 69 2 3"
  tab.press("r")
  tab.press("u")
  expect figures(tab) == "52 69 2 3"
  tab.press("r")
  tab.press("h")
  settle(tab)
  expect figures(tab) == "40 69 0 3" and tab.count(css(".choice.hinted")) == 1
}

test "the page survives someone who presses things at random" {
  set_time_limit(3m)
  tab = open_tab("/")
  tab.set_frame_rate(2)
  tab.run_random_steps(60)
}

test "fresh washing survives someone who presses things at random" {
  set_time_limit(5m)
  open_page(address: "/?yard=light-8").run_random_steps(60)
}
