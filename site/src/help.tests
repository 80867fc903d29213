import test_tabs { css, open_tab }

with test_tabs

test "the help explains giving back" {
  tab = open_tab("/")
  tab.click("How to play")
  expect tab.has_text(css("dialog"), "Give a stripe back by pressing it under “Stolen so far”")
}

test "the help explains fresh washing" {
  tab = open_tab("/")
  tab.click("How to play")
  expect tab.has_text(css("dialog"), "Fresh washing has a Light, a Full and a Heavy load")
}
