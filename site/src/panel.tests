import test_tabs { BrowserTab, css, open_blank_tab, open_tab }

with test_tabs

// The forecasts that show as the Tab key goes through the whole panel.
fn tags_by_keyboard(tab: BrowserTab) -> List<Text> {
  var tags = List<Text>()
  tab.focus("Hint")
  for _ in 0..=tab.count(css(".thread")) {
    tab.press("tab")
    tags.append(tab.texts(css(".tag")))
  }

  tags
}

test "the keyboard can find out why a thread can't be pulled" {
  tags = tags_by_keyboard(open_tab("/"))
  expect tags.has("Grandmother’s cardigan, chest 12 lengths out of reach")
  expect tags.has("Navy pullover, waist behind the navy pullover")
}
