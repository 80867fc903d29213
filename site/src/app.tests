import test_tabs { css, open_tab }

with test_tabs

test "the first yard has a cardigan, a pullover and a sweater on one line" {
  tab = open_tab("/")
  expect tab.count(css(".stitch")) == 72 + 53 + 51
  expect tab.count(css(".pin")) == 2 + 4 + 2

  // Those 176 stitches pull the middle of the line down by 52.
  expect tab.attribute(css(".rope"), "d") == "M108 385Q540 491 972 390"
}
