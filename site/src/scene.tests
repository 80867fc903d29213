import test_tabs { css, open_tab }
import ./first_yard { red_yoke }
import ./steps { go_to_yard, steal }

with test_tabs

test "the first yard has a cardigan, a pullover and a sweater on one line" {
  tab = open_tab("/")
  expect tab.count(css(".stitch")) == 72 + 53 + 51
  expect tab.count(css(".pin")) == 2 + 4 + 2

  // Those 176 stitches pull the middle of the line down by 52.
  expect tab.attribute(css(".rope"), "d") == "M108 385Q540 491 972 390"
}

test "a thread is drawn where it hangs, and rises with its line" {
  tab = open_tab("/")
  expect tab.count(css(`.thread[transform="translate(351 545)"]`)) == 1
  steal(tab, [red_yoke])
  expect tab.count(css(`.thread[transform="translate(351 535)"]`)) == 1
}

test "cream threads get the dark halo, and the red ones beside them don't" {
  tab = open_tab("/")
  go_to_yard(tab, 9)
  expect tab.count(css(".thread.ready")) == 4 and tab.count(css(".thread.ready.pale")) == 2
  steal(tab, ["Blue pullover, cream ribs"])
  expect tab.count(css(".thread.pale")) == tab.texts(css(".name")).count(it => it.contains("cream"))
}
