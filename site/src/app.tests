import test_tabs { css, open_tab, wait }
import ./first_yard { cardigan_hem, first_route, mustard_sleeve, red_hem, red_yoke }
import ./steps { fallen, figures, go_to_yard, settle, steal }

with test_tabs

test "the first yard has a cardigan, a pullover and a sweater on one line" {
  tab = open_tab("/")
  expect tab.count(css(".stitch")) == 72 + 53 + 51
  expect tab.count(css(".pin")) == 2 + 4 + 2

  // Those 176 stitches pull the middle of the line down by 52.
  expect tab.attribute(css(".rope"), "d") == "M108 385Q540 491 972 390"
}

test "the threads in reach glow, and are listed with what they would do" {
  tab = open_tab("/")
  expect figures(tab) == "40 69 0 3"
  expect tab.count(css(".thread")) == 12 and tab.count(css(".thread.ready")) == 6
  expect tab.texts(css(".choice")) == [
    "Navy pullover, red yoke 28 fall +13",
    "Navy pullover, red ribs 14 fall +7",
    "Navy pullover, red hem +7",
    "Teal sweater, chest 25 fall +11",
    "Teal sweater, mustard sleeve +5",
    "Grandmother’s cardigan, hem ruins the cardigan +7",
  ]
}

test "cream threads get the dark halo, and the red ones beside them don't" {
  tab = open_tab("/")
  go_to_yard(tab, 9)
  expect tab.count(css(".thread.ready")) == 4 and tab.count(css(".thread.ready.pale")) == 2
  steal(tab, ["Blue pullover, cream ribs"])
  expect tab.count(css(".thread.pale")) == tab.texts(css(".name")).count(it => it.contains("cream"))
}

test "a theft lengthens the string, drops what hung below, and lifts the line" {
  tab = open_tab("/")
  steal(tab, [red_yoke])
  expect figures(tab) == "53 69 1 3" and tab.is_visible("The cloud is 16 lengths out of reach.")
  expect tab.attribute(css(".limit"), "r") == "{53 * 8}"
  expect tab.attribute(css(".string + .string"), "stroke-dasharray") == "0 40 13 53"
  expect fallen(tab) == 28 and tab.count(css(".is-hanging")) == 135
  expect tab.attribute(css(".rope"), "d") == "M108 385Q540 467 972 390"
}

test "Undo takes back one theft, and Restart takes back all of them" {
  tab = open_tab("/")
  expect tab.is_disabled("Undo") and tab.is_disabled("Restart")
  steal(tab, [red_hem, mustard_sleeve, red_yoke])
  tab.click("Undo")
  expect figures(tab) == "52 69 2 3" and fallen(tab) == 0
  tab.click("Restart")
  expect figures(tab) == "40 69 0 3" and tab.count(css(".is-hanging")) == 176
}

test "with enough string, the kite flies to the cloud" {
  tab = open_tab("/")
  steal(tab, first_route)
  expect tab.is_visible("The kite has its cloud!") and tab.count(css(".choice")) == 0
  expect tab.attribute(css(".kite"), "transform") == "translate(380 155)"
}

test "stealing from the cardigan stops the game until it's knitted back" {
  tab = open_tab("/")
  steal(tab, [cardigan_hem])
  expect tab.is_visible("Oh, the cardigan!") and tab.count(css(".choice")) == 0
  tab.click("Knit it back")
  expect figures(tab) == "40 69 0 3" and tab.count(css(".choice")) == 6
}

test "the string grows only once the kite has got to the thread" {
  tab = open_tab("/")
  tab.click("{red_yoke} 28 fall +13")
  wait(300ms)
  expect figures(tab) == "40 69 1 3" and tab.count(css(".crimp")) == 0
  wait(500ms)
  expect tab.count(css(".crimp")) == 1 and fallen(tab) == 0
  wait(500ms)
  expect figures(tab) == "53 69 1 3" and fallen(tab) == 28
}

test "Undo in mid-flight calls the theft off" {
  tab = open_tab("/")
  tab.click("{red_yoke} 28 fall +13")
  wait(800ms)
  tab.click("Undo")
  settle(tab)
  expect figures(tab) == "40 69 0 3" and tab.count(css(".is-hanging")) == 176
}

test "a theft is over at once for someone who asks for less motion" {
  tab = open_tab("/")
  tab.set_reduced_motion(true)
  tab.click("{red_hem} +7")
  expect figures(tab) == "47 69 1 3"
}

test "the keys do what the help says, and rest while it's open" {
  tab = open_tab("/")
  steal(tab, [red_hem, mustard_sleeve, red_yoke])
  tab.press("?")
  expect tab.is_visible("Let’s fly")
  tab.press("r")
  tab.press("escape")
  tab.press("u")
  expect figures(tab) == "52 69 2 3"
  tab.press("r")
  tab.press("u")
  expect figures(tab) == "52 69 2 3"
  tab.press("r")
  tab.press("h")
  settle(tab)
  expect figures(tab) == "40 69 0 3" and tab.count(css(".choice.hinted")) == 1
}

test "the sound stays off after a reload" {
  tab = open_tab("/")
  tab.click("Turn the sound off")
  tab.reload()
  expect tab.is_visible("Turn the sound on")
}

test "the page survives someone who presses things at random" {
  set_time_limit(3m)
  tab = open_tab("/")
  tab.set_frame_rate(2)
  tab.run_random_steps(60)
}

test "a thread is drawn where it hangs, and rises with its line" {
  tab = open_tab("/")
  expect tab.count(css(`.thread[transform="translate(351 545)"]`)) == 1
  steal(tab, [red_yoke])
  expect tab.count(css(`.thread[transform="translate(351 535)"]`)) == 1
}

test "the bar shows each piece of string as its share of the way to the cloud" {
  tab = open_tab("/")
  steal(tab, [red_yoke])
  one_length = tab.bounding_box(css(".bar")).width / 69.0
  expect (tab.bounding_box(css(".bar :first-child")).width / one_length).round() == 40.0
  expect (tab.bounding_box(css(".bar :last-child")).width / one_length).round() == 13.0
}

test "the keyboard doesn't start a second theft in mid-flight" {
  tab = open_tab("/")
  tab.click("{red_hem} +7")
  wait(800ms)
  tab.press("tab")
  tab.press("enter")
  settle(tab)
  expect figures(tab) == "47 69 1 3"
}
