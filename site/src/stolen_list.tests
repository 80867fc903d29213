// Giving a stripe back on the page, by the list under "Stolen so far".
import test_tabs { BrowserTab, css, open_tab, wait }
import ./first_yard {
  cardigan_hem, mustard_hem, navy_waist, red_hem, red_ribs, red_yoke, teal_chest,
}
import ./samples { after_the_win, attempt, lifted_too_high }
import ./steps {
  enter_number, fallen, figures, go_to_yard, open_page, position, settle, steal, stolen,
  stolen_button, waiting, washday_stars,
}

with test_tabs

fn bookmarks(tab: BrowserTab) -> (Text?, Text?) {
  (tab.stored(:local, "bookmark"), tab.stored(:session, "own-bookmark"))
}

test "the thefts are listed, and giving one back hangs it up again and drops the hint" {
  tab = open_tab("/")
  expect not tab.is_visible("Stolen so far")
  steal(tab, [red_yoke, teal_chest])
  expect figures(tab) == "64 69 2 3" and tab.is_visible("Stolen so far")
  expect tab.texts(css(".loot")) == ["{red_yoke} +13", "{teal_chest} +11"]
  expect tab.name_of(stolen_button(red_yoke)) == "Give back Navy pullover, red yoke +13"
  tab.click("Hint")
  settle(tab)
  expect tab.count(css(".advice")) == 1
  tab.click(stolen_button(red_yoke))
  expect tab.count(css(".advice, .hinted")) == 0 and figures(tab) == "51 69 1 3"
  expect fallen(tab) == 25 and tab.count(css(".is-hanging")) == 176 - 11 - 25
  tab.click("Hint")
  settle(tab)
  expect tab.has_text(css(".advice"), "The cloud is 2 thefts away.")
}

test "a stripe that's given back falls if nothing holds it up any more" {
  tab = open_tab("/")
  steal(tab, [red_hem, red_yoke])
  expect figures(tab) == "60 69 2 3" and fallen(tab) == 21
  tab.click(stolen_button(red_hem))
  expect figures(tab) == "53 69 1 3" and fallen(tab) == 28
}

test "a shorter win earns its stars, and they stay when the win is given up" {
  tab = open_tab("/")
  steal(tab, [red_hem, red_ribs, teal_chest, red_yoke])
  expect figures(tab) == "78 69 4 3" and washday_stars(tab) == 2
  tab.click(stolen_button(red_hem))
  expect figures(tab) == "71 69 3 3" and washday_stars(tab) == 3
  expect tab.is_visible("3 thefts. It can’t be done in fewer.")
  wait(1s)
  tab.click(stolen_button(red_ribs))
  expect figures(tab) == "64 69 2 3" and tab.count(css(".ending")) == 0 and washday_stars(tab) == 3
  tab.reload()
  expect figures(tab) == "64 69 2 3" and washday_stars(tab) == 3
}

test "the cardigan stays ruined until its own stripe is given back" {
  tab = open_tab("/")
  steal(tab, [red_yoke, cardigan_hem])
  expect figures(tab) == "60 69 2 3" and tab.is_visible("Oh, the cardigan!")
  tab.click(stolen_button(red_yoke))
  expect figures(tab) == "47 69 1 3" and tab.is_visible("Oh, the cardigan!")
  wait(1s)
  tab.click(stolen_button(cardigan_hem))
  expect figures(tab) == "40 69 0 3" and tab.count(css(".ending, .stolen")) == 0
  tab.press("u")
  expect tab.is_disabled("Undo") and figures(tab) == "40 69 0 3"
}

test "nothing is given back while the kite is busy, and the page says so" {
  tab = open_tab("/")
  steal(tab, [red_yoke])
  tab.set_frame_rate(10)
  tab.click(css(".choice .name", text: teal_chest))
  wait(300ms)
  tab.click(stolen_button(red_yoke))
  expect tab.is_visible("“{red_yoke}” can’t be given back while the kite is busy.")
  expect figures(tab) == "53 69 2 3"
  wait(4s)
  expect figures(tab) == "64 69 2 3" and stolen(tab) == [red_yoke, teal_chest]
}

test "giving back while the line still bounces is just as if the theft had never been made" {
  (tab, thrifty) = (open_tab("/"), open_tab("/", browser: "another"))
  steal(thrifty, [teal_chest])
  steal(tab, [red_yoke])
  tab.set_frame_rate(20)
  tab.click(css(".choice .name", text: teal_chest))
  wait(1800ms)
  tab.click(stolen_button(red_yoke))
  expect position(tab) == position(thrifty) and bookmarks(tab) == bookmarks(thrifty)
  settle(tab)
  expect position(tab) == position(thrifty) and bookmarks(tab) == bookmarks(thrifty)
}

test "a stripe that a later theft needed stays, as does the hint, and the page says why" {
  (name, later, reason) = each(
    (red_ribs, mustard_hem, "“Teal sweater, mustard hem” would have been 2 lengths out of reach"),
    (red_hem, navy_waist, "“Navy pullover, waist” would have been behind the navy pullover"),
  )
  tab = open_page(saved: attempt(1, [name, later]))
  tab.click("Hint")
  settle(tab)
  before = (position(tab), bookmarks(tab))
  tab.click(stolen_button(name))
  expect tab.is_visible("“{name}” can’t be given back because {reason}.")
  expect (position(tab), bookmarks(tab)) == before and tab.count(css(".advice")) == 1
}

test "a game that's won by giving back is scored, once no theft would come after the win" {
  tab = open_page(saved: attempt(6, lifted_too_high + [after_the_win]))
  tab.click(stolen_button("Red shawl, edge"))
  expect tab.has_text(
    css(".toast"),
    "because you’d have won before you stole “Brown jersey, mustard hem”.",
  )
  expect stolen(tab).size == 10
  tab.click("Undo")
  expect washday_stars(tab) == 0
  tab.click(stolen_button("Red shawl, edge"))
  expect tab.is_visible("8 thefts. It can be done in 7.") and washday_stars(tab) == 2
}

test "giving back in one tab leaves another's game alone" {
  one = open_page(saved: attempt(1, [red_hem, teal_chest, red_yoke]))
  other = open_tab("/")
  one.click(stolen_button(red_hem))
  other.click(stolen_button(teal_chest))
  one.reload()
  other.reload()
  expect stolen(one) == [teal_chest, red_yoke] and stolen(other) == [red_hem, red_yoke]
  expect stolen(open_tab("/")) == [red_hem, red_yoke]
}

test "the keyboard alone gives back a stripe in a fresh yard, and no other yard changes" {
  tab = open_tab("/")
  steal(tab, [red_yoke])
  tab.click("Fresh washing")
  expect tab.is_visible(waiting) and not tab.is_visible("Stolen so far")
  settle(tab)
  enter_number(tab, "8")
  steal(tab, ["Orange mitten, hand", "Blue sweater, waist"])
  expect figures(tab).starts_with("53 ") and fallen(tab) == 8
  for _ in 0..8 {
    if not tab.is_focused(stolen_button("Orange mitten, hand")) { tab.press("shift+tab") }
  }

  tab.press("enter")
  expect tab.texts(css("#reach, #thefts")) == ["43", "1"] and fallen(tab) == 18
  expect tab.is_focused(stolen_button("Blue sweater, waist"))
  tab.press("u")
  expect tab.texts(css("#reach, #thefts")) == ["38", "0"] and tab.is_focused(css(".moves"))
  go_to_yard(tab, 1)
  expect figures(tab) == "53 69 1 3" and stolen(tab) == [red_yoke]
}

test "the focus goes to the next theft, then to the one before, and then on to the threads" {
  tab = open_page(saved: attempt(1, [red_hem, teal_chest, red_yoke]))
  tab.press_in(stolen_button(teal_chest), "enter")
  expect tab.is_focused(stolen_button(red_yoke))
  tab.press("space")
  expect stolen(tab) == [red_hem] and tab.is_focused(stolen_button(red_hem))
  tab.press("enter")
  expect figures(tab) == "40 69 0 3" and tab.is_focused(css(".moves"))
  tab.press("tab")
  expect tab.is_focused("Navy pullover, red yoke 28 fall +13")
}

test "a refusal leaves the focus where it was, and is said once for a double click" {
  tab = open_page(saved: attempt(1, [red_hem, navy_waist]))
  tab.double_click(stolen_button(red_hem))
  expect tab.is_focused(stolen_button(red_hem)) and tab.count(css(".toast")) == 1
}

test "a refusal replaces the one before, and goes when the game changes" {
  tab = open_page(saved: attempt(1, [red_hem, navy_waist]))
  tab.press_in(stolen_button(red_hem), "enter")
  tab.press("enter")
  wait(1s)
  expect tab.count(css(".toast")) == 1
  tab.press("u")
  wait(1s)
  expect tab.count(css(".toast")) == 0
}

test "a refusal goes after 10 seconds, or at OK, which changes nothing" {
  tab = open_tab("/")
  steal(tab, [red_hem, navy_waist])
  expect figures(tab) == "54 69 2 3"
  tab.click(stolen_button(red_hem))
  wait(9s)
  expect tab.count(css(".toast")) == 1
  wait(2s)
  expect tab.count(css(".toast")) == 0
  tab.click(stolen_button(red_hem))
  wait(1s)
  tab.click("OK")
  wait(1s)
  expect tab.count(css(".toast")) == 0 and figures(tab) == "54 69 2 3"
}
