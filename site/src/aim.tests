import test_tabs { BrowserTab, css, open_blank_tab, open_tab, wait }
import ./steps { figures, settle }

with test_tabs

// These are in the first yard, in the picture's own units.
const yoke = Point { x: 441, y: 462 }
const waist = Point { x: 639, y: 519 }
const cardigan_chest = Point { x: 153, y: 440 }
const cardigan_hem = Point { x: 351, y: 545 }
const open_sky = Point { x: 300, y: 100 }

fn point(tab: BrowserTab, at: Point) { tab.point_at(css(".scene"), F64(at.x), F64(at.y)) }

fn click(tab: BrowserTab, at: Point) {
  point(tab, at)
  tab.pointer_down()
  tab.pointer_up()
}

fn tap(tab: BrowserTab, at: Point) {
  tab.finger_down(css(".scene"), F64(at.x), F64(at.y))
  tab.finger_up()
  settle(tab)
}

test "pointing at a thread shows its stripe and what would fall, and a click pulls it" {
  tab = open_tab("/")
  point(tab, yoke)
  expect tab.texts(css(".tag p")) == ["+13 lengths, 28 stitches fall"]
  expect tab.count(css(".mark-chosen")) == 13 and tab.count(css(".mark-falling")) == 28
  point(tab, open_sky)
  expect tab.count(css(".tag, .mark-chosen")) == 0
  click(tab, yoke)
  settle(tab)
  expect figures(tab) == "53 69 1 3"
}

test "a thread that's too far or hidden says so, and can't be pulled" {
  tab = open_tab("/")
  click(tab, cardigan_chest)
  expect tab.texts(css(".tag p")) == ["12 lengths out of reach"]
  click(tab, waist)
  expect tab.texts(css(".tag p")) == ["behind the navy pullover"]
  expect tab.count(css(".mark-blocking")) > 0
  settle(tab)
  expect figures(tab) == "40 69 0 3"
}

test "Grandmother speaks up before any harm is done" {
  tab = open_tab("/")
  point(tab, cardigan_hem)
  expect tab.is_visible("That would ruin the cardigan!") and tab.is_visible("Don’t you dare.")
}

test "clicks do nothing while the kite is busy" {
  tab = open_tab("/")
  for at in [yoke, yoke, cardigan_hem] { click(tab, at) }

  settle(tab)
  expect figures(tab) == "53 69 1 3"
}

test "a double click between two threads is one theft, even with less motion" {
  tab = open_tab("/")
  tab.set_reduced_motion(true)
  point(tab, Point { x: 495, y: 530 })
  tab.double_click(css(".scene"))
  expect figures(tab) == "47 69 1 3"
}

// The pullover's hem bounces up to the pointer, and then its ribs come to rest there.
test "the forecast follows the thread that's under a resting pointer" {
  tab = open_tab("/")
  tab.click("Teal sweater, chest 25 fall +11")
  wait(1300ms)
  point(tab, Point { x: 495, y: 507 })
  expect tab.texts(css(".tag")) == ["Navy pullover, hem +7 lengths"]
  settle(tab)
  expect tab.texts(css(".tag")) == ["Navy pullover, ribs +7 lengths, 14 stitches fall"]
}

test "a finger's first tap only looks, and its second pulls" {
  tab = open_blank_tab()
  tab.add_touch_screen()
  tab.resize(390, 800)
  tab.visit("/")
  tap(tab, cardigan_hem)
  tap(tab, yoke)
  expect figures(tab) == "40 69 0 3" and tab.is_visible("Tap again to pull")
  tap(tab, yoke)
  expect figures(tab) == "53 69 1 3"
}

test "the keyboard's focus shows a thread in the picture too" {
  tab = open_tab("/")
  tab.focus("Navy pullover, hem +7")
  expect tab.count(css(".mark-chosen")) == 7
  tab.press("enter")
  settle(tab)
  expect figures(tab) == "47 69 1 3"
  tab.press("tab")
  expect tab.count(css(".choice:focus")) == 1
}
