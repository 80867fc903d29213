import json
import random
import test_tabs { BrowserTab, css, open_tab, wait }
import ./first_yard {
  cardigan_chest_tip, cardigan_hem_tip, navy_waist_tip, red_hem, red_yoke_tip, teal_chest,
  teal_chest_tip,
}
import ./game { Game }
import ./progress { Bookmark }
import ./samples { stripe_named }
import ./steps { figures, go_to_yard, open_page, settle }
import ./washday

with test_tabs

const open_sky = Point { x: 300, y: 100 }

fn point(tab: BrowserTab, at: Point) { tab.point_at(css(".scene"), F64(at.x), F64(at.y)) }

fn click(tab: BrowserTab, at: Point) {
  point(tab, at)
  tab.pointer_down()
  tab.pointer_up()
}

fn tap(tab: BrowserTab, at: Point) {
  tab.finger_down(css(".scene"), F64(at.x), F64(at.y))
  tab.finger_up()
  settle(tab)
}

test "pointing at a thread shows its stripe and what would fall, and a click pulls it" {
  tab = open_tab("/")
  point(tab, red_yoke_tip)
  expect tab.texts(css(".tag p")) == ["+13 lengths, 28 stitches fall"]
  expect tab.count(css(".mark-chosen")) == 13 and tab.count(css(".mark-falling")) == 28
  point(tab, open_sky)
  expect tab.count(css(".tag, .mark-chosen")) == 0
  click(tab, red_yoke_tip)
  settle(tab)
  expect figures(tab) == "53 69 1 3"
}

test "a thread that's too far or hidden says so, and can't be pulled" {
  tab = open_tab("/")
  click(tab, cardigan_chest_tip)
  expect tab.texts(css(".tag p")) == ["12 lengths out of reach"]
  click(tab, navy_waist_tip)
  expect tab.texts(css(".tag p")) == ["behind the navy pullover"]
  expect tab.count(css(".mark-blocking")) > 0
  settle(tab)
  expect figures(tab) == "40 69 0 3"
}

test "Grandmother speaks up before any harm is done" {
  tab = open_tab("/")
  point(tab, cardigan_hem_tip)
  expect tab.is_visible("That would ruin the cardigan!") and tab.is_visible("Don’t you dare.")
}

test "clicks do nothing while the kite is busy" {
  tab = open_tab("/")
  for at in [red_yoke_tip, red_yoke_tip, cardigan_hem_tip] { click(tab, at) }

  settle(tab)
  expect figures(tab) == "53 69 1 3"
}

test "a double click between two threads is one theft, even with less motion" {
  tab = open_tab("/")
  tab.set_reduced_motion(true)
  point(tab, Point { x: 495, y: 530 })
  tab.double_click(css(".scene"))
  expect figures(tab) == "47 69 1 3"
}

// The pullover's hem bounces up to the pointer, and then its ribs come to rest there.
test "the forecast follows the thread that's under a resting pointer" {
  tab = open_tab("/")
  tab.click("{teal_chest} 25 fall +11")
  wait(1530ms)
  point(tab, Point { x: 495, y: 507 })
  expect tab.texts(css(".tag")) == ["Navy pullover, red hem +7 lengths"]
  settle(tab)
  expect tab.texts(css(".tag")) == ["Navy pullover, red ribs +7 lengths, 14 stitches fall"]
}

fn thefts_in(tab: BrowserTab) -> List<Int> {
  json.decode<Bookmark>(tab.stored(:local, "bookmark") else panic("nothing was saved")).thefts
}

test "wherever and whenever the mouse is pressed, it pulls just the thread that's forecast" {
  set_time_limit(5m)
  yard = washday.plans[0].yard()
  tips = threads.survey(Game(yard)).map(it => it.at)
  var dice = random.new(1), pulls = 0
  tab = open_tab("/")
  tab.set_reduced_motion(each(false, true))
  tab.set_frame_rate(8)
  for tip in tips {
    click(tab, teal_chest_tip)
    wait(120ms * dice.below(16))
    point(tab, Point { x: tip.x, y: tip.y - dice.below(25) })
    wait(120ms * dice.below(16))
    var expected = thefts_in(tab)
    if tab.count(css(".tag b")) > 0 {
      name = tab.texts(css(".tag small"))[0]
      expected.push(stripe_named(yard, name))
      pulls += 1
    }

    if dice.below(2) == 0 {
      tab.double_click(css(".scene"))
    } else {
      tab.pointer_down()
      tab.pointer_up()
    }

    expect thefts_in(tab) == expected
    tab.press("r")
  }

  expect pulls >= 3
}

test "a finger's first tap only looks, and its second pulls" {
  tab = open_page(size: (390, 800), has_touch: true)
  tap(tab, cardigan_hem_tip)
  tap(tab, red_yoke_tip)
  expect figures(tab) == "40 69 0 3" and tab.is_visible("Tap again to pull")
  tap(tab, red_yoke_tip)
  expect figures(tab) == "53 69 1 3"
}

test "the keyboard's focus shows a thread in the picture too" {
  tab = open_tab("/")
  tab.focus("{red_hem} +7")
  expect tab.count(css(".mark-chosen")) == 7
  tab.press("enter")
  settle(tab)
  expect figures(tab) == "47 69 1 3"
  tab.press("tab")
  expect tab.count(css(".choice:focus")) == 1
}

fn shows_whole_tag(tab: BrowserTab, loose: Thread) -> Bool {
  tab.finger_down(css(".scene"), F64(loose.at.x), F64(loose.at.y))
  tab.finger_up()
  (tag, picture) = (tab.bounding_box(css(".tag")), tab.bounding_box(css(".picture")))
  0.0 <= tag.x - picture.x <= picture.width - tag.width
    and 0.0 <= tag.y - picture.y <= picture.height - tag.height
}

test "on a small phone, the tag of a thread near the top isn't cut off" {
  brim = threads.survey(Game(washday.plans[6].yard()))
      .first_where(it => it.name == "Green hat, cream brim")
    else panic("there's no such thread")
  tab = open_page(size: (320, 640), has_touch: true)
  tab.set_reduced_motion(true)
  go_to_yard(tab, 7)
  expect shows_whole_tag(tab, brim)
}

test "on a small phone, every thread's tag is inside the picture" {
  set_time_limit(5m)
  tab = open_page(size: (320, 640), has_touch: true)
  tab.set_reduced_motion(true)
  for index, plan in washday.plans {
    go_to_yard(tab, index + 1)
    cut_off = threads.survey(Game(plan.yard())).filter(it => not shows_whole_tag(tab, it))
    expect cut_off.map(it => it.name) == []
  }
}
