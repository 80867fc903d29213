// The page has room for its parts, in any window.
import test_tabs { BrowserTab, css, wait }
import ./first_yard { navy_waist, red_hem }
import ./samples { attempt }
import ./steps { open_page, settle, stolen_button }

with test_tabs

test "the page fits a small phone" {
  tab = open_page(size: (320, 640))
  expect not tab.overflows_horizontally(css("html"))
}

test "on a phone that's on its side, the row of yards stays beside the title" {
  tab = open_page(size: (780, 390))
  (title, yards) = (tab.bounding_box(css("h1")), tab.bounding_box(css(".yards")))
  expect title.x + title.width < yards.x and not tab.overflows_horizontally(css("html, h1, .yards"))
}

// Goes backward through the panel, and lists the controls that the picture covers as they get the
// focus.
fn covered_controls(tab: BrowserTab) -> List<Text> {
  var covered = List<Text>()
  tab.focus(css(".choices > :last-child"))
  for _ in 0..tab.count(css(".thread")) {
    tab.press("shift+tab")
    if tab.bounding_box(css(":focus")).overlaps(tab.bounding_box(css(".picture"))) {
      covered.append(tab.texts(css(":focus")))
    }
  }

  covered
}

test "in any shape of window, the focus doesn't go under the picture" {
  set_time_limit(2m)
  size = each((320, 640), (400, 620), (600, 900), (760, 760), (800, 400), (1280, 800))
  tab = open_page(size: size)
  expect covered_controls(tab) == []
  expect tab.is_focused("Hint")
}

test "a refusal can be read, and covers none of the moves" {
  (width, height) = each((390, 800), (780, 390), (1280, 800))
  tab = open_page(saved: attempt(1, [red_hem, navy_waist]), size: (width, height))
  tab.click(stolen_button(red_hem))
  wait(1s)
  toast = tab.bounding_box(css(".toast"))
  expect 0.0 <= toast.x <= F64(width) - toast.width and toast.y >= 0.0
  expect not toast.overlaps(tab.bounding_box(css(".moves")))
}

// These are in yard 9.
const ten_thefts: List<Text> = [
  "Blue pullover, cream hem",
  "Blue pullover, cream ribs",
  "Mustard pullover, red ribs",
  "Blue pullover, cream yoke",
  "Mustard pullover, red yoke",
  "Teal scarf, cream end",
  "Orange vest, strap",
  "Orange vest, brown panel",
  "Teal scarf, cream upper band",
  "Brown jersey, mustard hem",
]

test "at 1280 by 800, ten thefts and a hint leave room for five threads below them" {
  tab = open_page(saved: attempt(9, ten_thefts))
  tab.click("Hint")
  settle(tab)
  (list, room) = (tab.bounding_box(css(".stolen")), tab.bounding_box(css(".choices")))
  expect list.y < room.y and room.y + room.height <= 800.0
  expect tab.bounding_boxes(css(".loot")).count(it => it.y + it.height <= list.y + list.height)
    == 10
  expect tab.bounding_boxes(css(".choice")).count(it => it.y + it.height <= room.y + room.height)
    >= 5
  tab.focus(css(".choices > :last-child"))
  expect tab.bounding_box(css(".stolen")) == list
}

test "on a phone, ten thefts leave the whole picture in view" {
  tab = open_page(saved: attempt(9, ten_thefts), size: (390, 800))
  picture = tab.bounding_box(css(".scene"))
  expect 0.0 <= picture.y <= 800.0 - picture.height and picture.width == 390.0
  expect not tab.overflows_horizontally(css("html, .moves, .stolen ol, .loot"))
}
