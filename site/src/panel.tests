import test_tabs { BrowserTab, css, open_tab }
import ./first_yard { red_yoke }
import ./samples { attempt, out_of_wool }
import ./steps { figures, go_to_yard, open_page, steal }
import ./washday

with test_tabs

test "the bar shows each piece of string as its share of the way to the cloud" {
  tab = open_tab("/")
  steal(tab, [red_yoke])
  one_length = tab.bounding_box(css(".bar")).width / 69.0
  expect (tab.bounding_box(css(".bar :first-child")).width / one_length).round() == 40.0
  expect (tab.bounding_box(css(".bar :last-child")).width / one_length).round() == 13.0
}

test "a string that has outgrown a hidden cloud fills the bar, and wins nothing" {
  set_time_limit(2m)
  tab = open_tab("/")
  go_to_yard(tab, 3)
  steal(tab, [
    "Teal jersey, mustard yoke",
    "Navy vest, other strap",
    "Blue sock, foot",
    "Orange pullover, brown yoke",
  ])
  expect figures(tab) == "78 76 4 5" and tab.count(css(".ending")) == 0
  expect tab.is_visible("The cloud is behind the navy vest.")
  expect tab.texts(css(".loot b")) == ["+9", "+8", "+8", "+13"]
  one_part = tab.bounding_box(css(".bar")).width / 78.0
  expect tab.bounding_boxes(css(".bar > *")).map(it => (it.width / one_part).round())
    == [40.0, 9.0, 8.0, 8.0, 13.0]
}

test "the threads in reach glow, and are listed with what they would do" {
  tab = open_tab("/")
  expect figures(tab) == "40 69 0 3"
  expect tab.count(css(".thread")) == 12 and tab.count(css(".thread.ready")) == 6
  expect tab.texts(css(".choice")) == [
    "Navy pullover, red yoke 28 fall +13",
    "Navy pullover, red ribs 14 fall +7",
    "Navy pullover, red hem +7",
    "Teal sweater, chest 25 fall +11",
    "Teal sweater, mustard sleeve +5",
    "Grandmother’s cardigan, hem ruins the cardigan +7",
  ]
}

test "hidden threads are listed first, then the nearest, and the cardigan's last" {
  tab = open_tab("/")
  expect tab.texts(css("button.barred")) == [
    "Navy pullover, waist behind the navy pullover",
    "Navy pullover, sleeve 1 length out of reach",
    "Teal sweater, mustard hem 2 lengths out of reach",
    "Teal sweater, waist 16 lengths out of reach",
    "Teal sweater, mustard yoke 23 lengths out of reach",
    "Grandmother’s cardigan, chest 12 lengths out of reach",
  ]

  go_to_yard(tab, 9)
  rows = tab.texts(css("button.barred"))
  too_far = rows[rows.count(it => it.contains("behind"))..]
  expect rows.size == 30 and too_far[..2].all(it => it.ends_with(" 2 lengths out of reach"))
  expect rows[28..] == [
    "Grandmother’s cardigan, hem 21 lengths out of reach",
    "Grandmother’s cardigan, chest 25 lengths out of reach",
  ]
}

// The forecasts that show as the Tab key goes through the whole panel.
fn tags_by_keyboard(tab: BrowserTab) -> List<Text> {
  var tags = List<Text>()
  tab.focus("Hint")
  for _ in 0..=tab.count(css(".loot, .thread")) {
    tab.press("tab")
    tags.append(tab.texts(css(".tag")))
  }

  tags
}

test "the keyboard can find out why a thread can't be pulled" {
  tags = tags_by_keyboard(open_tab("/"))
  expect tags.has("Grandmother’s cardigan, chest 12 lengths out of reach")
  expect tags.has("Navy pullover, waist behind the navy pullover")
}

test "the keyboard gets every forecast that the mouse does" {
  set_time_limit(5m)
  saved = each(attempt(1, [red_yoke]), attempt(5, []), attempt(9, []), attempt(2, out_of_wool))
  tab = open_page(saved: saved)
  by_keyboard = tags_by_keyboard(tab)
  :washday(index) = saved.chosen_yard() else panic("it's a fresh yard")
  loose = threads.survey(saved.resume(washday.plans[index]))
  expect by_keyboard.size == loose.size > 0
  for thread in loose {
    tab.point_at(css(".scene"), F64(thread.at.x), F64(thread.at.y))
    expect by_keyboard.has(tab.texts(css(".tag"))[0])
  }
}
