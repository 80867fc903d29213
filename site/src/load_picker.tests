import clock { FakeClock }
import test_tabs { BrowserTab, css, wait }
import ./steps {
  card_stars, eighth_of_january, enter_number, figures, follow_hints, go_to_fresh_washing, heading,
  open_page, settle, thefts_shown, washday_stars,
}

with Clock = FakeClock { ms: eighth_of_january }, test_tabs

fn load_stars(tab: BrowserTab) -> List<Int> {
  List.filled_by(3, i => tab.count(css(".loads button:nth-child({i + 1}) .earned")))
}

test "a fresh yard earns its own stars, counts once, and leads to the next number" {
  set_time_limit(3m)
  tab = open_page()
  go_to_fresh_washing(tab)
  expect heading(tab) == "Light load No. 8" and tab.is_visible("0 fresh yards won")
  for _ in 0..2 {
    tab.press("r")
    follow_hints(tab, 4)
    expect tab.is_visible("4 thefts. It can’t be done in fewer.") and card_stars(tab) == 3
    expect tab.is_visible("1 fresh yard won")
  }

  expect load_stars(tab) == [3, 0, 0] and washday_stars(tab) == 0
  tab.click("Next yard")
  settle(tab)
  expect heading(tab) == "Light load No. 9" and tab.value("No.") == "9"
  expect thefts_shown(tab) == "0" and load_stars(tab) == [0, 0, 0]
}

test "each load's stars go by its own par, and the nine aren't counted as fresh yards" {
  tab = open_page()
  go_to_fresh_washing(tab)
  tab.store(
    :local,
    "scores",
    `{"best":{"first-thread":3,"light-8":8,"full-8":8,"heavy-8":8,"full-9":5}}`,
  )
  expect load_stars(tab) == [1, 2, 3] and tab.is_visible("4 fresh yards won")
}

test "a bad number changes nothing, and a letter in the field isn't a shortcut" {
  tab = open_page()
  go_to_fresh_washing(tab)
  follow_hints(tab, 1)
  for typed in ["0", "1000000", "2.5", "", "r"] {
    expect not tab.is_visible("There’s no such yard")
    enter_number(tab, typed)
    expect tab.is_visible("There’s no such yard") and tab.value("No.") == "8"
    expect heading(tab) == "Light load No. 8" and thefts_shown(tab) == "1"
    wait(10s)
  }

  enter_number(tab, " 012 ")
  expect heading(tab) == "Light load No. 12"
}

test "a typed number is taken on leaving the field, without Enter" {
  tab = open_page(address: "/?yard=light-60")
  expect heading(tab) == "Light load No. 60"
  tab.type("No.", "8")
  tab.press("tab")
  settle(tab)
  expect heading(tab) == "Light load No. 8" and figures(tab) == "38 70 0 4"
  expect tab.address() == "/?yard=light-8"
}

test "a fresh yard can be chosen by the keyboard alone" {
  tab = open_page()
  tab.press_in(css(`[aria-selected="true"]`), "end")
  for _ in 0..8 {
    if not tab.is_focused(css(".loads button:last-child")) { tab.press("tab") }
  }

  for key in ["enter", "tab", "ctrl+a", "4", "2", "enter"] {
    tab.press(key)
    settle(tab)
  }

  expect heading(tab) == "Heavy load No. 42" and tab.is_focused("No.")
}

test "on a phone, the controls and the whole picture show without scrolling" {
  (width, height) = each((390, 800), (320, 640))
  tab = open_page(size: (width, height), has_touch: true)
  tab.visit("/?yard=heavy-999999")
  while_waiting = tab.bounding_box(css(".scene"))
  settle(tab)
  picture = tab.bounding_box(css(".scene"))
  expect picture == while_waiting and picture.width == F64(width)
  expect tab.bounding_box(css(".picker")).y < picture.y <= F64(height) - picture.height
  expect not tab.overflows_horizontally(css("html, .yards, .picker button, .picker input"))
  tab.tap("Today")
  expect heading(tab) == "Heavy load No. 8"
}
