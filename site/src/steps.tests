// Steps and readings that the page tests share.
import json
import test_tabs { BrowserTab, becomes_true, css, open_blank_tab, role, wait }
import ./progress { Bookmark }

// That's noon on 8 January 2027 in London, for a FakeClock.
pub const eighth_of_january = 1_799_409_600_000

pub const waiting = "Hanging out the washing…"

// Opens a tab that needs some setting up, and waits if its yard is a fresh one.
pub fn open_page(
  address: Str = "/",
  saved: Bookmark? = none,
  size: (Int, Int) = (1280, 800),
  has_touch: Bool = false,
  zone: Str = "Europe/London",
  browser: Str = "tab",
) -> BrowserTab {
  tab = open_blank_tab(browser)
  if saved is some(bookmark) { tab.store(:local, "bookmark", json.encode(bookmark)) }
  if has_touch { tab.add_touch_screen() }
  tab.resize(size.0, size.1)
  tab.set_time_zone(zone)
  tab.visit(address)
  if tab.is_visible(waiting) { settle(tab) }
  tab
}

// Lets a theft play out, in few frames so that the test is quick.
pub fn settle(tab: BrowserTab) {
  tab.set_frame_rate(2)
  wait(4s)
}

pub fn steal(tab: BrowserTab, names: [Text]) {
  for name in names {
    tab.click(css(".choice .name", text: name))
    settle(tab)
  }
}

pub fn follow_hints(tab: BrowserTab, count: Int) {
  for _ in 0..count {
    tab.click("Hint")
    expect becomes_true(10s, () => tab.count(css(".choice.hinted")) == 1)
    tab.click(css(".choice.hinted"))
    settle(tab)
  }
}

pub fn go_to_yard(tab: BrowserTab, number: Int) { tab.click(css(".ball", text: "{number}")) }

pub fn go_to_fresh_washing(tab: BrowserTab) {
  tab.click(role(:tab, "Fresh washing"))
  settle(tab)
}

pub fn choose_load(tab: BrowserTab, load: Str) {
  tab.click(css(".loads span", text: load))
  settle(tab)
}

pub fn enter_number(tab: BrowserTab, number: Str) {
  tab.type("No.", number)
  tab.press("enter")
  settle(tab)
}

// The string's length, the cloud's distance, the thefts and the par.
pub fn figures(tab: BrowserTab) -> Text { tab.texts(css(".gauge dd")).join(" ") }

pub fn heading(tab: BrowserTab) -> Text { tab.texts(css("hgroup h2")).join("") }

pub fn thefts_shown(tab: BrowserTab) -> Text { tab.texts(css("#thefts")).join("") }

pub fn stolen_button(name: Str) -> Text { css(".loot", showing: name) }

pub fn stolen(tab: BrowserTab) -> List<Text> { tab.texts(css(".loot .stripe")) }

pub fn fallen(tab: BrowserTab) -> Int { tab.count(css(".is-fallen")) }

pub fn washday_stars(tab: BrowserTab) -> Int { tab.count(css(".yards .earned")) }

pub fn card_stars(tab: BrowserTab) -> Int { tab.count(css(".ending .earned")) }

// What the page says about the game, and how the picture is drawn. Each hanging stitch is in the
// outline of the shadows.
pub fn position(tab: BrowserTab) -> List<Text> {
  var found: List<Text> = [
    tab.texts(css(".board")).join(""),
    "{fallen(tab)} fallen and {tab.count(css(".is-hanging"))} hanging",
  ]
  for (drawing, name) in [
    (".scene", "class"),
    ("g:has(> .cloud)", "transform"),
    ("g:has(> .cloud) + .rope", "d"),
    ("g:has(> .coat)", "transform"),
    (".kite", "transform"),
    ("#unblocked path", "d"),
  ] {
    found.push(tab.attribute(css(drawing), name) else panic("a drawing is missing"))
  }

  found
}
