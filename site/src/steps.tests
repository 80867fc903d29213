// Steps and readings that the page tests share.
import test_tabs { BrowserTab, becomes_true, css, open_blank_tab, role, wait }

// One shortest way through the first yard gains 13, 11 and 6 lengths.
pub const first_route: List<Text> = [
  "Navy pullover, red yoke",
  "Teal sweater, chest",
  "Navy pullover, sleeve",
]

// Lets a theft play out, in few frames so that the test is quick.
pub fn settle(tab: BrowserTab) {
  tab.set_frame_rate(2)
  wait(4s)
}

pub fn steal(tab: BrowserTab, names: [Text]) {
  for name in names {
    tab.click(css(".choice .name", text: name))
    settle(tab)
  }
}

// The string's length, the cloud's distance, the thefts and the par.
pub fn figures(tab: BrowserTab) -> Text { tab.texts(css(".gauge dd")).join(" ") }

pub fn go_to_yard(tab: BrowserTab, number: Int) { tab.click(css(".ball", text: "{number}")) }

// That's noon on 8 January 2027 in London, for a FakeClock.
pub const eighth_of_january = 1_799_409_600_000

pub fn open_in(zone: Str, address: Str = "/", browser: Str = "tab") -> BrowserTab {
  tab = open_blank_tab(browser)
  tab.set_time_zone(zone)
  tab.visit(address)
  settle(tab)
  tab
}

pub fn heading(tab: BrowserTab) -> Text { tab.texts(css("hgroup h2")).join("") }

pub fn thefts_shown(tab: BrowserTab) -> Text { tab.texts(css("#thefts")).join("") }

pub fn go_to_fresh_washing(tab: BrowserTab) {
  tab.click(role(:tab, "Fresh washing"))
  settle(tab)
}

pub fn choose_load(tab: BrowserTab, load: Str) {
  tab.click(css(".loads span", text: load))
  settle(tab)
}

pub fn enter_number(tab: BrowserTab, number: Str) {
  tab.type("No.", number)
  tab.press("enter")
  settle(tab)
}

pub fn follow_hints(tab: BrowserTab, count: Int) {
  for _ in 0..count {
    tab.click("Hint")
    expect becomes_true(10s, () => tab.count(css(".choice.hinted")) == 1)
    tab.click(css(".choice.hinted"))
    settle(tab)
  }
}
