// Steps and readings that the page tests share.
import test_tabs { BrowserTab, css, wait }

// One shortest way through the first yard gains 13, 11 and 6 lengths.
pub const first_route: List<Text> = [
  "Navy pullover, red yoke",
  "Teal sweater, chest",
  "Navy pullover, sleeve",
]

// Lets a theft play out, in few frames so that the test is quick.
pub fn settle(tab: BrowserTab) {
  tab.set_frame_rate(2)
  wait(4s)
}

pub fn steal(tab: BrowserTab, names: [Text]) {
  for name in names {
    tab.click(css(".choice .name", text: name))
    settle(tab)
  }
}

// The string's length, the cloud's distance, the thefts and the par.
pub fn figures(tab: BrowserTab) -> Text { tab.texts(css(".gauge dd")).join(" ") }

pub fn go_to_yard(tab: BrowserTab, number: Int) { tab.click(css(".ball", text: "{number}")) }
