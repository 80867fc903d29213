// Steps and readings that the page tests share.
import test_tabs { BrowserTab, css, wait }

// One shortest way through the first yard gains 13, 11 and 6 lengths.
pub const first_route: List<Text> = [
  "Navy pullover, yoke",
  "Teal sweater, chest",
  "Navy pullover, sleeve",
]

pub fn steal(tab: BrowserTab, names: [Text]) {
  for name in names {
    tab.click(css(".choice .name", text: name))
    wait(3s)
  }
}

// The string's length, the cloud's distance, the thefts and the par.
pub fn figures(tab: BrowserTab) -> Text { tab.texts(css(".gauge dd")).join(" ") }
