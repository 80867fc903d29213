import test_tabs { BoundingBox, BrowserTab, css, open_blank_tab }
import ./steps { figures, first_route, follow_hints, settle, steal }

with test_tabs

fn open_sized(size: (Int, Int), address: Str) -> BrowserTab {
  tab = open_blank_tab()
  tab.resize(size.0, size.1)
  tab.visit(address)
  settle(tab)
  tab
}

fn holds(outer: BoundingBox, inner: BoundingBox) -> Bool {
  outer.x <= inner.x <= outer.x + outer.width - inner.width
    and outer.y <= inner.y <= outer.y + outer.height - inner.height
}

// The card can be cut off by the window or by the panel that scrolls, or covered by the picture.
fn expect_card_in_sight(tab: BrowserTab, size: (Int, Int)) {
  window = BoundingBox { x: 0.0, y: 0.0, width: F64(size.0), height: F64(size.1) }
  (card, picture) = (tab.bounding_box(css(".ending")), tab.bounding_box(css(".picture")))
  expect holds(window, card)
  expect holds(tab.bounding_box(css(".moves")), card)
  expect holds(window, picture)
  expect not card.overlaps(picture)
}

test "the card for Heavy No. 8 is in sight, after a win from the list" {
  set_time_limit(3m)
  size = each((1366, 640), (844, 390), (390, 800))
  tab = open_sized(size, "/?yard=heavy-8")
  follow_hints(tab, 8)
  expect figures(tab) == "83 81 8 8" and tab.count(css(".ending .earned")) == 3
  expect tab.texts(css(".ending :is(h3, p, button)"))
    == ["The kite has its cloud!", "8 thefts. It can’t be done in fewer.", "Next yard"]
  expect_card_in_sight(tab, size)
}

test "on a phone that's on its side, the first yard's cards are in sight" {
  tab = open_sized((844, 390), "/")
  steal(tab, first_route)
  expect figures(tab) == "70 69 3 3"
  expect_card_in_sight(tab, (844, 390))
  tab.click("Restart")
  steal(tab, ["Navy pullover, red yoke", "Grandmother’s cardigan, hem"])
  expect figures(tab) == "60 69 2 3"
  expect tab.texts(css(".ending :is(h3, button)")) == ["Oh, the cardigan!", "Knit it back"]
  expect_card_in_sight(tab, (844, 390))
}
