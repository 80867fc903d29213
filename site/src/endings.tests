import clock { FakeClock }
import test_tabs { BoundingBox, BrowserTab, becomes_true, css, open_tab, role, wait }
import ./first_yard { cardigan_hem, first_route, red_yoke }
import ./fresh { Fresh }
import ./maker
import ./progress { Bookmark }
import ./samples { names_of_thefts, out_of_wool, shortest_win, stripe_named }
import ./steps {
  card_stars, eighth_of_january, figures, follow_hints, go_to_fresh_washing, go_to_yard, heading,
  open_page, settle, steal,
}
import ./washday

with Clock = FakeClock { ms: eighth_of_january }, test_tabs

test "with enough string, the kite flies to the cloud" {
  tab = open_tab("/")
  steal(tab, first_route)
  expect tab.is_visible("The kite has its cloud!") and tab.count(css(".choice")) == 0
  expect tab.attribute(css(".kite"), "transform") == "translate(380 155)"
}

test "stealing from the cardigan stops the game until it's knitted back" {
  tab = open_tab("/")
  steal(tab, [cardigan_hem])
  expect tab.is_visible("Oh, the cardigan!") and tab.count(css(".choice")) == 0
  tab.click("Knit it back")
  expect figures(tab) == "40 69 0 3" and tab.count(css(".choice")) == 6
}

fn card_title(tab: BrowserTab) -> Text? { tab.texts(css(".ending h3")).first() }

test "the cardigan is no way out of a dead end, and each card knits one theft back" {
  set_time_limit(2m)
  tab = open_page()
  go_to_yard(tab, 2)
  steal(tab, out_of_wool)
  expect figures(tab) == "73 74 4 4" and tab.is_visible("The cloud is 1 length out of reach.")
  expect card_title(tab) == "Out of wool"
  steal(tab, ["Grandmother’s cardigan, chest"])
  expect figures(tab) == "86 74 5 4" and tab.is_visible("My cardigan!")
  expect card_title(tab) == "Oh, the cardigan!" and tab.count(css(".earned")) == 0
  tab.click("Knit it back")
  expect figures(tab) == "73 74 4 4" and card_title(tab) == "Out of wool"
  wait(1s)
  tab.click("Knit it back")
  expect figures(tab) == "62 74 3 4" and card_title(tab) is none
}

test "a win that's three thefts over par earns one star" {
  set_time_limit(2m)
  tab = open_page()
  go_to_yard(tab, 2)
  steal(tab, [
    "Orange shawl, brown upper band",
    "Green scarf, cream upper band",
    "Green scarf, top",
    "Mustard pullover, red hem",
    "Mustard pullover, red ribs",
    "Mustard pullover, red yoke",
    "Orange shawl, edge",
  ])
  expect figures(tab) == "96 74 7 4" and tab.is_visible("7 thefts. It can be done in 4.")
  expect tab.texts(css(".ending .stars > *")) == ["★", "☆", "☆"] and card_stars(tab) == 1
}

test "the last of the nine offers fresh washing, whose stars aren't washday's" {
  set_time_limit(5m)
  tab = open_page()
  go_to_fresh_washing(tab)
  follow_hints(tab, 4)
  go_to_yard(tab, 9)
  follow_hints(tab, 10)
  expect tab.is_visible("Washday is over, with 3 of 27 stars.")
  tab.click(role(:button, "Fresh washing"))
  settle(tab)
  expect heading(tab) == "Light load No. 8"
    and tab.is_visible("4 thefts. It can’t be done in fewer.")
}

fn window_of(size: (Int, Int)) -> BoundingBox {
  BoundingBox { x: 0.0, y: 0.0, width: F64(size.0), height: F64(size.1) }
}

fn holds(outer: BoundingBox, inner: BoundingBox) -> Bool {
  outer.x <= inner.x <= outer.x + outer.width - inner.width
    and outer.y <= inner.y <= outer.y + outer.height - inner.height
}

// The card can be cut off by the window or by the panel that scrolls, or covered by the picture.
fn expect_card_in_sight(tab: BrowserTab, size: (Int, Int)) {
  window = window_of(size)
  (card, picture) = (tab.bounding_box(css(".ending")), tab.bounding_box(css(".picture")))
  expect holds(window, card)
  expect holds(tab.bounding_box(css(".moves")), card)
  expect holds(window, picture)
  expect not card.overlaps(picture)
}

test "the card for Heavy No. 8 is in sight, after a win from the list" {
  set_time_limit(3m)
  size = each((1366, 640), (844, 390), (390, 800))
  tab = open_page(address: "/?yard=heavy-8", size: size)
  follow_hints(tab, 8)
  expect figures(tab) == "83 81 8 8" and card_stars(tab) == 3
  expect tab.texts(css(".ending :is(h3, p, button)"))
    == ["The kite has its cloud!", "8 thefts. It can’t be done in fewer.", "Next yard"]
  expect_card_in_sight(tab, size)
}

test "on a phone that's on its side, the first yard's cards are in sight" {
  tab = open_page(size: (844, 390))
  steal(tab, first_route)
  expect figures(tab) == "70 69 3 3"
  expect_card_in_sight(tab, (844, 390))
  tab.click("Restart")
  steal(tab, [red_yoke, cardigan_hem])
  expect figures(tab) == "60 69 2 3"
  expect tab.texts(css(".ending :is(h3, button)")) == ["Oh, the cardigan!", "Knit it back"]
  expect_card_in_sight(tab, (844, 390))
}

const sizes: List<(Int, Int)> = [(1366, 640), (844, 390), (390, 800), (1280, 800)]

fn scroll_everything(tab: BrowserTab, down: F64) {
  for box in [".moves > :first-child", ".picture"] { tab.scroll_by(css(box), 0.0, down) }
}

// These are in Heavy No. 6.
const dead_end: List<Text> = [
  "Blue pullover, cream hem",
  "Orange sock, foot",
  "Blue pullover, cream yoke",
  "Mustard scarf, lower band",
  "Orange sock, brown leg",
  "Red jersey, cream yoke",
  "Teal mitten, mustard cuff",
  "Orange sock, cuff",
  "Mustard scarf, top",
]

// The ninth yard has the tallest card, and a fresh yard has the most above its card. The cardigan's
// card here takes the place of another. A touch screen makes every button taller.
test "any card that a theft brings on is in sight, however the page was scrolled" {
  set_time_limit(5m)
  (ninth, heavy) = (washday.plans[8], maker.make(Fresh { load: :heavy, number: 6 }))
  (plan, names, title) = each(
    (ninth, names_of_thefts(shortest_win(ninth.yard())), "The kite has its cloud!"),
    (heavy, names_of_thefts(shortest_win(heavy.yard())), "The kite has its cloud!"),
    (heavy, dead_end, "Out of wool"),
    (heavy, dead_end + [cardigan_hem], "Oh, the cardigan!"),
  )
  yard = plan.yard()
  thefts = names.map(name => stripe_named(yard, name))
  tab = open_page(saved: Bookmark { level: plan.id, thefts }, has_touch: true)
  settle(tab)
  for size in sizes {
    tab.resize(size.0, size.1)

    // With reduced motion there's no flight to scroll during.
    for scroll in [some(-2000.0), some(2000.0), none] {
      tab.set_reduced_motion(scroll is none)
      tab.press("u")
      tab.click(css(".choice .name", text: names[names.size - 1]))
      if scroll is some(down) { scroll_everything(tab, down) }
      settle(tab)
      expect tab.texts(css(".ending h3")) == [title]
      expect_card_in_sight(tab, size)
    }
  }
}

test "the player can scroll away from a card, and only a theft brings it back" {
  tab = open_page(size: (844, 390))
  steal(tab, first_route[..2])
  tab.click(css(".choice .name", text: first_route[2]))
  expect becomes_true(2s, () => tab.is_visible("Next yard"))
  tab.scroll_by(css(".picture"), 0.0, -2000.0)
  away = tab.bounding_box(css(".ending"))
  settle(tab)
  expect away.y + away.height > 390.0 and tab.bounding_box(css(".ending")) == away
  go_to_yard(tab, 2)
  go_to_yard(tab, 1)
  expect tab.bounding_box(css(".ending")) == away
}

test "a card that comes back by Undo or a reload scrolls nothing" {
  tab = open_page(size: (844, 390))
  steal(tab, first_route)
  tab.scroll_by(css(".picture"), 0.0, -2000.0)
  (top, away) = (tab.bounding_box(css("h1")), tab.bounding_box(css(".ending")))
  expect top.y >= 0.0 and away.y + away.height > 390.0
  for key in ["r", "u"] { tab.press(key) }

  settle(tab)
  expect (tab.bounding_box(css("h1")), tab.bounding_box(css(".ending"))) == (top, away)
  tab.reload()
  settle(tab)
  expect (tab.bounding_box(css("h1")), tab.bounding_box(css(".ending"))) == (top, away)
}

test "a window that can't hold the card and the picture shows the card" {
  tab = open_page(size: (667, 375))
  steal(tab, first_route)
  picture = tab.bounding_box(css(".picture"))
  expect holds(window_of((667, 375)), tab.bounding_box(css(".ending")))
  expect picture.y + picture.height <= 0.0
}
