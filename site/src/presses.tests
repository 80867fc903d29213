// A press acts once, even if its key is held or its click is doubled.
import test_tabs { BrowserTab, open_tab, wait }
import ./first_yard { cardigan_hem, mustard_sleeve, red_hem, red_ribs, red_yoke, teal_chest }
import ./help
import ./samples { attempt }
import ./steps { figures, open_page, settle, steal, stolen, stolen_button, thefts_shown }

with test_tabs

const three_thefts: List<Text> = [red_hem, red_ribs, teal_chest]

fn hold_for_two_seconds(tab: BrowserTab, key: Str) {
  tab.key_down(key)
  for pause in List.filled(3, 0ms) + List.filled(20, 100ms) {
    wait(pause)
    tab.key_repeat(key)
  }

  tab.key_up(key)
}

test "a held U takes back one thing, and two quick presses take back two" {
  tab = open_tab("/")
  steal(tab, three_thefts)
  tab.press("r")
  hold_for_two_seconds(tab, "u")
  expect figures(tab) == "65 69 3 3"
  hold_for_two_seconds(tab, "u")
  expect figures(tab) == "54 69 2 3"
  tab.press("u")
  wait(100ms)
  tab.press("u")
  expect figures(tab) == "40 69 0 3"
}

test "a shortcut acts as its key goes down, and not again while it's held" {
  key = help.commands[each(0..help.commands.size)].keys
  tab = open_tab("/")
  steal(tab, [red_hem])
  before = tab.screen()
  tab.key_down(key)
  settle(tab)
  expect tab.screen() != before

  // The mouse changes the game, so that any shortcut would have something to do again.
  if tab.is_visible("Let’s fly") { tab.click("Let’s fly") }
  steal(tab, [red_ribs])
  held = tab.screen()
  tab.key_repeat(key)
  settle(tab)
  expect tab.screen() == held
}

test "a key that's held on a button takes back one theft" {
  thefts = three_thefts + [cardigan_hem]
  (button, taken) = each(
    ("Undo", cardigan_hem),
    ("Knit it back", cardigan_hem),
    ("Give back {red_hem} +7", red_hem),
  )
  tab = open_tab("/")
  steal(tab, thefts)
  tab.focus(button)
  hold_for_two_seconds(tab, each("enter", "space"))
  expect thefts_shown(tab) == "3" and stolen(tab) == thefts.filter(it => it != taken)
}

test "a double click is one theft, even when the list moves up at once" {
  tab = open_tab("/")
  tab.set_reduced_motion(true)
  tab.double_click("{red_ribs} 14 fall +7")
  expect figures(tab) == "47 69 1 3"
}

test "a double click gives back one stripe, and the shorter attempt is remembered" {
  tab = open_tab("/")
  steal(tab, [red_hem, mustard_sleeve, red_yoke])
  expect figures(tab) == "65 69 3 3"
  tab.double_click(stolen_button(mustard_sleeve))
  shorter: (Text, List<Text>) = ("60 69 2 3", [red_hem, red_yoke])
  expect (figures(tab), stolen(tab)) == shorter
  tab.reload()
  expect (figures(tab), stolen(tab)) == shorter
  other = open_tab("/")
  expect (figures(other), stolen(other)) == shorter
  tab.click("Restart")
  tab.click("Undo")
  expect (figures(tab), stolen(tab)) == shorter
  tab.click("Undo")
  expect figures(tab) == "47 69 1 3" and stolen(tab) == [red_hem]
}

test "a double click on the only theft doesn't pull the thread that takes its place" {
  tab = open_page(saved: attempt(1, [red_hem]))
  was_at = tab.bounding_box(stolen_button(red_hem))
  tab.double_click(stolen_button(red_hem))
  expect figures(tab) == "40 69 0 3"
  expect tab.bounding_box("Navy pullover, red yoke 28 fall +13").overlaps(was_at)
}

test "a finger gives back one stripe, even with a double tap" {
  tab = open_page(size: (390, 800), has_touch: true)
  steal(tab, [red_hem, mustard_sleeve, red_yoke])
  was_at = tab.bounding_box(stolen_button(red_hem))
  tab.tap(stolen_button(red_hem))
  expect tab.bounding_box(stolen_button(mustard_sleeve)) == was_at
  tab.tap(stolen_button(mustard_sleeve))
  expect stolen(tab) == [mustard_sleeve, red_yoke]
  wait(1s)
  tab.tap(stolen_button(mustard_sleeve))
  expect stolen(tab) == [red_yoke]
}
