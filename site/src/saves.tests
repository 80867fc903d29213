import clock { FakeClock }
import json
import random
import test_tabs { open_tab }
import ./first_yard {
  cardigan_hem, first_route, mustard_sleeve, red_hem, red_ribs, red_yoke, teal_chest,
}
import ./samples { stripe_in }
import ./steps {
  card_stars, choose_load, eighth_of_january, enter_number, fallen, figures, follow_hints,
  go_to_fresh_washing, go_to_yard, heading, open_page, position, settle, steal, thefts_shown,
  washday_stars,
}

with Clock = FakeClock { ms: eighth_of_january }, test_tabs

const long_way: List<Text> = [mustard_sleeve, red_hem, red_ribs, red_yoke]

test "a shorter win earns more stars, and a longer one takes none away" {
  tab = open_tab("/")
  steal(tab, long_way)
  expect tab.is_visible("4 thefts. It can be done in 3.") and washday_stars(tab) == 2
  tab.click("Restart")
  steal(tab, first_route)
  expect tab.is_visible("3 thefts. It can’t be done in fewer.") and washday_stars(tab) == 3
  tab.click("Restart")
  steal(tab, long_way)
  tab.reload()
  expect card_stars(tab) == 2 and washday_stars(tab) == 3
}

test "a win whose score couldn't be saved earns its stars when it's next seen" {
  tab = open_tab("/")
  tab.set_storage_full(true)
  steal(tab, first_route)
  tab.set_storage_full(false)
  tab.click("Next yard")
  tab.reload()
  go_to_yard(tab, 1)
  expect tab.is_visible("The kite has its cloud!") and washday_stars(tab) == 3
  tab.store(:local, "scores", none, is_heard: false)
  tab.reload()
  expect washday_stars(tab) == 3
}

test "a reload comes back to the same yard and the same thefts" {
  tab = open_tab("/")
  go_to_yard(tab, 2)
  steal(tab, ["Orange shawl, brown upper band"])
  go_to_yard(tab, 2)
  tab.reload()
  expect tab.is_visible("Hem First") and figures(tab) == "46 74 1 4"
  tab.click("Undo")
  expect figures(tab) == "37 74 0 4"
}

test "Undo and a reload each give back the position that the player had" {
  tab = open_tab("/")
  steal(tab, [teal_chest, red_hem])
  earlier = (tab.screen(), position(tab))
  steal(tab, [cardigan_hem])
  spoiled = (tab.screen(), position(tab))
  tab.reload()
  expect (tab.screen(), position(tab)) == spoiled
  tab.press("u")
  expect (tab.screen(), position(tab)) == earlier
  tab.reload()
  expect (tab.screen(), position(tab)) == earlier and fallen(tab) == 25
}

test "a bookmark is followed only as far as the rules allow" {
  tab = open_tab("/")
  (id, names, expected): (Text, List<Text>, Text) = each(
    ("first-thread", [red_hem, red_hem, red_yoke], "47 69 1 3"),
    ("elsewhere", [red_hem], "40 69 0 3"),
  )
  saved =
    `{"level": "` + id + `", "thefts": ` + json.encode(names.map(it => stripe_in(1, it))) + "}"
  tab.store(:local, "bookmark", saved)
  expect figures(open_tab("/")) == expected
  tab.store(:session, "own-bookmark", saved)
  tab.reload()
  expect figures(tab) == expected
}

test "two tabs play their own games, and share the better score" {
  (one, other) = (open_tab("/"), open_tab("/"))
  steal(other, long_way[..2])
  steal(one, first_route)
  expect figures(other) == "52 69 2 3"
  steal(other, long_way[2..])
  expect washday_stars(one) == 3 and washday_stars(other) == 3
}

test "each tab reloads to its own game, and a new tab takes up the latest" {
  (one, other) = (open_tab("/"), open_tab("/"))
  steal(one, [red_yoke])
  onlooker = open_tab("/")
  go_to_yard(other, 2)
  steal(other, ["Orange shawl, brown upper band"])
  one.reload()
  onlooker.reload()
  expect figures(one) == "53 69 1 3" and figures(onlooker) == "53 69 1 3"
  expect figures(open_tab("/")) == "46 74 1 4"
}

test "a key that has nothing to take back leaves another tab's attempt alone" {
  (idler, player) = (open_tab("/"), open_tab("/"))
  steal(player, [red_yoke])
  player.close()
  idler.press("u")
  idler.press("r")
  expect figures(open_tab("/")) == "53 69 1 3"
}

test "a tab comes back to its own attempt at a yard, and a restarted yard stays restarted" {
  (one, other) = (open_tab("/"), open_tab("/"))
  steal(one, [red_yoke])
  go_to_yard(one, 2)
  steal(other, [red_hem])
  go_to_yard(one, 1)
  expect figures(one) == "53 69 1 3"
  one.click("Restart")
  go_to_yard(one, 2)
  go_to_yard(one, 1)
  expect figures(one) == "40 69 0 3"
}

type Detour = visit | reload | reopen | idler_visits | idler_undoes | idler_restarts

// The idler is a tab that was opened first, and is never played in. A run in Chromium is slow, so
// there are just a few, which each take every detour three times.
test "an attempt changes only when somebody plays it" {
  set_time_limit(5m)
  var dice = random.new(each(1, 2, 3))
  var detours = Detour.all.flat_map(it => [it, it, it])
  dice.shuffle(edit detours)
  idler = open_tab("/")
  var player = open_tab("/")
  go_to_yard(player, 2)
  steal(player, ["Orange shawl, brown upper band"])
  go_to_yard(player, 1)
  steal(player, [red_yoke])
  for detour in detours {
    match detour {
      :visit => go_to_yard(player, 1 + dice.below(3))
      :reload => player.reload()
      :reopen => {
        player.close()
        player = open_tab("/")
      }
      :idler_visits => go_to_yard(idler, 1 + dice.below(3))
      :idler_undoes => if idler.is_disabled("Undo") { idler.press("u") }
      :idler_restarts => if idler.is_disabled("Restart") { idler.press("r") }
    }
  }

  for tab in [open_tab("/"), player] {
    for (number, expected) in [(1, "53 69 1 3"), (2, "46 74 1 4"), (3, "40 76 0 5")] {
      go_to_yard(tab, number)
      expect figures(tab) == expected
    }
  }
}

test "each yard keeps its own attempt and offer, and the tab its last fresh yard" {
  set_time_limit(3m)
  tab = open_page()
  steal(tab, [red_yoke, teal_chest])
  go_to_fresh_washing(tab)
  enter_number(tab, "1")
  follow_hints(tab, 2)
  with_two = figures(tab)
  tab.click("Restart")
  choose_load(tab, "Full")
  expect tab.is_disabled("Undo")
  follow_hints(tab, 1)
  tab.reload()
  settle(tab)
  expect heading(tab) == "Full load No. 1" and thefts_shown(tab) == "1"
  choose_load(tab, "Light")
  expect thefts_shown(tab) == "0"
  tab.click("Undo")
  expect figures(tab) == with_two and thefts_shown(tab) == "2"
  go_to_yard(tab, 1)
  expect figures(tab) == "64 69 2 3" and tab.address() == "/"
  tab.reload()
  expect figures(tab) == "64 69 2 3"
  go_to_fresh_washing(tab)
  expect heading(tab) == "Light load No. 1"
}

// This is spelled out as it was saved, so that it also holds the stripes' numbers fixed.
test "games and scores that were saved before there were offers still load" {
  tab = open_tab("/")
  saved = `{"level":"hem-first","thefts":[11],"others":{"first-thread":[12,20]}}`
  tab.store(:session, "own-bookmark", saved)
  tab.store(:local, "bookmark", saved)
  tab.store(:local, "scores", `{"best":{"first-thread":4}}`)
  tab.reload()
  for loaded in [tab, open_tab("/")] {
    expect figures(loaded) == "46 74 1 4" and washday_stars(loaded) == 2
    go_to_yard(loaded, 1)
    expect figures(loaded) == "64 69 2 3"
  }
}
