import test_tabs { BrowserTab, css, open_tab, wait }
import ./first_yard { first_route, red_hem, red_yoke, teal_chest }
import ./flight
import ./samples { played, pulled, stripe_named }
import ./steps { card_stars, fallen, figures, go_to_yard, settle }

with test_tabs

const frame = 20ms

// The end of the string, where the kite has to be drawn too.
fn kite_in(tab: BrowserTab) -> Point {
  course = tab.attribute(css(".string-edge"), "d") else panic("there's no string")
  (_, some(end)) = course.cut('L') else panic("the string isn't straight")
  expect tab.attribute(css(".kite"), "transform") == "translate({end})"
  numbers = end.split(' ').list().filter_map(word => word.to_int())
  Point { x: numbers[0], y: numbers[1] }
}

fn reach_in(tab: BrowserTab) -> Int {
  tab.texts(css("#reach"))[0].to_int() else panic("the reach isn't a number")
}

fn is_free(tab: BrowserTab) -> Bool { tab.count(css(`.choice[aria-disabled="true"]`)) == 0 }

// Lets a frame go by, in which the kite doesn't jump, outrun its string or cross the washing.
fn watch_frame(tab: BrowserTab, game: Game, earlier: Game) {
  last = kite_in(tab)
  wait(frame)
  now = kite_in(tab)
  expect flight.distance(last, now) < 65.0
  expect geometry.is_within(game.yard.hand, now, reach_in(tab))
  expect not if is_free(tab) { game.is_blocked(now) } else { earlier.is_blocked(now) }
}

// Pulls a thread, watches until another can be pulled, and returns how long that took.
fn pull(tab: BrowserTab, edit game: Game, name: Str) -> Duration {
  (earlier, start) = (copy game, kite_in(tab))
  game = pulled(game, stripe_named(game.yard, name))
  tab.click(css(".choice .name", text: name))
  expect kite_in(tab) == start and not is_free(tab)
  var waited = 0ms
  while not is_free(tab) {
    watch_frame(tab, game, earlier)
    waited += frame
    expect waited <= 2s
  }

  waited
}

fn watch_until_at_rest(tab: BrowserTab, game: Game, waited: Duration) {
  for _ in 0..(3s - waited).ms() / frame.ms() { watch_frame(tab, game, game) }

  rope = tab.attribute(css(".rope"), "d")
  expect kite_in(tab) == motion.perch(game)
  wait(1s)
  expect kite_in(tab) == motion.perch(game) and tab.attribute(css(".rope"), "d") == rope
}

test "the string goes around the pullover, to the sweater and back" {
  set_time_limit(3m)
  tab = open_tab("/")
  var expected = played(1, [])
  waited = pull(tab, edit expected, teal_chest)
  watch_until_at_rest(tab, expected, waited)
  expect figures(tab) == "51 69 1 3"
}

test "three thefts, each at the first moment, end on the cloud without a jump" {
  set_time_limit(3m)
  tab = open_tab("/")
  var expected = played(1, []), waited = 0ms
  for turn, name in first_route {
    waited = pull(tab, edit expected, name)
    expect reach_in(tab) == [53, 64, 70][turn]
  }

  watch_until_at_rest(tab, expected, waited)
  expect kite_in(tab) == expected.yard.cloud and card_stars(tab) == 3
}

// The kite can't get to its perch until the end of the scarf has let go.
test "a kite that's still flying goes on from where it is" {
  set_time_limit(3m)
  tab = open_tab("/")
  go_to_yard(tab, 2)
  var expected = played(2, [])
  _ = pull(tab, edit expected, "Green scarf, lower band")
  paused = kite_in(tab)
  wait(200ms)
  expect kite_in(tab) != paused and kite_in(tab) != motion.perch(expected)
  waited = pull(tab, edit expected, "Orange shawl, brown upper band")
  watch_until_at_rest(tab, expected, waited)
}

test "Undo and Restart put the kite back at once" {
  tab = open_tab("/")
  perch = kite_in(tab)
  tab.click("{teal_chest} 25 fall +11")
  wait(800ms)
  expect kite_in(tab) != perch
  tab.press(each("u", "r"))
  expect kite_in(tab) == perch
}

test "the string grows only once the kite has got to the thread" {
  tab = open_tab("/")
  tab.click("{red_yoke} 28 fall +13")
  wait(300ms)
  expect figures(tab) == "40 69 1 3" and tab.count(css(".crimp")) == 0
  wait(500ms)
  expect tab.count(css(".crimp")) == 1 and fallen(tab) == 0
  wait(500ms)
  expect figures(tab) == "53 69 1 3" and fallen(tab) == 28
}

test "the keyboard doesn't start a second theft in mid-flight" {
  tab = open_tab("/")
  tab.click("{red_hem} +7")
  wait(800ms)
  tab.press("tab")
  tab.press("enter")
  settle(tab)
  expect figures(tab) == "47 69 1 3"
}

test "Undo in mid-flight calls the theft off" {
  tab = open_tab("/")
  tab.click("{red_yoke} 28 fall +13")
  wait(800ms)
  tab.click("Undo")
  settle(tab)
  expect figures(tab) == "40 69 0 3" and tab.count(css(".is-hanging")) == 176
}

test "changing yards in mid-flight leaves the flight behind" {
  tab = open_tab("/")
  tab.click("{red_yoke} 28 fall +13")
  wait(700ms)
  go_to_yard(tab, 2)
  expect figures(tab) == "37 74 0 4"
  settle(tab)
  expect figures(tab) == "37 74 0 4" and fallen(tab) == 0
}

test "a theft is over at once for someone who asks for less motion" {
  tab = open_tab("/")
  tab.set_reduced_motion(true)
  tab.click("{red_hem} +7")
  expect figures(tab) == "47 69 1 3"
}
