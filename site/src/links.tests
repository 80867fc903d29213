import clock { FakeClock }
import test_tabs { open_tab, wait }
import ./first_yard { red_yoke }
import ./steps {
  eighth_of_january, enter_number, figures, follow_hints, go_to_fresh_washing, go_to_yard, heading,
  open_page, position, settle, steal, thefts_shown,
}

with Clock = FakeClock { ms: eighth_of_january }, test_tabs

const refusal = "There’s no such yard"

test "the address names a fresh yard, and only while it's on show" {
  tab = open_page()
  expect tab.address() == "/"
  go_to_fresh_washing(tab)
  expect tab.address() == "/?yard=light-8" and open_tab("/").address() == "/?yard=light-8"
  go_to_yard(tab, 2)
  expect tab.address() == "/"
  tab.reload()
  expect heading(tab) == "Hem First" and not tab.is_visible(refusal)
}

test "a copied link opens the same yard elsewhere, a year later, with no thefts" {
  set_time_limit(5m)
  sender = open_page(address: "/?yard=heavy-999999")
  at_first = position(sender)
  expect heading(sender) == "Heavy load No. 999999"
  follow_hints(sender, 1)
  sender.click("Copy link")
  expect sender.is_visible("Link copied")
  link = sender.copied() else panic("nothing was copied")
  expect link.starts_with("http") and link.ends_with("/?yard=heavy-999999")
  sender.close()

  wait(24h * 365)
  friend = open_page(zone: "Asia/Tokyo", browser: "friend")
  go_to_yard(friend, 4)
  follow_hints(friend, 1)
  go_to_fresh_washing(friend)
  expect heading(friend) == "Light load No. 373"
  enter_number(friend, "3")
  follow_hints(friend, 1)
  friend.visit("/?yard=heavy-999999")
  settle(friend)
  expect thefts_shown(friend) == "0" and position(friend) == at_first
  follow_hints(friend, 9)
  friend.click("Next yard")
  expect heading(friend) == "Heavy load No. 1" and friend.address() == "/?yard=heavy-1"
}

test "a link to a yard that has been played takes up the browser's own attempt" {
  tab = open_page(address: "/?yard=full-2&from=a-friend")
  expect tab.address() == "/?yard=full-2"
  follow_hints(tab, 1)
  go_to_yard(tab, 1)
  expect thefts_shown(open_page(address: "/?yard=full-2")) == "1"
}

test "a bad link says so, and the page opens as it would without one" {
  tab = open_page()
  steal(tab, [red_yoke])
  for id in ["heavy-0", "heavy-1000000", "damp-8", "light-2.5", "light-", "", "hem-first", "%ff"] {
    tab.visit("/?yard={id}")
    expect tab.is_visible(refusal) and figures(tab) == "53 69 1 3" and tab.address() == "/"
  }

  go_to_fresh_washing(tab)
  tab.visit("/?yard=damp-8")
  settle(tab)
  expect tab.is_visible(refusal) and heading(tab) == "Light load No. 8"
  expect tab.address() == "/?yard=light-8"
}

data Refuser {}

Refuser is Copier {
  fn write(self, _text: Str) -> Copier.write { :refused }
}

test "the page says so if the browser won't copy" with Copier = Refuser {} {
  tab = open_page(address: "/?yard=light-8")
  tab.click("Copy link")
  expect tab.is_visible("The link couldn’t be copied. It’s in the address bar.")
  expect not tab.is_visible("Link copied")
}
