import clock { FakeClock }
import test_tabs { wait }
import time
import ./steps {
  choose_load, eighth_of_january, enter_number, follow_hints, go_to_fresh_washing, heading,
  open_page, settle, thefts_shown,
}

with Clock = FakeClock { ms: eighth_of_january }, test_tabs

fn set_clock(moment: Str) {
  Clock.ms = (time.parse(moment) else panic("that isn't a time")).ms()
}

test "today goes by the device's calendar" {
  (moment, zone, number) = each(
    ("2027-01-08T23:30:00Z", "Europe/London", 8),
    ("2027-01-08T23:30:00Z", "Asia/Tokyo", 9),
    ("2026-12-31T12:00:00Z", "Europe/London", 1),
    ("2027-06-30T23:30:00Z", "Europe/London", 182),
    ("2027-12-31T12:00:00Z", "Europe/London", 365),
    ("2028-03-01T12:00:00Z", "Europe/London", 426),
  )
  set_clock(moment)
  tab = open_page(zone: zone, browser: zone)
  go_to_fresh_washing(tab)
  expect heading(tab) == "Light load No. {number}"
  enter_number(tab, "20")
  choose_load(tab, "Full")
  expect heading(tab) == "Full load No. 20"
  tab.click("Today")
  expect heading(tab) == "Full load No. {number}"
}

test "midnight doesn't change the yard on show" {
  set_clock("2027-01-08T23:30:00Z")
  tab = open_page()
  go_to_fresh_washing(tab)
  follow_hints(tab, 1)
  wait(1h)
  expect heading(tab) == "Light load No. 8" and thefts_shown(tab) == "1"
  tab.reload()
  settle(tab)
  expect heading(tab) == "Light load No. 8" and thefts_shown(tab) == "1"
  tab.click("Today")
  settle(tab)
  expect heading(tab) == "Light load No. 9" and thefts_shown(tab) == "0"
  enter_number(tab, "8")
  expect heading(tab) == "Light load No. 8" and thefts_shown(tab) == "1"
}
