import test_tabs { BrowserTab, css, open_tab, wait }
import ./first_yard { first_route }
import ./steps { steal }

data Listener {}

Listener is Speaker {
  fn play(self, _semitone: Int, _delay: F64, _seconds: F64) {}
}

with test_tabs, Speaker = Listener {}

const winning_tune: List<Int> = [12, 16, 19, 24, 19, 24, 28]

// It keeps the full frame rate, so that each stitch has a frame of its own.
fn notes_of_a_win(tab: BrowserTab) -> List<Int> {
  for name in first_route {
    tab.click(css(".choice .name", text: name))
    wait(3s)
  }

  expect tab.is_visible("The kite has its cloud!")
  Speaker.play.calls.map(call => call.args.semitone)
}

test "no note sounds while the sound is off" {
  set_time_limit(2m)
  tab = open_tab("/")
  tab.click("Turn the sound off")
  expect notes_of_a_win(tab) == []
}

test "with the sound on, each stitch has a note, and the winning tune plays once" {
  set_time_limit(2m)
  scale: List<Int> = [0, 2, 4, 7, 9, 12, 14, 16, 19, 21, 24, 26, 28]
  expect notes_of_a_win(open_tab("/")) == scale + scale[..11] + scale[..6] + winning_tune
}

test "after the sound has been off and on, a theft has all its notes, and the tune" {
  set_time_limit(2m)
  tab = open_tab("/")
  steal(tab, first_route)
  tab.click("Turn the sound off")
  wait(200ms)
  tab.click("Turn the sound on")
  tab.click("Undo")
  earlier = Speaker.play.calls.size
  tab.set_frame_rate(60)
  tab.click(css(".choice .name", text: first_route[2]))
  wait(3s)
  expect Speaker.play.calls[earlier..].map(call => call.args.semitone)
    == [0, 2, 4, 7, 9, 12] + winning_tune
}

test "with less motion there's only the tune, and that can be turned off too" {
  tab = open_tab("/")
  tab.set_reduced_motion(true)
  is_off = each(false, true)
  if is_off { tab.click("Turn the sound off") }
  expect notes_of_a_win(tab) == if is_off { [] } else { winning_tune }
}

test "the sound stays off after a reload" {
  tab = open_tab("/")
  tab.click("Turn the sound off")
  tab.reload()
  expect tab.is_visible("Turn the sound on")
}
