// Today's number for fresh washing, by the device's own calendar.
import locale
import ./fresh { Number }

pub fn today() -> Number {
  fresh.number_on(locale.local_date(Clock.now()) else panic("the device has no time zone"))
}
