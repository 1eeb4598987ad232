// The date on this device. The forecast never depends on it.
import locale
import time { Date }

pub fn read_clock() -> Date {
  locale.local_date(Clock.now()) else panic("today has a date")
}
