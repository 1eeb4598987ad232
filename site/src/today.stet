// The date on this device. The forecast never depends on it.
import locale
import time { Date }

pub var date = read_clock()

// A timer that's set for midnight would run late if the device slept.
task follow_clock {
  loop {
    await sleep(1m)
    @date = read_clock()
  }
}

pub fn read_clock() -> Date {
  locale.local_date(Clock.now()) else panic("today has a date")
}
