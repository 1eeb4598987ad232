// The grid's half weeks as dates. A first half ends at midday on Wednesday, and a second on Friday.
import time { Date }
import ./plan { PlanDate }

fn day_of(start: PlanDate, days: Int) -> Date {
  start.monday().plus_days(days) else panic("a plan ends long before the year 9999")
}

pub fn week_start(start: PlanDate, week: Size) -> Date { day_of(start, week * 7) }

pub fn first_day(start: PlanDate, half: Size) -> Date { day_of(start, half / 2 * 7 + half % 2 * 2) }

pub fn last_day(start: PlanDate, half: Size) -> Date {
  day_of(start, half / 2 * 7 + half % 2 * 2 + 2)
}

test "half weeks count from the Monday of the start's week" {
  sunday = Date { year: 2028, month: 1, day: 2 }
  spans = List.filled_by(3, half => "{first_day(sunday, half)} to {last_day(sunday, half)}")
  expect spans
    == ["2027-12-27 to 2027-12-29", "2027-12-29 to 2027-12-31", "2028-01-03 to 2028-01-05"]
}
