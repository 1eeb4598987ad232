// The grid's half weeks as dates. A first half ends at midday on Wednesday, and a second on Friday.
import time { Date }
import ./definition { end_of_half }

pub type Weeks = Int where 1 <= it <= 52, "Plan for 1 to 52 weeks."
pub type PlanDate = Date where 2000 <= it.year <= 2999, "Choose a year from 2000 to 2999."

// This and `last_day` are inline, so that the prover sees that the forecast's dates can't panic.
inline fn day_of(start: PlanDate, days: Int) -> Date {
  claim result.day_number() == start.monday().day_number() + days

  start.monday().plus_days(days) else panic("a plan ends long before the year 9999")
}

pub fn week_start(start: PlanDate, week: Size) -> Date { day_of(start, week * 7) }

pub fn first_day(start: PlanDate, half: Size) -> Date { day_of(start, half / 2 * 7 + half % 2 * 2) }

pub inline fn last_day(start: PlanDate, half: Size) -> Date {
  claim result.day_number() == end_of_half(start, half)

  day_of(start, half / 2 * 7 + half % 2 * 2 + 2)
}

pub fn friday_before(start: PlanDate) -> Date { day_of(start, -3) }

// How many weeks after the plan's first the date's week is.
pub fn week_of(start: PlanDate, date: Date) -> Int {
  claim 0 <= date.day_number() - (start.monday().day_number() + result * 7) < 7

  time.days_between(start.monday(), date).floor_div(7)
}

test "half weeks count from the Monday of the start's week" {
  sunday = Date { year: 2028, month: 1, day: 2 }
  spans = List.filled_by(3, half => "{first_day(sunday, half)} to {last_day(sunday, half)}")
  expect spans
    == ["2027-12-27 to 2027-12-29", "2027-12-29 to 2027-12-31", "2028-01-03 to 2028-01-05"]
}

// Where the end of a day lies along the grid, in half weeks. A weekend lies at the end of Friday.
pub fn position(start: PlanDate, date: Date) -> F64 {
  F64(week_of(start, date) * 2) + F64(min(date.weekday(), 5)) / 2.5
}

test "a weekend takes up no room, and an earlier date lies before the grid" {
  start = Date { year: 2027, month: 3, day: 15 }
  expect [5, 19, 21, 22].map(day => position(start, start.with_day(day))) == [-2.0, 2.0, 2.0, 2.4]
}
