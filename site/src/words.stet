// How the page writes amounts and dates.
import locale
import time { Date }
import unicode
import ./rules/calendar { PlanDate }
import ./rules/work { Minutes, minutes_a_day, tenths_to_cover }

fn as_decimal(tenths: Int) -> Text {
  if tenths % 10 == 0 { "{tenths / 10}" } else { "{tenths / 10}.{tenths % 10}" }
}

// To the nearest tenth. Only no time at all is written as 0.
fn count_in(minutes: Minutes, unit: Minutes) -> Text {
  nearest = (minutes * 10 + unit / 2) / unit
  as_decimal(if minutes > 0 { max(1, nearest) } else { 0 })
}

pub fn hours(minutes: Minutes) -> Text { "{count_in(minutes, 60)} h" }

pub fn day_count(minutes: Minutes) -> Text { count_in(minutes, minutes_a_day) }

pub fn days(minutes: Minutes) -> Text { with_days(day_count(minutes)) }

// These two are for work that's left, which is rounded up.
pub fn day_count_left(left: Minutes) -> Text { as_decimal(tenths_to_cover(left)) }

pub fn days_left(left: Minutes) -> Text { with_days(day_count_left(left)) }

fn with_days(count: Str) -> Text {
  if count == "1" { "1 day" } else { "{count} days" }
}

pub fn short_date(date: Date) -> Text { locale.date(date, style: :month_and_day) }

pub fn weekday_date(date: Date) -> Text {
  "{locale.date(date, style: :short_weekday)} {short_date(date)}"
}

pub fn half_week(start: PlanDate, half: Size) -> Text {
  "{short_date(calendar.first_day(start, half))} – {short_date(calendar.last_day(start, half))}"
}

// Two letters that stand for a project, so that color isn't the only way to tell it.
pub fn initials(name: Str) -> Text {
  parts = name.split(' ').list().filter(part => not part.is_empty())
  if parts.size < 2 { return first_letters(name, 2) }
  unicode.upper(first_letters(parts[0], 1) + first_letters(parts[1], 1))
}

fn first_letters(word: Str, count: Size) -> Text {
  var letters = ""
  for letter in word.chars {
    if letters.char_count() < count { letters.push_char(letter) }
  }

  letters
}

expect [0, 1, 480, 1200, 1223, 1224].map(it => days(it))
  == ["0 days", "0.1 days", "1 day", "2.5 days", "2.5 days", "2.6 days"]

expect [0, 1, 433, 480, 481].map(it => days_left(it))
  == ["0 days", "0.1 days", "1 day", "1 day", "1.1 days"]

expect ["Card  freeze v2", "Épargne", "X"].map(it => initials(it)) == ["CF", "Ép", "X"]

pub fn weeks(halves: Int) -> Text {
  match halves {
    1 => "½ week"
    2 => "1 week"
    else => if halves % 2 == 0 { "{halves / 2} weeks" } else { "{halves / 2}½ weeks" }
  }
}

expect [1, 2, 3, 4].map(it => weeks(it)) == ["½ week", "1 week", "1½ weeks", "2 weeks"]
