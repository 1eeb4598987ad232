// How the page writes amounts and dates.
import locale
import time { Date }
import unicode
import ./rules/calendar
import ./rules/plan { PlanDate }
import ./rules/work { Minutes, minutes_a_day, minutes_a_tenth }

// To the nearest tenth. Only no time at all is written as 0.
fn count_in(minutes: Minutes, unit: Minutes) -> Text {
  nearest = (minutes * 10 + unit / 2) / unit
  tenths = if minutes > 0 { max(1, nearest) } else { 0 }
  if tenths % 10 == 0 { "{tenths / 10}" } else { "{tenths / 10}.{tenths % 10}" }
}

pub fn hours(minutes: Minutes) -> Text { "{count_in(minutes, 60)} h" }

pub fn day_count(minutes: Minutes) -> Text { count_in(minutes, minutes_a_day) }

pub fn days(minutes: Minutes) -> Text {
  count = day_count(minutes)
  if count == "1" { "1 day" } else { "{count} days" }
}

// Work that's left is rounded up to a tenth of a day, so that the figure shown would cover it.
pub fn rounded_up(left: Minutes) -> Minutes {
  claim left <= result < left + 48 and result % 48 == 0

  left.ceil_div(minutes_a_tenth) * minutes_a_tenth
}

pub fn days_left(left: Minutes) -> Text { days(rounded_up(left)) }

pub fn short_date(date: Date) -> Text { locale.date(date, style: :month_and_day) }

pub fn weekday_date(date: Date) -> Text {
  "{locale.date(date, style: :short_weekday)} {short_date(date)}"
}

pub fn half_week(start: PlanDate, half: Size) -> Text {
  "{short_date(calendar.first_day(start, half))} – {short_date(calendar.last_day(start, half))}"
}

// Two letters that stand for a project, so that color isn't the only way to tell it.
pub fn initials(name: Str) -> Text {
  parts = name.split(' ').list().filter(part => not part.is_empty())
  if parts.size < 2 { return first_letters(name, 2) }
  unicode.upper(first_letters(parts[0], 1) + first_letters(parts[1], 1))
}

fn first_letters(word: Str, count: Size) -> Text {
  var letters = ""
  for letter in word.chars {
    if letters.char_count() < count { letters.push_char(letter) }
  }

  letters
}

expect [0, 1, 480, 1200, 1223, 1224].map(it => days(it))
  == ["0 days", "0.1 days", "1 day", "2.5 days", "2.5 days", "2.6 days"]

expect ["Card  freeze v2", "Épargne", "X"].map(it => initials(it)) == ["CF", "Ép", "X"]

pub fn weeks(halves: Int) -> Text {
  match halves {
    1 => "½ week"
    2 => "1 week"
    else => if halves % 2 == 0 { "{halves / 2} weeks" } else { "{halves / 2}½ weeks" }
  }
}

expect [1, 2, 3, 4].map(it => weeks(it)) == ["½ week", "1 week", "1½ weeks", "2 weeks"]
