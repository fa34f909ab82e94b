// The register's calendar. It counts in day numbers, and shows dates.
import time { Date }

pub const office_zone = "America/Mexico_City"

// The range is only there to catch a mistyped year.
pub type EntryDate = Date where 1970 <= it.year <= 2099, "Enter a date from 1970 to 2099."

pub fn date_of(day: Int) -> Date { Date.from_day_number(day) }

// How many days there are from `first` through `last`.
pub fn count(first: Date, last: Date) -> Int { time.days_between(first, last) + 1 }

// The month is in letters, since 1/2 is January to some of the team and February to the rest.
pub fn show(date: Date) -> Text { "{date.day} {month_name(date)} {date.year}" }

pub fn month_name(date: Date) -> Text { time.month_names[date.month - 1].first_bytes(3) }

// Says the month and the year only once if it can, as in "3 – 17 Feb 2027".
pub fn show_span(first: Date, last: Date) -> Text {
  if first == last { return show(last) }
  if first.year != last.year { return "{show(first)} – {show(last)}" }
  if first.month != last.month { return "{first.day} {month_name(first)} – {show(last)}" }
  "{first.day} – {show(last)}"
}

pub fn show_count(count: Int) -> Text { count.with_noun("day", "days") }
