// The register's calendar. It counts in day numbers, and shows dates.
import time { Date }

pub const office_zone = "America/Mexico_City"

// The range is only there to catch a mistyped year.
pub type EntryDate = Date where 1970 <= it.year <= 2099, "Enter a date from 1970 to 2099."

pub fn date_of(day: Int) -> Date { Date.from_day_number(day) }

// How many days there are from `first` through `last`.
pub fn count(first: Date, last: Date) -> Int { time.days_between(first, last) + 1 }
