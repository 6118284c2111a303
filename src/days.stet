// Dates as numbers of days, and their weekdays.
import time { Date }

// Counts from 1970-01-01, and covers the years 0 to 9999.
pub type Day = time.DayNumber

pub table Weekday | label: Str {
  mon             | "Mon"
  tue             | "Tue"
  wed             | "Wed"
  thu             | "Thu"
  fri             | "Fri"
  sat             | "Sat"
  sun             | "Sun"
}

// The days on which the family works.
pub type Week = Set<Weekday> where not it.is_empty()

// Day 0 was a Thursday.
pub fn weekday_of(day: Int) -> Weekday { Weekday.all[(day + 3).floor_mod(7)] }

// Reads a date such as 2027-09-04.
pub fn parse(text: Str) -> Day? { (try Date.parse(text)).day_number() }

// Writes a date such as Sat 2027-09-04.
pub fn write(day: Day) -> Text { "{weekday_of(day).label} {Date.from_day_number(day)}" }
