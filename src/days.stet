// Dates as numbers of days, and their weekdays.
import big { Nat }
import time { Date }

// Counts from 1970-01-01, and covers the years 0 to 9999.
pub type Day = time.DayNumber

pub table Weekday | label: Str {
  mon             | "Mon"
  tue             | "Tue"
  wed             | "Wed"
  thu             | "Thu"
  fri             | "Fri"
  sat             | "Sat"
  sun             | "Sun"
}

// The days on which the family works.
pub type Week = Set<Weekday> where not it.is_empty()

// Day 0 was a Thursday.
pub fn weekday_of(day: Int) -> Weekday { Weekday.all[(day + 3).floor_mod(7)] }

// Returns the first working day that's `day` or later, which may be after the year 9999.
pub fn first_working_day(week: Week, day: Day) -> Int {
  claim day <= result and week.has(weekday_of(result))
  claim every earlier in day..result { not week.has(weekday_of(earlier)) }

  for later in day..day + 7 {
    if week.has(weekday_of(later)) { return later }
  }

  panic("a week has a working day")
}

// Returns the last working day that's `day` or earlier.
pub fn last_working_day(week: Week, day: Int) -> Int {
  claim result <= day and week.has(weekday_of(result))
  claim every later in result + 1..=day { not week.has(weekday_of(later)) }

  for earlier in reverse day - 6..day + 1 {
    if week.has(weekday_of(earlier)) { return earlier }
  }

  panic("a week has a working day")
}

// Returns the day that's `count` days later, or none if that's after the year 9999.
pub fn after(day: Day, count: Nat) -> Day? {
  claim if result is some(later) {
    later == day + count.value()
  } else {
    day + count.value() > 2_932_896
  }

  Day.of(day + Int(try u32.of(try count.to_u64())))
}

// Reads a date such as 2027-09-04.
pub fn parse(text: Str) -> Day? { (try Date.parse(text)).day_number() }

// Writes a date such as Sat 2027-09-04.
pub fn write(day: Day) -> Text { "{weekday_of(day).label} {Date.from_day_number(day)}" }
