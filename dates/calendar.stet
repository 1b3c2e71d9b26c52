// Counts days in the Gregorian calendar.

import time { Date }

spec fn is_leap(year: Int) -> Bool { year % 4 == 0 and (year % 100 != 0 or year % 400 == 0) }

pub spec fn month_length(year: Int, month: Int) -> Int {
  match month {
    2 => if is_leap(year) { 29 } else { 28 }
    4 | 6 | 9 | 11 => 30
    else => 31
  }
}

// The days from the start of year 0 to the start of this year.
spec fn days_before_year(year: Int) -> Int {
  365 * year + (year + 3) / 4 - (year + 99) / 100 + (year + 399) / 400
}

spec fn days_before_month(year: Int, month: Int) -> Int {
  if month <= 1 {
    0
  } else {
    days_before_month(year, month - 1) + month_length(year, month - 1)
  }
}

pub spec fn days_since_epoch(year: Int, month: Int, day: Int) -> Int {
  days_before_year(year) - days_before_year(1970) + days_before_month(year, month) + day - 1
}

// Returns the days since January 1, 1970, or none if there's no such date.
pub fn count_days(year: Int, month: Int, day: Int) -> time.DayNumber? {
  claim (result is not none)
    == (0 <= year <= 9999 and 1 <= month <= 12 and 1 <= day <= month_length(year, month))
  claim if result is some(days) { days == days_since_epoch(year, month, day) }

  date = try Date.of(year, month, day)
  prove date.day_number() == days_since_epoch(year, month, day)
  date.day_number()
}
