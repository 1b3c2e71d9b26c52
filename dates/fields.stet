// Turns the parts of a written date into seconds since the epoch.

import time { month_names }
import ./calendar { count_days, days_since_epoch, month_length }
import ./digits { has_pair, pair, read_pair }
import ./problem { DateProblem }
import ./zones { had_other_offset, is_ambiguous, is_zone, read_zone, seconds_east }

// The parts of a date, as they were written. The zone is empty if there was none.
pub data Fields { year: [u8], month: [u8], day: [u8], clock: [u8], zone: [u8] }

// Returns the month that's named in English, in full or by three letters.
pub table named_month(name: [u8]) -> Int? {
  "Jan" or "January"   => 1
  "Feb" or "February"  => 2
  "Mar" or "March"     => 3
  "Apr" or "April"     => 4
  "May"                => 5
  "Jun" or "June"      => 6
  "Jul" or "July"      => 7
  "Aug" or "August"    => 8
  "Sep" or "September" => 9
  "Oct" or "October"   => 10
  "Nov" or "November"  => 11
  "Dec" or "December"  => 12
  else                 => none
}

// The table agrees with std's names, and has no others. The claims about dates all rely on it.
pub proof fn months_are_named_as_in_std(name: [u8]) {
  claim every index, month in month_names {
    (named_month(name) == index + 1) == (name == month.bytes or name == month.bytes[..3])
  }

  claim if named_month(name) is some(number) { 1 <= number <= 12 }
}

// Whether the day and the time are spelled as they should be, whatever their numbers are. If they
// aren't, the words were only taken for these fields because of where they stand.
pub spec fn Fields.is_well_formed(self) -> Bool {
  is_year(@year) and is_month(@month) and is_day(@day) and is_clock(@clock)
}

// Whether the zone could have meant more than one offset in this year.
pub spec fn Fields.has_ambiguous_zone(self) -> Bool {
  is_ambiguous(@zone) or (year_number(@year) < 1970 and had_other_offset(@zone))
}

// Whether the fields give a real day, a time of day and a zone with one meaning.
pub spec fn Fields.is_valid(self) -> Bool {
  @is_well_formed()
    and 1 <= month_number(@month) <= 12
    and 1 <= day_number(@day) <= month_length(year_number(@year), month_number(@month))
    and pair(@clock, 0) <= 23
    and pair(@clock, 3) <= 59
    and pair(@clock, 6) <= 59
    and is_zone(@zone)
    and not @has_ambiguous_zone()
}

// The instant that valid fields stand for, in seconds since the epoch.
pub spec fn Fields.instant(self) -> Int {
  86_400 * days_since_epoch(year_number(@year), month_number(@month), day_number(@day))
    + clock_seconds(@clock)
    - seconds_east(@zone)
}

// Whether this is what's wrong with the fields. A bad zone comes before a number out of range.
pub spec fn Fields.has_problem(self, problem: DateProblem) -> Bool {
  if not @is_well_formed() { return problem is :unknown_form }
  match problem {
    :missing_zone => @zone.is_empty()
    :ambiguous_zone => @has_ambiguous_zone()
    :unknown_zone => not is_zone(@zone) and not @zone.is_empty() and not is_ambiguous(@zone)
    :no_such_date => is_zone(@zone) and not @has_ambiguous_zone() and not @is_valid()
    :unknown_form => false
  }
}

pub fn Fields.read(self) -> Int {
  claim succeeds == @is_valid()
  claim if succeeds { result == @instant() }
  claim if @is_well_formed() and @zone.is_empty() { fails DateProblem.missing_zone }
  claim if @is_well_formed() and @has_ambiguous_zone() { fails DateProblem.ambiguous_zone }
  claim if fails problem { @has_problem(problem) }

  // A year of four digits keeps the date well inside a Moment's range.
  claim if succeeds { -63_000_000_000 < result < 254_000_000_000 }

  (year, month, day) = read_day(@year, @month, @day) else fail DateProblem.unknown_form
  (hour, minute, second) = read_clock(@clock) else fail DateProblem.unknown_form
  east = read_zone(@zone)
  if year < 1970 and had_other_offset(@zone) { fail DateProblem.ambiguous_zone }
  days = count_days(year, month, day) else fail DateProblem.no_such_date
  if hour > 23 or minute > 59 or second > 59 { fail DateProblem.no_such_date }
  86_400 * days + 3600 * hour + 60 * minute + second - east
}

// Whether the year, the month and the day are spelled as they should be.
pub fn Fields.spells_day(self) -> Bool { read_day(@year, @month, @day) is not none }

// A year has four digits, since the century of a shorter one would be a guess.
spec fn is_year(year: [u8]) -> Bool { year.size == 4 and has_pair(year, 0) and has_pair(year, 2) }

spec fn year_number(year: [u8]) -> Int { 100 * pair(year, 0) + pair(year, 2) }

spec fn is_month(month: [u8]) -> Bool {
  if month.size == 2 { has_pair(month, 0) } else { named_month(month) is not none }
}

spec fn month_number(month: [u8]) -> Int {
  if month.size == 2 { pair(month, 0) } else { named_month(month) else 0 }
}

spec fn is_day(day: [u8]) -> Bool {
  (day.size == 1 and '0' <= day[0] <= '9') or (day.size == 2 and has_pair(day, 0))
}

spec fn day_number(day: [u8]) -> Int {
  if day.size == 1 { day[0] - 48 } else { pair(day, 0) }
}

// Returns the numbers of the year, the month and the day, which needn't be in the calendar.
fn read_day(year: [u8], month: [u8], day: [u8]) -> (Int, Int, Int)? {
  if year.size != 4 { return none }
  century = try read_pair(year, 0)
  year_of_century = try read_pair(year, 2)
  month_of_year = try if month.size == 2 { read_pair(month, 0) } else { named_month(month) }
  day_of_month = match day {
    [digit] if digit.is_digit() => Int(digit - '0')
    [_, _] => try read_pair(day, 0)
    else => return none
  }

  (100 * century + year_of_century, month_of_year, day_of_month)
}

// A time of day is hh:mm or hh:mm:ss, and the seconds may have a fraction.
spec fn is_clock(clock: [u8]) -> Bool {
  has_pair(clock, 0)
    and has_pair(clock, 3)
    and clock[2] == ':'
    and (clock.size == 5 or (has_pair(clock, 6) and clock[5] == ':'))
    and (clock.size <= 8
      or (clock.size >= 10 and clock[8] is '.' | ',' and every c in clock[9..] { '0' <= c <= '9' }))
}

spec fn clock_seconds(clock: [u8]) -> Int {
  3600 * pair(clock, 0) + 60 * pair(clock, 3) + pair(clock, 6)
}

// Returns the hour, the minute and the whole second, which may be out of range.
fn read_clock(clock: [u8]) -> (Int, Int, Int)? {
  claim (result is not none) == is_clock(clock)
  claim if result is some((hour, minute, second)) {
    hour == pair(clock, 0) and minute == pair(clock, 3) and second == pair(clock, 6)
  }

  hour = try read_pair(clock, 0)
  minute = try read_pair(clock, 3)
  if clock[2] != ':' { return none }

  var second = 0
  if clock.size > 5 {
    if clock[5] != ':' { return none }
    second = try read_pair(clock, 6)
  }

  if clock.size > 8 and not is_fraction(clock[8..]) { return none }
  (hour, minute, second)
}

fn is_fraction(text: [u8]) -> Bool {
  text.size >= 2 and text[0] is '.' | ',' and text[1..].all(c => c.is_digit())
}
