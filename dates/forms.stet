// Finds the fields among a date's words, in each of the forms that have a time. days.stet has the
// spellings of a day alone.

import ./fields { Fields, named_month }
import ./zones { looks_like_zone }

const clock_characters = ascii_set("0123456789:.,")

internal table is_weekday(word: [u8]) -> Bool {
  "Mon" or "Tue" or "Wed" or "Thu" or "Fri" or "Sat" or "Sun" => true
  "Mon," or "Tue," or "Wed," or "Thu," or "Fri," or "Sat," or "Sun," => true
  else => false
}

// Whether the words write these fields in any of the forms.
pub spec fn is_written(words: [[u8]], fields: Fields) -> Bool {
  fields.clock.has(':')
    and (is_iso(words, fields)
      or is_mail(words, fields)
      or is_git(words, fields)
      or is_unix(words, fields))
}

// 2027-01-07T09:30:00+01:00, which may have a space for the T, and then one before the zone.
spec fn is_iso(words: [[u8]], fields: Fields) -> Bool {
  date = fields.year + "-" + fields.month + "-" + fields.day
  time = fields.clock + fields.zone
  is_joined = (every c in fields.clock { clock_characters.has(c) })
    and (fields.zone.is_empty() or not clock_characters.has(fields.zone[0]))

  fields.year.size == 4 and fields.month.size == 2 and fields.day.size == 2 and match words {
    [word] => is_joined and (word == date + "T" + time or word == date + "t" + time)
    [first, second] => is_joined and first == date and second == time
    [first, clock, zone] => first == date and clock == fields.clock and zone == fields.zone
    else => false
  }
}

// Thu, 7 Jan 2027 09:30:00 +0100, which needn't have the weekday.
spec fn is_mail(words: [[u8]], fields: Fields) -> Bool {
  at = if words.size > 0 and is_weekday(words[0]) { 1 } else { 0 }
  ends_with_zone(words, at + 4, fields.zone)
    and words[at] == fields.day
    and words[at + 1] == fields.month
    and words[at + 2] == fields.year
    and words[at + 3] == fields.clock
    and starts_with_digit(fields.day)
    and named_month(fields.month) is not none
}

// Thu Jan 7 09:30:00 2027 +0100
spec fn is_git(words: [[u8]], fields: Fields) -> Bool {
  starts_like_ctime(words, fields)
    and ends_with_zone(words, 5, fields.zone)
    and words[4] == fields.year
    and starts_with_digit(fields.year)
}

// Thu Jan 7 09:30:00 CET 2027, which may be followed by an author.
spec fn is_unix(words: [[u8]], fields: Fields) -> Bool {
  starts_like_ctime(words, fields)
    and words.size >= 6
    and words[4] == fields.zone
    and words[5] == fields.year
    and not starts_with_digit(fields.zone)
    and (words.size == 6 or not moves_time(words[6]))
}

spec fn starts_like_ctime(words: [[u8]], fields: Fields) -> Bool {
  words.size >= 4
    and is_weekday(words[0])
    and words[1] == fields.month
    and words[2] == fields.day
    and words[3] == fields.clock
    and named_month(fields.month) is not none
}

// Whether the zone is the last word, at `at`, or else is empty because the words stop there.
spec fn ends_with_zone(words: [[u8]], at: Int, zone: [u8]) -> Bool {
  (words.size == at and zone.is_empty()) or (at >= 0 and words.size == at + 1 and words[at] == zone)
}

spec fn starts_with_digit(word: [u8]) -> Bool { word.size > 0 and '0' <= word[0] <= '9' }

pub fn find_fields(words: [[u8]]) -> Fields? {
  claim if result is some(fields) { is_written(words, fields) }

  // No words have a second reading, and none that have a reading are passed over.
  claim every fields: Fields {
    if is_written(words, fields) { result == fields }
  }

  found = try match words {
    [word] if word.size > 10 and word[10] is 'T' | 't' => joined_iso_fields(word[..10], word[11..])
    [date, time] => joined_iso_fields(date, time)
    [date, clock, zone] => iso_fields(date, clock, zone)
    [weekday, ..] if is_weekday(weekday) => mail_fields(words[1..]) else ctime_fields(words[1..])
    else => mail_fields(words)
  }

  // After a day alone, an author's name would otherwise be taken for the time.
  if found.clock.has(':') { found } else { none }
}

fn joined_iso_fields(date: [u8], time: [u8]) -> Fields? {
  clock_end = time.skip(0, clock_characters)
  iso_fields(date, time[..clock_end], time[clock_end..])
}

internal fn iso_fields(date: [u8], clock: [u8], zone: [u8]) -> Fields? {
  if date.size != 10 or date[4] != '-' or date[7] != '-' { return none }
  Fields { year: date[..4], month: date[5..7], day: date[8..], clock, zone }
}

fn mail_fields(words: [[u8]]) -> Fields? {
  fields = match words {
    [day, month, year, clock] => Fields { year, month, day, clock, zone: "" }
    [day, month, year, clock, zone] => Fields { year, month, day, clock, zone }
    else => return none
  }

  // With a month in digits, 01 07 could be in January or in July.
  if is_numeric(fields.day) and named_month(fields.month) is not none { fields } else { none }
}

fn ctime_fields(words: [[u8]]) -> Fields? {
  [month, day, clock, ..] = words else return none
  if named_month(month) is none { return none }
  match words[3..] {
    [year] if is_numeric(year) => Fields { year, month, day, clock, zone: "" }
    [year, zone] if is_numeric(year) => Fields { year, month, day, clock, zone }
    [_, _, next, ..] if moves_time(next) => none
    [zone, year, ..] if not is_numeric(zone) => Fields { year, month, day, clock, zone }
    else => none
  }
}

// Whether a word that follows a date would change its meaning, and so can't be skipped as a name.
fn moves_time(word: [u8]) -> Bool {
  looks_like_zone(word) or word is "AM" | "PM" | "am" | "pm" | "DST"
}

internal fn is_numeric(word: [u8]) -> Bool { word.first() is some(c) and c.is_digit() }
