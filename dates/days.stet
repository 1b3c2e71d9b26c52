// Recognizes a day alone, which has no time or zone, and may be followed by an author. Most GNU,
// RPM and Markdown changelogs give one. It begins at a different instant in each zone.

import time { Date }
import ./fields { Fields, named_month }
import ./forms { is_numeric, is_weekday, iso_fields }
import ./zones { looks_like_zone }

const digits = ascii_set("0123456789")

// A day that's written in `word_count` words. Its fields are those of its midnight in UTC.
pub data Day { midnight: Fields, word_count: Size }

// Whether the words begin with this day, as 2027-01-05, Tue Jan 05 2027 or 5 January 2027. The last
// may have a weekday before it.
pub spec fn begins_with_day(words: [[u8]], day: Day) -> Bool {
  Fields { year, month, day: number, clock, zone } = day.midnight
  is_named = named_month(month) is not none
  clock == "00:00"
    and zone == "Z"
    and day.midnight.is_well_formed()
    and day.word_count <= words.size
    and match day.word_count {
      1 => month.size == 2 and number.size == 2 and words[0] == year + "-" + month + "-" + number
      3 => is_named and words[0] == number and words[1] == month and words[2] == year
      4 => is_named
        and is_weekday(words[0])
        and words[3] == year
        and ((words[1] == month and words[2] == number)
          or (words[1] == number and words[2] == month))
      else => false
    }
}

// Returns the day that the words begin with, which needn't be in the calendar.
fn leading_day(words: [[u8]]) -> Day? {
  claim if result is some(day) { begins_with_day(words, day) }
  claim every day: Day {
    if begins_with_day(words, day) { result == day }
  }

  found = try (iso_day(words) else named_day(words))
  if found.midnight.spells_day() { found } else { none }
}

// This and `named_day` have all the spellings of a day. They find its fields, but don't check them.
fn iso_day(words: [[u8]]) -> Day? {
  Day { midnight: try iso_fields(try words.first(), "00:00", "Z"), word_count: 1 }
}

fn named_day(words: [[u8]]) -> Day? {
  match words {
    [weekday, month, day, year, ..] if is_weekday(weekday) and is_month_and_year(month, year) =>
      Day.new(year, month, day, 4)
    [weekday, day, month, year, ..] if is_weekday(weekday) and is_month_and_year(month, year) =>
      Day.new(year, month, day, 4)
    [day, month, year, ..] if is_month_and_year(month, year) => Day.new(year, month, day, 3)
    else => none
  }
}

fn Day.new(year: [u8], month: [u8], day: [u8], word_count: Size) -> Day {
  Day { midnight: Fields { year, month, day, clock: "00:00", zone: "Z" }, word_count }
}

fn is_month_and_year(month: [u8], year: [u8]) -> Bool {
  named_month(month) is not none and year.size == 4 and is_numeric(year)
}

// Returns the day that an entry may stand for at a stated offset, if the words give only that and
// perhaps an author. `is_rpm` says whether they came after RPM's star.
pub fn find_day_alone(words: [[u8]], is_rpm: Bool) -> Day? {
  day = try leading_day(words)
  if day.word_count == words.size { return day }

  is_alone = if is_rpm {
    has_only_rpm_author_after(words, day)
  } else {
    has_only_author_after(words, day)
  }

  if is_alone { day } else { none }
}

// Whether words that can't be read are refused for having no zone, and not for their form. This
// differs from `find_day_alone` in three ways:
// - A day in ISO's spelling has to be in the calendar, so 2026-02-30 doesn't count.
// - A day with a named month may be misspelled, so 5th January 2027 counts.
// - An author always needs an address, even after RPM's star.
pub fn looks_like_day_alone(words: [[u8]]) -> Bool {
  is_real_iso_day = words.first() is some(first) and Date.parse(first) is not none
  found = if is_real_iso_day { iso_day(words) } else { named_day(words) }
  found is some(day) and has_only_author_after(words, day)
}

// Whether the words end with their day, or with a time that directly follows it.
pub fn ends_in_day(words: [[u8]]) -> Bool {
  day = leading_day(words) else return false
  words.size == day.word_count or (words.size == day.word_count + 1 and words.any(has_time))
}

// Whether any words after the day are an author, who is known by having an address.
fn has_only_author_after(words: [[u8]], day: Day) -> Bool {
  if words.any(word => ends_like_zone(word) or has_time(word)) { return false }
  next = words.get(day.word_count) else return true
  not is_numeric(next) and words.any(word => word.has('@'))
}

// The same for an RPM line, whose author needn't have an address. A word is only taken for a zone
// if it comes first or follows a number, so that the author may be Jay Z.
fn has_only_rpm_author_after(words: [[u8]], day: Day) -> Bool {
  next = words.get(day.word_count) else return true
  if is_numeric(next) or ends_like_zone(next) or words.any(has_time) { return false }

  // The last word may be a version such as 1.1.1z.
  for at in day.word_count..words.size - 1 {
    if is_numeric(words[at]) and (ends_like_zone(words[at]) or looks_like_zone(words[at + 1])) {
      return false
    }
  }

  true
}

// Whether the word is a zone, or has one after a number, as 09h30CET does.
fn ends_like_zone(word: [u8]) -> Bool {
  looks_like_zone(word)
    or (word.find_last_where(c => c.is_digit()) is some(at) and looks_like_zone(word[at + 1..]))
}

// Whether the word has a time in it, which a zone may be joined to. 1:2.0 and 1:10.2 are versions.
fn has_time(word: [u8]) -> Bool {
  (_, after) = word.cut(':')
  after is some(minutes) and minutes.skip(0, digits) == 2 and minutes.get(2) != '.'
}
