// Reads the date in a changelog's date line.

import ./days { Day, begins_with_day, ends_in_day, find_day_alone, looks_like_day_alone }
import ./fields { Fields }
import ./forms { find_fields, is_written }
import ./offset { Offset }
import ./problem { DateProblem }

// Whether the line writes a date with these fields.
pub spec fn has_fields(line: [u8], fields: Fields) -> Bool {
  words = line.word_list()
  is_written(words[label_size(words)..], fields)
}

// Whether this is what's wrong with the line. One that's in none of the forms may give a day alone,
// which has no zone. Telling that from an unknown form is only tested.
pub spec fn has_problem(line: [u8], problem: DateProblem) -> Bool {
  if any fields: Fields { has_fields(line, fields) } {
    every fields: Fields {
      if has_fields(line, fields) { fields.has_problem(problem) }
    }
  } else {
    problem is :unknown_form | :missing_zone
  }
}

// How many words come before the date.
spec fn label_size(words: [[u8]]) -> Int {
  claim 0 <= result <= words.size

  if words.size >= 1 and words[0] == "--" {
    (words.find_last_where(word => word.ends_with(">")) else 0) + 1
  } else if words.size >= 1 and (words[0] == "*" or words[0] == "Date:") {
    1
  } else if words.size >= 3 and words[0] == "##" and words[2] == "-" {
    3
  } else {
    0
  }
}

// Returns the line's date in seconds since the epoch.
pub fn read_line(line: Str) -> Int fails DateProblem {
  claim if succeeds {
    any fields: Fields {
      has_fields(line, fields) and fields.is_valid() and result == fields.instant()
    }
  }

  claim every fields: Fields {
    if has_fields(line, fields) {
      succeeds == fields.is_valid() and (if succeeds { result == fields.instant() })
    }
  }

  claim every fields: Fields {
    if has_fields(line, fields) and fields.is_well_formed() {
      (if fields.zone.is_empty() { fails DateProblem.missing_zone })
        and (if fields.has_ambiguous_zone() { fails DateProblem.ambiguous_zone })
    }
  }

  claim if fails problem { has_problem(line, problem) }

  words = line.bytes.words().list()
  date = words[date_start(words)..]
  if find_fields(date) is some(fields) { return fields.read() }
  fail if looks_like_day_alone(date) { DateProblem.missing_zone } else { DateProblem.unknown_form }
}

// The earliest and the latest second that a date may stand for.
pub data Span { first: Int, last: Int }

// Whether this is what's wrong with an entry's date line.
pub spec fn has_span_problem(line: Str, offset: Offset?, problem: DateProblem) -> Bool {
  if offset is not none and find_day(line) is some(day) {
    problem is :no_such_date and not day.midnight.is_valid()
  } else {
    read_line(line) fails found and found == problem and has_problem(line, problem)
  }
}

// Reads an entry's date line, which may be a day alone if the project's offset is stated.
pub fn read_span(line: Str, offset: Offset?) -> Span fails DateProblem {
  claim if offset is some(stated) and find_day(line) is some(day) {
    succeeds == day.midnight.is_valid()
      and if succeeds {
        result.first == day.midnight.instant() - 60 * stated.minutes_east
          and result.last + 1 - result.first == 24 * 60 * 60
      }
  } else if read_line(line) returns seconds {
    succeeds and result.first == seconds and result.last == seconds
  } else {
    read_line(line) fails problem and fails problem
  }

  claim if fails problem { has_span_problem(line, offset, problem) }

  if offset is some(stated) and find_day(line) is some(day) {
    first = day.midnight.read() - 60 * stated.minutes_east
    return Span { first, last: first + 86_399 }
  }

  seconds = read_line(line)
  Span { first: seconds, last: seconds }
}

// Returns the line's day, if it has no time and no zone.
pub fn find_day(line: Str) -> Day? {
  spec all = line.bytes.word_list()
  spec written = all[label_size(all)..]

  claim if result is some(day) { begins_with_day(written, day) }
  claim every day: Day {
    if begins_with_day(written, day) and day.word_count == written.size { result == day }
  }

  // A line that has a time in one of the forms is never taken for a day, even if it lacks a zone.
  claim every fields: Fields {
    if has_fields(line, fields) { result is none }
  }

  words = line.bytes.words().list()
  date = words[date_start(words)..]
  if find_fields(date) is not none { return none }
  find_day_alone(date, is_rpm: words is ["*", ..])
}

// Whether the last word is part of the date, and so isn't an author's name or a version.
pub fn ends_in_date(words: [[u8]]) -> Bool {
  // Only a Unix date has words after it, and it takes six.
  if find_fields(words) is not none { words.size <= 6 } else { ends_in_day(words) }
}

fn date_start(words: [[u8]]) -> Size {
  claim result == label_size(words)

  match words {
    // Debian's trailer has the maintainer's name and address first.
    ["--", ..] => (words.find_last_where(word => word.ends_with(">")) else 0) + 1
    ["*" | "Date:", ..] => 1
    ["##", _, "-", ..] => 3
    else => 0
  }
}
