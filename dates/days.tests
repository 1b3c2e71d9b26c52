// Entries that are days alone, in a project that states its offset.

import sourcedate { DateProblem, Dated, Entry, Offset, Refusal, Resolution }
import ../helpers { entry, markdown_sample, paris, utc, with_entries, with_text, yesterday }

// The entries' versions are 1, 2 and so on, from the top.
fn numbered(dates: [Str]) -> List<Entry> {
  List.filled_by(dates.size, i => entry("{i + 1}", dates[i]))
}

fn entry_at(index: u8, seconds: Int) -> Dated {
  Dated { origin: :entry(index, "{index + 1}"), seconds }
}

test "the record gives the offset only if a day alone decided" {
  dates = ["2027-01-05", "2026-06-01T12:00:00Z"]
  expect with_entries("1", numbered(dates), offset: paris) == Resolution {
    seconds: 1_799_103_600,
    decided_by: :entry(0, "1"),
    set_aside: [:no_tag, :files_not_needed],
    day_alone_at: Offset { minutes_east: 60 },
  }

  expect with_entries("2", numbered(dates), offset: paris).day_alone_at is none
  expect with_entries("3", numbered(dates), yesterday, paris).day_alone_at is none
}

test "a day doesn't hide a contradiction between its neighbors" {
  entries = numbered(["2027-01-05T09:00:00Z", "5 January 2027", "2027-01-05T10:00:00Z"])
  version = each("1", "2", "3", "4")
  expect with_entries(version, entries, offset: utc) fails :out_of_order(above, below)
    and above == entry_at(0, 1_799_139_600)
    and below == entry_at(2, 1_799_143_200)
}

test "a day may stand between two times in it" {
  dates = ["2027-01-05T09:00:00Z", "5 January 2027", "2027-01-05T09:00:00Z"]
  expect with_entries("2", numbered(dates), offset: utc).seconds == 1_799_107_200
}

test "a day is in the future if its first second is" {
  today = numbered(["2027-01-07"])
  expect with_entries("1", today, offset: Offset.parse("-08:30")).seconds == 1_799_310_600
  expect with_entries("1", today, offset: Offset.parse("-09:00")) fails :in_future(dated)
    and dated == entry_at(0, 1_799_312_400)
}

test "a time in the future is refused below a day that has begun" {
  entries = numbered(["2027-01-07", "2027-01-07T10:00:00Z", "2027-01-07T09:00:00Z"])
  version = each("1", "2", "4")
  expect with_entries(version, entries[..each(2, 3)], offset: utc) fails :in_future(dated)
    and dated == entry_at(1, 1_799_316_000)
}

test "a day is before 1970 if its first second is" {
  expect with_entries("1", numbered(["1970-01-01"]), offset: utc).seconds == 0
  expect with_entries("1", numbered(["1970-01-01"]), offset: paris) fails :before_1970(dated)
    and dated == entry_at(0, -3600)
}

test "an offset mends no other date" {
  (date, problem) = each(
    ("2026-02-29", DateProblem.no_such_date),
    ("2027-01-05 09:30", :missing_zone),
    ("2027-01-05 09:30 EST", :ambiguous_zone),
  )

  expect with_entries("1", numbered([date]), offset: paris) fails :unreadable(_, found)
    and found == problem

  day = "2027-01-05"
  expect with_entries("1", numbered([day]), day, paris) fails :unreadable(:tag, :missing_zone)
}

// Each has its earliest and latest second at +01:00, counted from the start of January 5 there.
const samples: [(Str, Int, Int); 7] = [
  ("2027-01-04", -86_400, -1),
  ("2027-01-04T22:59:59Z", -1, -1),
  ("2027-01-05", 0, 86_399),
  ("2027-01-04T23:00:00Z", 0, 0),
  ("2027-01-05T22:59:59Z", 86_399, 86_399),
  ("2027-01-05T23:00:00Z", 86_400, 86_400),
  ("2027-01-06", 86_400, 172_799),
]

test "any four dates around a day's ends are ordered as comparing every pair says" {
  start = 1_799_103_600
  for choice in 0..7.pow(4) {
    picked = List.filled_by(4, i => samples[choice / 7.pow(i) % 7])
    dates = picked.map(sample => sample.0)
    var clash: (Dated, Dated)? = none
    for below in 0..4 {
      for above in reverse 0..below {
        if clash is none and picked[below].1 > picked[above].2 {
          clash = (
            entry_at(u8(above), start + picked[above].1),
            entry_at(u8(below), start + picked[below].1),
          )
        }
      }
    }

    if clash is some(pair) {
      expect with_entries("2", numbered(dates), offset: paris) fails :out_of_order(above, below)
        and (above, below) == pair
    } else {
      expect with_entries("2", numbered(dates), offset: paris).seconds == start + picked[1].1
    }
  }
}

test "a day is later than its tag if its first second is" {
  midnight = "2027-01-05T00:00:00+01:00"
  expect with_text("1.2.0", markdown_sample, :markdown, midnight, paris).seconds == 1_799_103_600

  earlier = "2027-01-04T23:59:59+01:00"
  expect with_text(
    "1.2.0",
    markdown_sample,
    :markdown,
    earlier,
    paris,
  ) fails Refusal.later_than_tag(day, tag)
    and day.seconds == 1_799_103_600
    and tag.seconds == 1_799_103_599
  expect with_text(
    "1.2.0",
    markdown_sample,
    :markdown,
    "2027-01-05",
    paris,
  ) fails Refusal.unreadable(:tag, :missing_zone)
}

test "a faulty day's problem depends on its spelling, and on whether there's an offset" {
  (date, with_offset, without_offset) = each(
    ("2026-02-30", DateProblem.no_such_date, DateProblem.unknown_form),
    ("30 February 2026", :no_such_date, :missing_zone),
    ("5th January 2027", :missing_zone, :missing_zone),
  )

  entries = [entry("1.2", date)]
  expect with_entries("1.2", entries, yesterday, utc) fails :unreadable(:entry(0, "1.2"), problem)
    and problem == with_offset
  expect with_entries("1.2", entries, yesterday) fails :unreadable(:entry(0, "1.2"), problem)
    and problem == without_offset
}
