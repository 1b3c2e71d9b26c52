const day = 86_400

// An entry from the start of a day in January 1970, counted from 0.
fn entry(version: Str, days: Int) -> Entry {
  Entry { version, date_line: "{days + 1} Jan 1970 00:00 +0000" }
}

fn dated_entry(index: Size, version: Str, days: Int) -> Dated {
  Dated { origin: :entry(index, version), seconds: days * day }
}

expect read_dates([]).is_empty()

test "entries go from newest to oldest, and may share a date" {
  dates = read_dates([entry("3", 5), entry("2", 5), entry("1", 2)])
  expect dates == [dated_entry(0, "3", 5), dated_entry(1, "2", 5), dated_entry(2, "1", 2)]
}

test "only the first contradiction is reported" {
  entries = [entry("5", 9), entry("4", 5), entry("3", 6), entry("2", 1), entry("1", 8)]
  expect read_dates(entries) fails :out_of_order(above, below)
    and above == dated_entry(1, "4", 5)
    and below == dated_entry(2, "3", 6)
}

test "order goes by the instant, and not by the local time" {
  tokyo = Entry { version: "1", date_line: "2027-01-08T01:00:00+09:00" }
  hawaii = Entry { version: "2", date_line: "2027-01-07T07:00:00-10:00" }
  expect read_dates([hawaii, tokyo]) succeeds
  expect read_dates([tokyo, hawaii]) fails :out_of_order(_, _)
}

test "an unreadable date isn't skipped" {
  entries = [entry("2", 5), Entry { version: "1", date_line: "1970-01-02" }]
  expect read_dates(entries) fails :unreadable(:entry(1, "1"), :missing_zone)
}

fn whole(entries: [Entry]) -> Changelog { Changelog { entries, remaining_count: entries.size } }

fn on_day(days: u8) -> Moment { Moment.from_seconds(days * day) }

test "a version's entry is picked wherever it is, by its exact name" {
  entries = [entry("1.10", 9), entry("1.1", 5), entry("1", 2)]
  expect pick_entry(whole(entries), "1.1", on_day(9))?.dated == dated_entry(1, "1.1", 5)
  expect pick_entry(whole(entries), each("v1.1", "1.", ""), on_day(9)) is none
}

test "an entry in the future is refused, whichever version is built" {
  entries = [entry("2", 9), entry("1", 5)]
  expect pick_entry(whole(entries), each("1", "2", "3"), on_day(9) - 1us) fails :in_future(newest)
    and newest == dated_entry(0, "2", 9)
}

test "a contradiction is reported even if there's a date in the future too" {
  entries = [entry("3", 20), entry("2", 1), entry("1", 2)]
  expect pick_entry(whole(entries), "3", on_day(9)) fails :out_of_order(_, _)
}

test "two entries for a version only stop that version" {
  entries = [entry("2", 9), entry("1", 5), entry("1", 2)]
  expect pick_entry(whole(entries), "1", on_day(9)) fails :repeated_version(
    :entry(1, _),
    :entry(2, _),
  )
  expect pick_entry(whole(entries), "2", on_day(9))?.dated == dated_entry(0, "2", 9)
}
