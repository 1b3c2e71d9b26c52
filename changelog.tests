import ./refusal

const day = 86_400

// An entry from the start of a day in January 1970, counted from 0.
fn entry(version: Str, days: Int) -> Entry {
  Entry { version, date_line: "{days + 1} Jan 1970 00:00 +0000" }
}

fn dated(index: Size, version: Str, days: Int) -> Dated {
  Dated { origin: :entry(index, version), seconds: days * day }
}

expect read_dates([]).is_empty()

test "entries go from newest to oldest, and may share a date" {
  dates = read_dates([entry("3", 5), entry("2", 5), entry("1", 2)])
  expect dates == [dated(0, "3", 5), dated(1, "2", 5), dated(2, "1", 2)]
}

test "only the first contradiction is reported" {
  entries = [entry("5", 9), entry("4", 5), entry("3", 6), entry("2", 1), entry("1", 8)]
  expect read_dates(entries) fails :out_of_order(above, below)
    and above == dated(1, "4", 5)
    and below == dated(2, "3", 6)
}

test "order goes by the instant, and not by the local time" {
  tokyo = Entry { version: "1", date_line: "2027-01-08T01:00:00+09:00" }
  hawaii = Entry { version: "2", date_line: "2027-01-07T07:00:00-10:00" }
  expect read_dates([hawaii, tokyo]) succeeds
  expect read_dates([tokyo, hawaii]) fails :out_of_order(_, _)
}

test "an unreadable date isn't skipped" {
  entries = [entry("2", 5), Entry { version: "1", date_line: "1970-01-02" }]
  expect read_dates(entries) fails :unreadable(:entry(1, "1"), :missing_zone)
}
