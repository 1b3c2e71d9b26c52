fn fields_in(date: Str) -> Fields? { find_fields(date.bytes.words().list()) }

test "every form of one instant is read alike" {
  date = each(
    "2027-01-07T08:30:00Z",
    "2027-01-07t08:30:00z",
    "2027-01-07T09:30+01",
    "2027-01-07T03:30:00.250-05:00",
    "2027-01-07 09:30:00+01:00",
    "2027-01-07 09:30:00 +0100",
    "2027-01-07 08:30 UTC",
    "Thu, 07 Jan 2027 09:30:00 +0100",
    "Thu,  7 January 2027 08:30:00 GMT",
    "6 Jan 2027 22:30 -1000",
    "Thu Jan 7 09:30:00 2027 +0100",
    "Thu Jan  7 09:30:00 CET 2027",
    "Thu Jan  7 05:30:00 -03 2027",
    "Thu Jan  7 08:30:00 UTC 2027 - Ann Lee <ann@example.org>",
  )

  expect fields_in(date) is some(fields) and fields.read() == 1_799_310_600
}

test "a form without its zone has an empty one" {
  date = each(
    "2027-01-07T09:30:00",
    "2027-01-07 09:30:00",
    "Thu, 07 Jan 2027 09:30:00",
    "Thu Jan 7 09:30:00 2027",
  )

  expect fields_in(date)?.zone == ""
}

test "words that could change a date's meaning aren't skipped" {
  date = each(
    "2027-01-07 09:30:00 UTC +2",
    "Thu, 07 Jan 2027 09:30:00 GMT +0100",
    "Thu, 07 Jan 2027 09:30:00 PM +0100",
    "Thu Jan 7 09:30:00 2027 UTC +2",
  )

  expect fields_in(date) is none
}

test "no form passes over a word that would move the time, wherever in the date it's put" {
  date = each(
    "2027-01-07T09:30:00+01:00",
    "2027-01-07 09:30:00+01:00",
    "2027-01-07 09:30:00 CET",
    "Thu, 07 Jan 2027 09:30:00 +0100",
    "7 Jan 2027 09:30 CET",
    "Thu Jan 7 09:30:00 2027 +0100",
    "Thu Jan 7 09:30:00 CET 2027",
    "Thu Jan 7 09:30:00 +01 2027",
  )
    .words()
    .list()

  var misread = List<Text>()
  for extra in "+2 -0500 +05:30 Z UTC JST EST (EST) UTC+2 GMT-0500 DST AM PM am pm".words() {
    for at in 0..=date.size {
      for author in ["", " - Ann <ann@example.org>"] {
        line = "{date[..at].join(" ")} {extra} {date[at..].join(" ")}{author}"
        fields = fields_in(line) else continue
        _ = fields.read() catch _ { continue }
        misread.push(line)
      }
    }
  }

  expect misread == []
}

test "an author may follow a Unix date" {
  author =
    each("- ann", "Ann Lee", "ann@example.org", "<am@example.org>", "JJ Lee", "Z. Lee", "Jay Z")
  expect fields_in("Thu Jan 7 09:30:00 CET 2027 {author}")?.zone == "CET"
}

test "a day and a month that could be swapped aren't read" {
  expect fields_in(each("07 01 2027 09:30 +0100", "07/01/2027 09:30 +0100")) is none
}

test "only a weekday's name may come before the day" {
  comma = each("", ",")
  for day in ["Mon", "Tue", "Wed", "Thu", "Fri", "Sat", "Sun"] {
    expect fields_in("{day}{comma} 07 Jan 2027 09:30 +0100") is not none
    expect fields_in("{day}{comma} Jan 7 09:30 2027 +0100") is not none
  }

  for word in ["Thr", "Jan", "before", "CET", "+0100", "1"] {
    expect fields_in("{word}{comma} 07 Jan 2027 09:30 +0100") is none
    expect fields_in("{word}{comma} Jan 7 09:30 2027 +0100") is none
  }
}
