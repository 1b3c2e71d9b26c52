import time
import tzdata
import zone
import ../helpers { paris }

test "a date is found after each kind of label" {
  line = each(
    " -- Ann Lee <ann@example.org>  Thu, 07 Jan 2027 09:30:00 +0100",
    " -- Zoë <3 Lée> <zoe@example.org> Thu,  7 Jan 2027 09:30:00 +0100\r\n",
    "* Thu Jan 07 09:30:00 CET 2027 Ann Lee <ann@example.org> - 1.2-1",
    "Thu Jan  7 08:30:00 UTC 2027 - Ann Lee <ann@example.org>",
    "Date:   Thu Jan 7 09:30:00 2027 +0100",
    "## [1.2.0] - 2027-01-07T08:30:00Z",
    "2027-01-07 09:30:00 +0100\n",
  )

  expect read_line(line) == 1_799_310_600
}

test "a line with no zone is refused" {
  line = each(
    "2027-01-07",
    "7 Jan 2027",
    "Thu, 07 Jan 2027",
    "## [1.2.0] - 2027-01-07",
    "2027-01-07  Ann Lee  <ann@example.org>",
    "2027-01-07 Ann <ann@example.org>",
    "2027-01-07  ann@example.org",
    "* Thu Jan 07 2027 Ann Lee <ann@example.org> - 1.2-1",
    "* Thu Jan 07 2027 Ann Lee <ann@example.org> - 1:1.2-1",
    "* Thu Jan 07 2027 Ann Lee <ann@example.org> - 1:10.2-1",
    " -- Ann Lee <ann@example.org>  Thu, 07 Jan 2027 09:30:00",
  )

  expect read_line(line) fails :missing_zone
}

test "a line with no date in a known form is refused" {
  line = each("", "--", " -- Ann <ann@example.org>", "## [Unreleased]", "yesterday", "1799310600")
  expect read_line(line) fails :unknown_form
}

expect read_line("Thu Jan  7 09:30:00 IST 2027") fails :ambiguous_zone
expect read_line("Thu Jan  7 09:30:00 XYZ 2027") fails :unknown_zone
expect read_line("Tue, 30 Feb 2027 09:30:00 +0100") fails :no_such_date

test "a day isn't said to lack a zone if a time follows it" {
  line = each(
    "2027-01-07 09:30 +0100 Ann <ann@example.org>",
    "7 Jan 2027 at 09:30 +0100",
    "2027-01-07 0930 MEZ Ann <ann@example.org>",
    "2027-01-07 Thu 09:30 +0100 Ann <ann@example.org>",
    "* Thu Jan 07 2027 at 09:30 CET Ann <ann@example.org> - 1.2-1",
  )
  expect read_line(line) fails :unknown_form
}

test "a real date with a good zone isn't told that either is wrong" {
  line = each(
    "Thu Jan  7 09:30:00 PM CET 2027",
    "Thu Jan  7 09:30:00 PM +0100 2027",
    "Thu Jan  7 09:30:00 MET DST 2027",
    "Thu, 07 Jan 2027 09:30:00+0100",
    "Thu, 07 Jan 2027 9:30:00 +0100",
    "Thu, 07 Jan 27 09:30:00 +0100",
    "2027-01-07 UTC Ann <ann@example.org>",
    "2027-01-07 (09:30 CET) Ann <ann@example.org>",
    "2027-01-07 Ann <ann@example.org> 09:30+01:00",
  )

  expect read_line(line) fails :unknown_form
}

// This is what `date --iso-8601=ns` prints.
expect read_line("2027-01-07T09:30:00,123456789+01:00") == 1_799_310_600

test "a second zone after a Unix date isn't taken for its author" {
  line = each(
    "Thu Jan  7 09:30:00 UTC 2027 +0100",
    "Thu Jan  7 09:30:00 GMT 2027 EST",
    "* Thu Jan 07 09:30:00 CET 2027 PM Ann <ann@example.org> - 1.2-1",
  )

  expect read_line(line) fails :unknown_form
}

test "a second zone after a Unix date is refused in brackets too, or before a comma" {
  second = each("+0100", "-05:00", "+2", "Z", "CET", "EST", "UTC+2")
  (before, after) = each(("[", "]"), ("(", ")"), ("", ","), ("[", "],"), ("(", "),"))
  author = each("", " Ann <ann@example.org>")
  expect read_line(
    "Tue Jan 5 09:30:00 UTC 2027 {before}{second}{after}{author}"
  ) fails :unknown_form
}

test "an author in brackets may follow a Unix date" {
  author = each("[ann]", "(Ann Lee)", "Lee, Ann")
  expect read_line("Thu Jan 7 08:30:00 UTC 2027 {author}") == 1_799_310_600
}

test "an abbreviation that has had another offset is only read from 1970 on" {
  // Honolulu's HST was -1030 then.
  expect read_line("1940-06-01 12:00 HST") fails :ambiguous_zone

  name = each("HST", "NZST", "WEST", "WET")
  expect read_line("1969-12-31 23:59:59 {name}") fails :ambiguous_zone
  expect read_line("1970-01-01 00:00:00 {name}") succeeds
}

expect read_line("1969-12-31 23:59:59 UTC") == -1

expect read_line("Thu Jan 7") fails :unknown_form

test "a wrong weekday doesn't change the date" {
  expect read_line("Mon, 07 Jan 2027 09:30:00 +0100") == 1_799_310_600
}

// From the year 1000 to the year 9998.
type Instant = Int where -30_610_137_600 <= it <= 253_370_000_000
type Minutes = Int where -1439 <= it <= 1439

test "what strftime writes is read back" (seconds: Instant, minutes_east: Minutes) {
  offset = zone.Offset { seconds: 60 * minutes_east, name: "" }
  for pattern in [
    "%FT%T%:z", "%F %T %z", "%a, %d %b %Y %T %z", "%a %b %e %T %Y %z", "%a %b %e %T %z %Y",
  ] {
    expect read_line(offset.format(pattern, Moment.from_seconds(seconds))) == seconds
  }
}

test "what any place's clocks have ever shown is read as that instant, or its zone is refused" {
  var misread = Set<Text>()
  for name in tzdata.names() {
    place = tzdata.load(name) else panic("the database lists this name")
    var at = Moment.from_seconds(-5_000_000_000)  // In 1811, before any place had a zone.
    while at.seconds() < 2_000_000_000 {
      line = place.format("%F %T %Z", at)
      is_right = (read_line(line) == at.seconds()) catch problem {
        problem is :ambiguous_zone | :unknown_zone
      }

      if not is_right { misread.add(place.offset_at(at).name) }
      at = place.next_change(at) else break
    }
  }

  expect misread.keys().sorted() == []
}

test "a real date with a good zone is read rightly, or else only its form is blamed" (
  seconds: Instant,
) {
  offset = zone.Offset { seconds: 3600, name: "CET" }
  moment = Moment.from_seconds(seconds - seconds.floor_mod(60))
  for layout in layouts() {
    line = offset.format(layout, moment)
    if not is_read_as(line, moment.seconds()) { expect read_line(line) fails :unknown_form }
  }
}

fn is_read_as(line: Str, seconds: Int) -> Bool {
  (read_line(line) catch _ { return false }) == seconds
}

// Many ways to write a day, a time and a zone, most of which are in no known form.
fn layouts() -> List<Text> {
  var layouts = List<Text>()
  for clock in ["%T", "%R", "%k:%M", "%T.5", "%T,5", "%I:%M %p", "%I:%M%p", "%T,", "%Hh%M"] {
    for zone in [" %Z", " %z", " %:z"] + if clock.contains("%p") { [] } else { ["%Z", "%:z"] } {
      for (before, after) in [
        ("%FT", ""),
        ("%F ", ""),
        ("%F T", ""),
        ("%F (", ") Ann <ann@example.org>"),
        ("%F Ann <ann@example.org> ", ""),
        ("%a, %d %b %Y ", ""),
        ("%a, %d %b %y ", ""),
        ("%dth %B %Y ", ""),
        ("%d %b %Y, ", ""),
        ("%a %b %e ", " %Y"),
        ("%a %b %e, ", " %Y"),
        ("%a %b %e ", " %Y,"),
        ("* %a %b %d %Y at ", " Ann <ann@example.org> - 1:1.2-1"),
      ] {
        layouts.push("{before}{clock}{zone}{after}")
      }
    }
  }

  layouts
}

test "a damaged timestamp that's accepted means what std says it does" {
  var bytes = copy "2027-01-07T09:30:00+01:00".bytes
  bytes[each(0..25)] = "0123469:-+.TZ ".bytes[each(0..14)]
  line = bytes.into_text() else panic("every byte is ASCII")
  seconds = read_line(line) catch _ { return }
  expect time.parse(line)?.seconds() == seconds
}

test "a day alone is that whole day at the stated offset" {
  line = each(
    "2027-01-05",
    "Tue Jan 05 2027",
    "5 January 2027",
    "Tue, 05 Jan 2027",
    "## [1.2.0] - 2027-01-05",
    "2027-01-05  Ann Lee  <ann@example.org>",
    " -- Ann Lee <ann@example.org>  Tue, 05 Jan 2027",
    "* Tue Jan  5 2027 Ann Lee <ann@example.org> - 1:1.2-1",
  )

  expect read_span(line, paris) == Span { first: 1_799_103_600, last: 1_799_189_999 }
  expect read_span(line, none) fails :missing_zone
}

test "after RPM's star, a day's author needs no address" {
  author = each("Ann Lee - 1.1-1", "Jay Z", "Jay Z <jay@example.org> 1.1.1z")
  expect read_span("* Tue Jan 05 2027 {author}", paris).first == 1_799_103_600
  expect read_span("* Tue Jan 05 2027 {author}", none) fails :unknown_form
}

test "a day that isn't in the calendar is refused" {
  line = each("2026-02-29", "2027-13-01", "Tue Apr 31 2027", "0 January 2027")
  expect read_span(line, paris) fails :no_such_date
}

test "an offset doesn't stand in for a time's zone, or excuse any other fault" {
  (line, problem) = each(
    ("2027-01-05 09:30", DateProblem.missing_zone),
    ("5 January 2027 09:30", :missing_zone),
    ("2027-01-05 09:30 EST", :ambiguous_zone),
    ("2027-01-05 EST", :unknown_form),
    ("2027-01-05 +0900", :unknown_form),
    ("2027-01-05 noon", :unknown_form),
    ("2027-01-0x", :unknown_form),
    ("05 01 2027", :unknown_form),
    ("* Tue Jan 05 2027 JST Ann", :unknown_form),
    ("* Tue Jan 05 2027 0930 Ann", :unknown_form),
    ("* Tue Jan 05 2027 at 09:30 Ann <ann@example.org> - 1.2-1", :unknown_form),
  )

  expect read_span(line, each(none, some(paris))) fails found and found == problem
}

test "no way of writing a time with a zone is taken for a day alone" (seconds: Instant) {
  offset = zone.Offset { seconds: 3600, name: "CET" }
  for layout in layouts() {
    expect find_day(offset.format(layout, Moment.from_seconds(seconds))) is none
  }
}

test "the day that a clock shows includes that moment" (seconds: Instant, minutes_east: Minutes) {
  offset = zone.Offset { seconds: 60 * minutes_east, name: "" }
  for pattern in ["%F", "%a %b %d %Y", "%e %B %Y"] {
    span = read_span(offset.format(pattern, Moment.from_seconds(seconds)), Offset { minutes_east })
    expect span.first <= seconds <= span.last
    expect offset.format("%T", Moment.from_seconds(span.first)) == "00:00:00"
    expect offset.format("%T", Moment.from_seconds(span.last)) == "23:59:59"
  }
}
