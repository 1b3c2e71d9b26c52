import sourcedate { Refusal, TextRefusal }
import ../dates/lines { read_line, read_span }
import ../helpers { rpm_sample, utc, with_text, yesterday }

fn only_entry(line: Str) -> Entry { rpm_entry(line) else panic("the line has a star") }

fn versions_in(text: Str) -> List<Text> { rpm_entries(text.lines()).map(entry => entry.version) }

test "only the lines that start with a star are entries, after any %changelog" {
  log = "* Tue Jan 05 2027 Ann 2\n- Fix\n * 3\n  %changelog\n\n*Mon Jan 04 2027 Ann 1\n"
  before = each("", "* fast 4\n%changelog\n", "* fast 4\n%changelog \t\n")
  expect versions_in(before + log) == ["2", "1"]
}

test "any author may come between the date and the version" {
  (date, seconds) =
    each(("Tue Jan 05 2027", 1_799_107_200), ("Tue Jan  5 09:30:00 UTC 2027", 1_799_141_400))
  author = each("Ann Lee <ann@example.org>", "Ann Lee", "ann", "<ann@example.org>", "Jay Z", "Zoë")
  version = each("1.2-1", "1:1.2-1", "1:17-2", "1.1.1z", "2027")
  entry = only_entry("* {date} {author}{each(" ", " - ")}{version}{each("", " ")}")
  expect entry.version == version and read_span(entry.date_line, utc).first == seconds
}

test "with no offset, a day lacks its zone whether or not its author has an address" {
  entry = only_entry("* Tue Jan 05 2027 {each("Ann Lee", "Ann <ann@example.org>")} - 1.2-1")
  expect read_line(entry.date_line) fails :missing_zone
}

test "an entry has no version unless its last word starts with a digit" {
  entry = only_entry(
    "* Tue Jan 05 2027 Ann <ann@example.org>{each("", " -", " - v1.2", " -1.2-1", " 1.2-1 rebuilt")}"
  )
  expect entry == Entry { version: "", date_line: "Tue Jan 05 2027" }
}

test "the end of a date isn't taken for a version" {
  date = each("Tue Jan 05 2027", "Tue Jan  5 09:30:00 UTC 2027", "Tue Jan 05 2027 09:30")
  expect only_entry("* {date}").version == ""
}

test "an entry with no date, or more to its date than a day, is kept and can't be read" {
  line = each(
    "*",
    "* Ann Lee - 1.2-1",
    "* Tue Jan 05 2027 09:30",
    "* Tue Jan 05 2027 09:30 Ann - 1.2-1",
    "* Tue Jan 05 2027 JST Ann - 1.2-1",
    "* Tue Jan 05 2027 at 09h30 CET Ann - 1.2-1",
    "* Tue Jan 5 09:30:00 UTC 2027 +0100 Ann - 1.2-1",
  )

  expect read_span(only_entry(line).date_line, utc) fails :unknown_form
}

test "an RPM changelog's entries may be days or Unix dates" {
  expect with_text("1:1.2-1", rpm_sample, :rpm, offset: utc).seconds == 1_799_107_200
  expect with_text("1.1-2", rpm_sample, :rpm, offset: utc).seconds == 1_799_141_400
  expect with_text("1.1-1", rpm_sample, :rpm, offset: utc).seconds == 1_793_577_600
}

test "a version in brackets that looks like a time blocks every release until it's left out" {
  text = """
    * Tue Jan 05 2027 Ann Lee - 1:19-1
    * Mon Nov 02 2026 Ann Lee - 1:18-1
    * Mon Jun 01 2026 Ann Lee [1:17-1]
    """

  expect with_text("1:19-1", text, :rpm, yesterday, utc) fails Refusal.unreadable(origin, problem)
    and origin == :entry(2, "")
    and problem == :unknown_form

  from = "1:18-1"
  expect with_text("1:19-1", text, :rpm, yesterday, utc, from).seconds == 1_799_107_200
  expect with_text("1:17-1", text, :rpm, yesterday, utc, from) fails TextRefusal.unread_entry(2)
}
