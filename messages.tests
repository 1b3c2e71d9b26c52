// What a packager reads in the build's log. Each message comes from `resolve`, and no two sources
// share a name or a date, so a message that mixes them up fails.

import ./sourcedate { FileTime, Offset }
import ./helpers { entry, june, message, with_entries, with_text }

// A date that's this many seconds after the epoch.
fn at(seconds: i32) -> Text { "{Moment.from_seconds(seconds)}" }

fn file(path: Str, seconds: i32) -> FileTime {
  FileTime { path, modified: Moment.from_seconds(seconds) }
}

test "a timestamp says which source decided, and what became of the others" {
  entries = [entry("3.0", at(300)), entry("2.0", at(200))]
  files = [file("old.c", 10), file("new.c", 20)]
  expect message(() => with_entries("2.0", entries, at(250), files: files))
    == "200, from changelog entry 2 (2.0); the tag at 250 agrees; file times weren't needed"
  expect message(() => with_entries("2.0", entries, files: files))
    == "200, from changelog entry 2 (2.0); there's no tag; file times weren't needed"
  expect message(() => with_entries("2.0", [], at(250), files: files))
    == "250, from the tag; the changelog has no entry for this version; file times weren't needed"
  expect message(() => with_entries("2.0", [], files: files))
    == "20, from the file new.c; the changelog has no entry for this version; there's no tag"
}

test "a timestamp from a day alone says so, and gives the offset" {
  offset = Offset.parse("-00:05")
  expect message(() => with_entries("2.0", [entry("2.0", "1970-01-01")], offset: offset))
    == "300, from changelog entry 1 (2.0), a day alone at -00:05; there's no tag; file times weren't needed"
}

test "a contradiction says which entry is later, and which is above" {
  entries = [entry("3.0", at(300)), entry("2.0", at(100)), entry("1.0", at(200))]
  expect message(() => with_entries("2.0", entries))
    == "changelog entry 3 (1.0) at 200 is later than changelog entry 2 (2.0) at 100, which is above it"
}

test "a date in the future is named with its source" {
  entries = [entry("3.0", at(1_799_310_601)), entry("2.0", at(200))]
  expect message(() => with_entries("2.0", entries))
    == "changelog entry 1 (3.0) at 1799310601 is in the future"
  expect message(() => with_entries("2.0", entries[1..], at(1_799_310_602)))
    == "the tag at 1799310602 is in the future"

  files = [file("old.c", 10), file("skewed.c", 1_799_310_603)]
  expect message(() => with_entries("2.0", [], files: files))
    == "the file skewed.c at 1799310603 is in the future"
}

test "a repeated version names its first entry and its last" {
  entries = ["3.0", "2.0", "2.0", "2.0", "1.0"].map(version => entry(version, at(200)))
  expect message(() => with_entries("2.0", entries))
    == "changelog entry 2 (2.0) and changelog entry 4 (2.0) are both for this version"
}

test "an entry that's later than its tag is named with both dates" {
  expect message(() => with_entries("2.0", [entry("3.0", at(300)), entry("2.0", at(200))], at(199)))
    == "changelog entry 2 (2.0) at 200 is later than the tag at 199"
}

test "a version that the changelog lacks is named with the top entry" {
  expect message(() => with_entries("2.0", [entry("3.0", at(300)), entry("1.0", at(100))]))
    == "version 2.0 has no entry and no tag; the top entry is changelog entry 1 (3.0)"
}

expect message(() => with_entries("2.0", [])) == "no source has a date for this version"

test "a date before 1970 is named with its source" {
  entries = [entry("3.0", at(300)), entry("2.0", "1969-12-31T23:59:59Z")]
  expect message(() => with_entries("2.0", entries, at(250)))
    == "changelog entry 2 (2.0) at -1 is before 1970"
  expect message(() => with_entries("2.0", [], "1969-12-31T23:59:58Z"))
    == "the tag at -2 is before 1970"
  expect message(() => with_entries("2.0", [], files: [file("old.c", -4), file("new.c", -3)]))
    == "the file new.c at -3 is before 1970"
}

test "a date that can't be used is named with its source and its problem" {
  (line, problem) = each(
    ("yesterday", "it isn't in a known form"),
    ("1970-02-30 00:00 UTC", "there's no such day or time"),
    ("1970-01-01 00:00", "it has no time zone"),
    ("1970-01-01", "it has no time zone"),
    (
      "1970-01-01 00:00 ECT",
      "its zone has more than one meaning, so write an offset such as +0100",
    ),
    ("1970-01-01 00:00 XYZ", "its zone isn't known, so write an offset such as +0100"),
  )

  expect message(() => with_entries("2.0", [entry("2.0", at(200)), entry("1.0", line)]))
    == "can't use the date of changelog entry 2 (1.0): {problem}"
  expect message(() => with_entries("2.0", [entry("2.0", at(200))], line))
    == "can't use the date of the tag: {problem}"
}

test "a refusal of a changelog's text says what's wrong with it" {
  expect message(() => with_text("2.0", "# News\n\n```\n", :markdown))
    == "the fence on line 3 of the changelog is never closed"
  expect message(() => with_text("2.0", "News", :debian))
    == "the changelog isn't blank, but has no entry in this format"

  two_trailers = "tern (3.0) sid;\n -- <ann> {at(300)}\n -- <ann> {at(200)}"
  expect message(() => with_text("2.0", two_trailers, :debian))
    == "changelog entry 2 has no version, and may be this release's"
}

test "a refusal says what's wrong and where" {
  entries = [
    entry("1.1", " -- Ann <ann@example.org>  Fri, 01 Jan 2027 01:00:00 +0100"),
    entry("1.0", june),
  ]
  expect message(() => with_entries("1.1", entries, "2026-12-31T23:59:59Z"))
    == "changelog entry 1 (1.1) at 1798761600 is later than the tag at 1798761599"
}
