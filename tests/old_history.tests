// Releases that name the version at which their old history begins.

import sourcedate { Entry, FileTime, Format, Offset, Refusal, Resolution, TextRefusal }

const now = Moment.from_seconds(1_799_310_600)  // 2027-01-07T08:30:00Z
const yesterday = "2027-01-06T00:00:00Z"

const one_file: List<FileTime> = [
  FileTime { path: "a.c", modified: Moment.from_seconds(1_799_000_000) },
]

// The third entry is later than the second.
const slipped: List<Entry> = [
  Entry { version: "1.4", date_line: "2027-01-05T09:00:00Z" },
  Entry { version: "1.3", date_line: "2026-06-01T12:00:00Z" },
  Entry { version: "1.2", date_line: "2026-11-02T08:30:00Z" },
  Entry { version: "1.1", date_line: "2026-01-05T09:00:00Z" },
]

fn entry(version: Str, date_line: Str) -> Entry { Entry { version, date_line } }

fn resolve(
  version: Str,
  entries: [Entry],
  from: Str?,
  tag: Text? = none,
  files: [FileTime] = [],
  offset: Offset? = none,
) -> Resolution {
  sourcedate.resolve(version, now, () => copy entries, () => tag, () => copy files, offset, from)
}

fn expect_slip(version: Str, from: Str?) {
  expect resolve(version, slipped, from) fails Refusal.out_of_order(above, below)
    and above.origin == :entry(1, "1.3")
    and above.seconds == 1_780_315_200
    and below.origin == :entry(2, "1.2")
    and below.seconds == 1_793_608_200
}

test "a contradiction that isn't left out is still refused" {
  expect_slip("1.4", each(none, some("1.1"), some("v1.2"), some("9.9")))
}

test "a contradiction in old history doesn't block a later release" {
  found = resolve("1.4", slipped, "1.3")
  expect found.seconds == 1_799_139_600 and found.old_history_from == :entry(1, "1.3")
  expect resolve("1.3", slipped, "1.2").seconds == 1_780_315_200
}

test "the record's line ends with the first entry that was left out" {
  expect "{resolve("1.4", slipped, "1.2")}"
    == "1799139600, from changelog entry 1 (1.4); there's no tag; file times weren't needed; old history from changelog entry 3 (1.2) was left out"
}

test "nothing is left out for a version that's in the old history" {
  expect_slip(each("1.2", "1.1"), "1.2")
}

test "a version with entries on both sides is still repeated" {
  entries = [slipped[0], slipped[1], entry("1.4", "2026-01-05T09:00:00Z")]
  expect resolve("1.4", entries, "1.3") fails :repeated_version(:entry(0, _), :entry(2, _))
}

test "the tag still decides, and still limits the entry" {
  found = resolve("1.5", slipped, "1.2", yesterday)
  expect found.seconds == 1_799_193_600 and found.decided_by == :tag
  expect found.old_history_from == :entry(2, "1.2")
  expect resolve("1.4", slipped, "1.2", "2027-01-05T08:59:59Z") fails :later_than_tag(_, _)
}

test "old history begins at the top entry for its name, and may be unreadable" {
  entries = [slipped[0], entry("1.3", "soon"), entry("1.2", "2026-02-30 00:00 UTC"), slipped[1]]
  expect resolve("1.4", entries, "1.3").old_history_from == :entry(1, "1.3")
  expect resolve("1.4", entries, "1.2") fails :unreadable(:entry(1, "1.3"), :unknown_form)
}

test "an empty version that the caller makes is matched like any other" {
  entries = [slipped[0], slipped[1], entry("", "soon")]
  expect resolve("1.4", entries, "").old_history_from == :entry(2, "")
  expect resolve("", entries, "1.3", yesterday) fails :unreadable(:entry(2, ""), _)
}

test "the files don't decide if every entry is left out" {
  files = one_file[..each(0, 1)]
  expect resolve("1.5", slipped, "1.4", none, files) fails :unlisted_version(
    "1.5",
    :entry(0, "1.4"),
  )

  found = resolve("1.5", slipped, "1.4", yesterday, files)
  expect found.decided_by == :tag and found.old_history_from == :entry(0, "1.4")
}

test "a name changes nothing if there are no entries" {
  expect resolve("1.5", [], "1.4", none, one_file) == resolve("1.5", [], none, none, one_file)
}

test "a date in the future is refused, even in old history" {
  entries = slipped + [entry("1.0", "soon"), entry("0.9", "2027-01-07T08:30:01Z")]
  expect resolve(each("1.4", "1.5"), entries, "1.2", yesterday) fails :in_future(dated)
    and dated.origin == :entry(5, "0.9")
    and dated.seconds == 1_799_310_601

  expect resolve("1.4", slipped + [entry("0.9", "{now}")], "1.2").seconds == 1_799_139_600
}

test "a day alone in old history is only in the future if it can be read" {
  entries = [slipped[0], entry("1.3", "2027-01-08")]
  expect resolve("1.4", entries, "1.3").seconds == 1_799_139_600
  expect resolve("1.4", entries, "1.3", offset: Offset.parse("+01:00")) fails :in_future(_)
}

test "a future date in old history comes after a contradiction, and before a repeated version" {
  future = entry("0.9", "2062-01-01T00:00:00Z")
  expect resolve("1.4", slipped + [future], "1.1") fails :out_of_order(_, _)
  expect resolve("1.4", [slipped[0], slipped[0], future], "0.9") fails :in_future(_)
}

fn resolve_text(
  version: Str,
  text: Str,
  format: Format,
  from: Str?,
  tag: Text? = none,
  offset: Str = "+00:00",
) -> Resolution {
  sourcedate.resolve_text(
    version,
    now,
    text,
    format,
    () => tag,
    () => one_file,
    Offset.parse(offset),
    from,
  )
}

const markdown = """
  ## [2.0.0] - 2027-01-05
  ## 1.7.0
  ## 1.6.0 - 2026-11-02
  ## 1.7.0 - 2026-02-29
  """

test "a Markdown heading with no date only blocks a release if it remains" {
  from = each(none, some("1.6.0"))
  expect resolve_text("2.0.0", markdown, :markdown, from, none, "+01:00") fails Refusal.unreadable(
    :entry(1, "1.7.0"),
    :unknown_form,
  )

  found = resolve_text("2.0.0", markdown, :markdown, "1.7.0", none, "+01:00")
  expect found.seconds == 1_799_103_600 and found.day_alone_at == Offset { minutes_east: 60 }
  expect found.old_history_from == :entry(1, "1.7.0")
}

test "a fence that's never closed is refused, even in old history" {
  text = markdown + "\n```"
  expect resolve_text(
    "2.0.0",
    text,
    :markdown,
    "1.7.0",
    none,
    "+01:00",
  ) fails TextRefusal.unclosed_fence(4)
}

const rpm = """
  * Tue Jan 05 2027 Ann Lee - 1.2-1
  * Mon Nov 02 2026 Ann Lee - 1.1-1
  * Mon Jun 01 2026 Ann Lee
  """

test "an entry with no version doesn't block the tag once it's left out" {
  found = resolve_text(each("1.3-1", ""), rpm, :rpm, "1.1-1", yesterday)
  expect found.seconds == 1_799_193_600 and found.decided_by == :tag
  expect found.old_history_from == :entry(1, "1.1-1")
}

test "an empty name doesn't match an entry with no version" {
  from = each(none, some(""))
  expect resolve_text("1.3-1", rpm, :rpm, from, yesterday) fails TextRefusal.no_version(2)
}

test "an entry with no version that remains is named, after a future date in old history" {
  text = "{rpm}\n* Tue Dec 01 2026 Ann Lee - 0.9-1"
  expect resolve_text("1.3-1", text, :rpm, "0.9-1", yesterday) fails TextRefusal.no_version(2)

  future = text.replace("Dec 01 2026", "Dec 01 2062")
  expect resolve_text("1.3-1", future, :rpm, "0.9-1", yesterday) fails Refusal.in_future(dated)
    and dated.origin == :entry(3, "0.9-1")
}

test "the files don't decide if all of a text is left out" {
  expect resolve_text("1.3-1", rpm, :rpm, "1.2-1") fails Refusal.unlisted_version(_, _)
}

const debian: Str = embed "../demo/changelog"

test "a Debian changelog's old history is only left out for a later release" {
  found = resolve_text("1.1-1", debian, :debian, "1.0-1")
  expect found.seconds == 1_793_608_200 and found.old_history_from == :entry(1, "1.0-1")
  expect resolve_text("1.0-1", debian, :debian, "1.0-1") == Resolution {
    seconds: 1_780_315_200,
    decided_by: :entry(1, "1.0-1"),
    set_aside: [:no_tag, :files_not_needed],
  }
}
