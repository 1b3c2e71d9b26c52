// Releases that name the version at which their old history begins.

import ./sourcedate { Refusal, Resolution, TextRefusal }
import ./helpers {
  debian_sample, entry, message, now, one_file, paris, utc, with_entries, with_text, yesterday,
}

// The third entry is later than the second.
const slipped: List<Entry> = [
  Entry { version: "1.4", date_line: "2027-01-05T09:00:00Z" },
  Entry { version: "1.3", date_line: "2026-06-01T12:00:00Z" },
  Entry { version: "1.2", date_line: "2026-11-02T08:30:00Z" },
  Entry { version: "1.1", date_line: "2026-01-05T09:00:00Z" },
]

fn expect_slip(version: Str, from: Str?) {
  expect with_entries(version, slipped, from: from) fails Refusal.out_of_order(above, below)
    and above.origin == :entry(1, "1.3")
    and above.seconds == 1_780_315_200
    and below.origin == :entry(2, "1.2")
    and below.seconds == 1_793_608_200
}

test "a contradiction that isn't left out is still refused" {
  expect_slip("1.4", each(none, some("1.1"), some("v1.2"), some("9.9")))
}

test "a contradiction in old history doesn't block a later release" {
  found = with_entries("1.4", slipped, from: "1.3")
  expect found.seconds == 1_799_139_600 and found.old_history_from == :entry(1, "1.3")
  expect with_entries("1.3", slipped, from: "1.2").seconds == 1_780_315_200
}

test "the record's line ends with the first entry that was left out" {
  expect message(() => with_entries("1.4", slipped, from: "1.2"))
    == "1799139600, from changelog entry 1 (1.4); there's no tag; file times weren't needed; old history from changelog entry 3 (1.2) was left out"
}

test "nothing is left out for a version that's in the old history" {
  expect_slip(each("1.2", "1.1"), "1.2")
}

test "a version with entries on both sides is still repeated" {
  entries = [slipped[0], slipped[1], entry("1.4", "2026-01-05T09:00:00Z")]
  expect with_entries("1.4", entries, from: "1.3") fails :repeated_version(
    :entry(0, _),
    :entry(2, _),
  )
}

test "the tag still decides, and still limits the entry" {
  found = with_entries("1.5", slipped, yesterday, from: "1.2")
  expect found.seconds == 1_799_193_600 and found.decided_by == :tag
  expect found.old_history_from == :entry(2, "1.2")
  expect with_entries("1.4", slipped, "2027-01-05T08:59:59Z", from: "1.2") fails :later_than_tag(
    _, _,
  )
}

test "old history begins at the top entry for its name, and may be unreadable" {
  entries = [slipped[0], entry("1.3", "soon"), entry("1.2", "2026-02-30 00:00 UTC"), slipped[1]]
  expect with_entries("1.4", entries, from: "1.3").old_history_from == :entry(1, "1.3")
  expect with_entries("1.4", entries, from: "1.2") fails :unreadable(
    :entry(1, "1.3"),
    :unknown_form,
  )
}

test "an empty version that the caller makes is matched like any other" {
  entries = [slipped[0], slipped[1], entry("", "soon")]
  expect with_entries("1.4", entries, from: "").old_history_from == :entry(2, "")
  expect with_entries("", entries, yesterday, from: "1.3") fails :unreadable(:entry(2, ""), _)
}

test "the files don't decide if every entry is left out" {
  files = one_file[..each(0, 1)]
  expect with_entries("1.5", slipped, from: "1.4", files: files) fails :unlisted_version(
    "1.5",
    :entry(0, "1.4"),
  )

  found = with_entries("1.5", slipped, yesterday, from: "1.4", files: files)
  expect found.decided_by == :tag and found.old_history_from == :entry(0, "1.4")
}

test "a name changes nothing if there are no entries" {
  expect with_entries("1.5", [], from: "1.4", files: one_file)
    == with_entries("1.5", [], files: one_file)
}

test "a date in the future is refused, even in old history" {
  entries = slipped + [entry("1.0", "soon"), entry("0.9", "2027-01-07T08:30:01Z")]
  expect with_entries(each("1.4", "1.5"), entries, yesterday, from: "1.2") fails :in_future(dated)
    and dated.origin == :entry(5, "0.9")
    and dated.seconds == 1_799_310_601

  expect with_entries("1.4", slipped + [entry("0.9", "{now}")], from: "1.2").seconds
    == 1_799_139_600
}

test "a day alone in old history is only in the future if it can be read" {
  entries = [slipped[0], entry("1.3", "2027-01-08")]
  expect with_entries("1.4", entries, from: "1.3").seconds == 1_799_139_600
  expect with_entries("1.4", entries, offset: paris, from: "1.3") fails :in_future(_)
}

test "a future date in old history comes after a contradiction, and before a repeated version" {
  future = entry("0.9", "2062-01-01T00:00:00Z")
  expect with_entries("1.4", slipped + [future], from: "1.1") fails :out_of_order(_, _)
  expect with_entries("1.4", [slipped[0], slipped[0], future], from: "0.9") fails :in_future(_)
}

const markdown = """
  ## [2.0.0] - 2027-01-05
  ## 1.7.0
  ## 1.6.0 - 2026-11-02
  ## 1.7.0 - 2026-02-29
  """

test "a Markdown heading with no date only blocks a release if it remains" {
  from = each(none, some("1.6.0"))
  expect with_text(
    "2.0.0",
    markdown,
    :markdown,
    none,
    paris,
    from,
    one_file,
  ) fails Refusal.unreadable(:entry(1, "1.7.0"), :unknown_form)

  found = with_text("2.0.0", markdown, :markdown, none, paris, "1.7.0", one_file)
  expect found.seconds == 1_799_103_600 and found.day_alone_at == paris
  expect found.old_history_from == :entry(1, "1.7.0")
}

const rpm = """
  * Tue Jan 05 2027 Ann Lee - 1.2-1
  * Mon Nov 02 2026 Ann Lee - 1.1-1
  * Mon Jun 01 2026 Ann Lee
  """

test "an entry with no version doesn't block the tag once it's left out" {
  found = with_text(each("1.3-1", ""), rpm, :rpm, yesterday, utc, "1.1-1", one_file)
  expect found.seconds == 1_799_193_600 and found.decided_by == :tag
  expect found.old_history_from == :entry(1, "1.1-1")
}

test "an empty name doesn't match an entry with no version" {
  from = each(none, some(""))
  expect with_text("1.3-1", rpm, :rpm, yesterday, utc, from, one_file) fails TextRefusal.no_version(
    2
  )
}

test "an entry with no version that remains is named, after a future date in old history" {
  text = "{rpm}\n* Tue Dec 01 2026 Ann Lee - 0.9-1"
  expect with_text(
    "1.3-1",
    text,
    :rpm,
    yesterday,
    utc,
    "0.9-1",
    one_file,
  ) fails TextRefusal.no_version(2)

  future = text.replace("Dec 01 2026", "Dec 01 2062")
  expect with_text(
    "1.3-1",
    future,
    :rpm,
    yesterday,
    utc,
    "0.9-1",
    one_file,
  ) fails Refusal.in_future(dated) and dated.origin == :entry(3, "0.9-1")
}

test "the files don't decide if all of a text is left out" {
  expect with_text("1.3-1", rpm, :rpm, none, utc, "1.2-1", one_file) fails Refusal.unlisted_version(
    _, _,
  )
}

test "a Debian changelog's old history is only left out for a later release" {
  found = with_text("1.1-1", debian_sample, :debian, none, utc, "1.0-1", one_file)
  expect found.seconds == 1_793_608_200 and found.old_history_from == :entry(1, "1.0-1")
  expect with_text("1.0-1", debian_sample, :debian, none, utc, "1.0-1", one_file) == Resolution {
    seconds: 1_780_315_200,
    decided_by: :entry(1, "1.0-1"),
    set_aside: [:no_tag, :files_not_needed],
  }
}
