// Changelogs that are handed over as text.

import sourcedate { Format, Offset, Refusal, Resolution, TextRefusal }
import ../helpers { debian_sample, entry, june, one_file, paris, utc, with_entries, with_text }

test "a Debian changelog has the same record at any offset" {
  offset = Offset.parse(each("", "-12:00", "+14:00"))
  expect with_text("1.1-1", debian_sample, :debian, offset: offset) == Resolution {
    seconds: 1_793_608_200,
    decided_by: :entry(0, "1.1-1"),
    set_aside: [:no_tag, :files_not_needed],
  }
}

test "a Debian changelog may have CRLF and a byte order mark" {
  text = "\u{feff}" + debian_sample.replace("\n", "\r\n")
  expect with_text("1.1-1", text, :debian).seconds == 1_793_608_200
}

test "blank text lets the files decide" {
  text = each("", "  \n \r\n", "\u{feff}", "\u{feff}\n")
  expect with_text("1.0", text, each(Format.all), files: one_file).seconds == 1_799_000_000
}

test "any other text with no entry is refused, even with a tag or a file" {
  tag = each(none, some(june))
  expect with_text(
    "1.0",
    "No news.\n",
    each(Format.all),
    tag,
    files: one_file,
  ) fails TextRefusal.no_entries
}

test "an entry with no version only stops a version that isn't found" {
  text = debian_sample.replace("tern (1.1-1)", "tern 1.1-1")
  tag = each(none, some(june))
  expect with_text("1.0-1", text, :debian, tag).seconds == 1_780_315_200
  expect with_text(each("1.1-1", ""), text, :debian, tag) fails TextRefusal.no_version(0)
}

test "the first entry with no version is named" {
  text = debian_sample.replace("tern (", "tern ")
  expect with_text("1.0-1", text, :debian) fails TextRefusal.no_version(0)
}

test "an entry with no version still has its date checked" {
  text = debian_sample.replace("tern (1.0-1)", "tern 1.0-1")
  version = each("1.1-1", "1.0-1")
  expect with_text(version, text.replace("Jun", "Dec"), :debian) fails Refusal.out_of_order(_, _)
  expect with_text(version, text.replace("+0200", "EST"), :debian) fails Refusal.unreadable(
    :entry(1, ""),
    :ambiguous_zone,
  )
  expect with_text(version, text.replace("Nov 2026", "Nov 2027"), :debian) fails Refusal.in_future(
    _
  )
}

test "an entry that the caller makes with an empty version doesn't stop the tag" {
  expect with_entries("1.0", [entry("", june)], june).decided_by == :tag
}

const rpm = """
  %description
  * fast
  %changelog
  * Tue Jan 05 2027 Ann Lee <ann@example.org> - 1:1.2-1
  - Fix a crash
  * Tue Jan  5 09:30:00 UTC 2027 Bo Ek <bo@example.org> 1.1-2
  * Mon Nov 02 2026 Ann Lee - 1.1-1
  * Mon Jun 01 2026 Ann Lee <ann@example.org>
  """

test "an RPM changelog's entries may be days or Unix dates" {
  text = rpm.replace("\n", each("\n", "\r\n"))
  expect with_text("1:1.2-1", text, :rpm, offset: utc).seconds == 1_799_107_200
  expect with_text("1.1-2", text, :rpm, offset: utc).seconds == 1_799_141_400
  expect with_text("1.1-1", text, :rpm, offset: utc).seconds == 1_793_577_600
}

test "an RPM entry with no version stops a version that isn't found, even with a tag" {
  expect with_text("1.0-1", rpm, :rpm, each(none, some(june)), utc) fails TextRefusal.no_version(3)
}

const markdown = """
  # Changelog
  ## [Unreleased](https://example.org/compare/v1.2.0...HEAD)
  ## 1.3.0 (unreleased)
  ## [1.2.0] - 2027-01-05
  ### Fixed
  ```
  ## 9.9 - 2030-01-01
  ```
  ## [1.1.0](https://example.org/v1.1.0) (2026-11-02) [YANKED]
  ## 1.0.0 - 2026-06-01T12:00:00Z
  ## Notes
  """

test "a Markdown changelog's entries may be days or times" {
  text = markdown.replace("\n", each("\n", "\r\n"))
  for index, (version, seconds, day_alone_at) in [
    ("1.2.0", 1_799_103_600, some(paris)),
    ("1.1.0", 1_793_574_000, some(paris)),
    ("1.0.0", 1_780_315_200, none),
  ] {
    found = with_text(version, text, :markdown, offset: paris)
    expect found.seconds == seconds and found.decided_by == :entry(index, version)
    expect found.day_alone_at == day_alone_at
    expect with_text(version, text, :markdown) fails Refusal.unreadable(
      :entry(0, "1.2.0"),
      :missing_zone,
    )
  }

  expect with_text("1.3.0", text, :markdown, offset: paris) fails Refusal.unlisted_version(_, _)
  expect with_text("9.9", text, :markdown, offset: paris) fails TextRefusal.unread_entry(6)
}

test "a day is later than its tag if its first second is" {
  midnight = "2027-01-05T00:00:00+01:00"
  expect with_text("1.2.0", markdown, :markdown, midnight, paris).seconds == 1_799_103_600

  earlier = "2027-01-04T23:59:59+01:00"
  expect with_text("1.2.0", markdown, :markdown, earlier, paris) fails Refusal.later_than_tag(
    day, tag,
  )
    and day.seconds == 1_799_103_600
    and tag.seconds == 1_799_103_599
  expect with_text("1.2.0", markdown, :markdown, "2027-01-05", paris) fails Refusal.unreadable(
    :tag, :missing_zone,
  )
}

test "Markdown that's read as Debian is refused, even with a tag or a file" {
  files = one_file[..each(0, 1)]
  expect with_text(
    "1.2.0",
    markdown,
    :debian,
    each(none, some(june)),
    paris,
    files: files,
  ) fails TextRefusal.no_entries
}

test "a heading with no date blocks every version, even after a byte order mark" {
  text = "{each("", "\u{feff}")}## 1.4.0\n{markdown}"
  version = each("1.4.0", "1.2.0", "1.1.0", "1.0.0", "0.9")
  expect with_text(version, text, :markdown, offset: paris) fails Refusal.unreadable(
    :entry(0, "1.4.0"),
    :unknown_form,
  )
}

test "a fence that's never closed is refused, even below the version's entry" {
  expect with_text(
    "1.2.0",
    markdown + "\n```",
    :markdown,
    june,
    paris,
  ) fails TextRefusal.unclosed_fence(11)
}
