import sourcedate { Refusal }
import ../helpers { markdown_sample, paris, with_text }

test "every shape of heading gives its version and its date" {
  name = each(
    "1.2.0",
    " [1.2.0]",
    "[1.2.0](https://example.org/v1.1.0...v1.2.0)",
    "[1.2.0](https://example.org/tern_(bird)/1 \"The 2nd - at last\")",
    "[1.2.0][v2]",
  )

  date_line = each("2027-01-05", "5 January 2027", "2027-01-05 09:30 -0500")
  date = each(" - {date_line}", " ({date_line})", "  -\t{date_line}")
  end = each("", " ", " [YANKED]")
  expect markdown_entry("## {name}{date}{end}") == Entry { version: "1.2.0", date_line }
}

expect markdown_entry("## v1.2 - 2027-01-05")?.version == "v1.2"

test "a heading is left out if its first word has no digit, or it's unreleased" {
  line = each(
    "## ",
    "## Notes on 1.2",
    "## [Unreleased] - 2027-01-05",
    "## [Unreleased](https://example.org/v1.2.0...HEAD)",
    "## [Unreleased][1]",
    "## 1.3.0 - UNRELEASED",
    "## [1.3.0](https://example.org) (Unreleased) [YANKED]",
    "### 1.2.0 - 2027-01-05",
    "##1.2.0 - 2027-01-05",
    " ## 1.2.0 - 2027-01-05",
  )

  expect markdown_entry(line) is none
}

test "a heading in any other shape is kept, with no date" {
  heading = each(
    "1.2.0",
    "1.2.0 -",
    "1.2.0 [YANKED]",
    "1.2.0 2027-01-05",
    "1.2.0 beta - 2027-01-05",
    "1.2.0 (2027-01-05",
    "[1.2.0](2027-01-05)",
    "[1.2.0](https://example.org - 2027-01-05",
  )

  expect markdown_entry("## {heading}") == Entry { version: "1.2.0", date_line: "" }
}

test "a heading whose bracket isn't closed is kept, with no version" {
  expect markdown_entry("## [1.2.0 - 2027-01-05") == Entry { version: "", date_line: "2027-01-05" }
}

test "a Markdown changelog's entries may be days or times" {
  for index, (version, seconds, day_alone_at) in [
    ("1.2.0", 1_799_103_600, some(paris)),
    ("1.1.0", 1_793_574_000, some(paris)),
    ("1.0.0", 1_780_315_200, none),
  ] {
    found = with_text(version, markdown_sample, :markdown, offset: paris)
    expect found.seconds == seconds and found.decided_by == :entry(index, version)
    expect found.day_alone_at == day_alone_at
    expect with_text(version, markdown_sample, :markdown) fails Refusal.unreadable(
      :entry(0, "1.2.0"),
      :missing_zone,
    )
  }

  expect with_text(
    "1.3.0",
    markdown_sample,
    :markdown,
    offset: paris,
  ) fails Refusal.unlisted_version(_, _)
  expect with_text("9.9", markdown_sample, :markdown, offset: paris) fails TextRefusal.unread_entry(
    6
  )
}

test "a heading with no date blocks every version, even after a byte order mark" {
  text = "{each("", "\u{feff}")}## 1.4.0\n{markdown_sample}"
  version = each("1.4.0", "1.2.0", "1.1.0", "1.0.0", "0.9")
  expect with_text(version, text, :markdown, offset: paris) fails Refusal.unreadable(
    :entry(0, "1.4.0"),
    :unknown_form,
  )
}
