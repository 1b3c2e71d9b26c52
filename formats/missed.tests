import sourcedate { Refusal }
import ./versions { as_version }
import ../helpers {
  debian_sample, entry, june, message, rpm_sample, utc, with_entries, with_text, yesterday,
}

// Whether this line stops a version that has no entry.
fn names(line: Str, version: Str, format: Format) -> Bool {
  refuse_missed_entry([], as_version(version), "Above\n{line}", format) catch :unread_entry(1) {
    return true
  }

  false
}

test "a line names each of its words, after any indent" {
  (format, mark) = each((Format.markdown, "###"), (Format.rpm, "*"))
  indent = each("", "     ", "\t", "\u{feff}", " \u{feff}\t\u{feff} ")
  before = each(" ", "\t", "*", "(", ")", "[", "]")
  after = each("", " x", "\t", "*", "(", ")", "[", "]")
  expect names("{indent}{mark}{before}1.2{after}", "1.2", format)
}

test "words are matched exactly" {
  line = each("## v1.2", "## 1.2.0", "## 1.2:", "## 1.2-rc", "##1.2", "## _1.2_", "##\u{a0}1.2")
  expect not names(line, each("1.2", "V1.2"), :markdown)
  expect not names("## [] ()", "", :markdown)
}

test "a line has to start with its format's mark, and Debian has none" {
  expect not names(each("* 1.2", "1.2", "- # 1.2", "> # 1.2"), "1.2", :markdown)
  expect not names(each("# 1.2", "- 1.2"), "1.2", :rpm)
  expect not names(each("# 1.2", "* 1.2", "tern (1.2) sid;"), "1.2", :debian)
}

test "a line with the word Unreleased names no version" {
  (format, mark) = each((Format.markdown, "#"), (Format.rpm, "*"))
  word = each("Unreleased", "[UNRELEASED]", "(unreleased)")
  expect not names(each("{mark} 1.2 {word}", "{mark} {word} 1.2"), "1.2", format)
  expect names("{mark} 1.2 unreleased-fixes", "1.2", format)
}

fn named_on(line: Int) -> Text {
  "line {line} of the changelog names this version, but isn't read as its entry"
}

const minor = "# [1.2.0](https://example.org/1.2.0) (2026-11-02)"

const generated = """
  # Changelog
  ## 1.3.0 (unreleased)
  ## [1.2.1](https://example.org/1.2.1) (2027-01-05)
  # [1.2.0](https://example.org/1.2.0) (2026-11-02)
  ## 1.1.1 - 2026-06-01
  """

test "a version whose heading isn't read is refused, with or without a tag or old history" {
  start = each("### 1.2.0", "## Version 1.2.0", "## **1.2.0**", " ## 1.2.0", "\u{feff}## 1.2.0")
  text = generated.replace(minor, each(minor, "{start} - 2026-11-02"))
  tag = each(none, some(yesterday))
  from = each(none, some("1.2.1"))
  expect message(() => with_text("1.2.0", text, :markdown, tag, utc, from)) == named_on(4)
}

test "a version that has an entry, or that no line names, isn't refused" {
  found = with_text("1.2.1", generated, :markdown, yesterday, utc)
  expect found.seconds == 1_799_107_200 and found.decided_by == :entry(0, "1.2.1")

  tagged = with_text(each("1.3.0", "1.2", "v1.2.0", ""), generated, :markdown, yesterday, utc)
  expect tagged.seconds == 1_799_193_600 and tagged.decided_by == :tag
}

const rpm = """
  * Tue Jan 05 2027 Ann Lee <ann@example.org> - 1.2-1
  - Fix a crash
  * Mon Nov 02 2026 Ann Lee <ann@example.org> - 1.1-1
  """

test "an RPM version is refused if a number follows it, or it's above %changelog" {
  expect message(() => with_text("1.1-1", rpm + " (bug 1234)", :rpm, yesterday, utc)) == named_on(3)
  expect with_text("1.2-1", rpm + " (bug 1234)", :rpm, yesterday, utc).seconds == 1_799_107_200

  above = rpm.replace("- Fix a crash", "%changelog")
  expect message(() => with_text("1.2-1", above, :rpm, yesterday, utc)) == named_on(1)
}

test "a version whose heading is between fences is refused" {
  text = """
    ## [1.2] - 2027-01-05
    ```sh
    make
    ## [1.1] - 2026-11-02
    ```sh
    make test
    ```
    ## [1.0] - 2026-06-01
    """

  expect message(() => with_text("1.1", text, :markdown, yesterday, utc)) == named_on(4)
}

test "that refusal comes after one for an entry with no version, and before the tag is read" {
  expect message(() => with_text("1.1-1", rpm + " (rebuild)", :rpm, yesterday, utc))
    == "changelog entry 2 has no version, and may be this release's"

  future = generated.replace("2027-01-05", "2062-11-02")
  expect message(() => with_text("1.2.0", future, :markdown, yesterday, utc))
    == "changelog entry 1 (1.2.1) at 2929651200 is in the future"
  expect message(() => with_text("1.2.0", minor, :markdown, yesterday, utc))
    == "the changelog isn't blank, but has no entry in this format"
  expect message(() => with_text("1.2.0", generated, :markdown, "soon", utc)) == named_on(4)
}

test "an entry with no version that's left out as old history may still name the version" {
  text = "{rpm}\n* Mon Jun 01 2026 Ann Lee - 1.0-1 (rebuild)"
  expect message(() => with_text("1.0-1", text, :rpm, yesterday, utc, from: "1.1-1")) == named_on(4)
}

test "the first line that names the version is given" {
  expect message(() => with_text("1.2.0", "# Up to 1.2.0\n{generated}", :markdown, yesterday, utc))
    == named_on(1)
  expect with_text("1.2.1", "# Up to 1.2.1\n{generated}", :markdown, yesterday, utc).seconds
    == 1_799_107_200
}

test "a line that names one version, and a repeat of another, only stop those two" {
  text = """
    ## 1.2 - 2027-01-05
    ### Upgrading from 1.0
    ## 1.1 - 2026-11-02
    ## 1.1 - 2026-11-02
    """

  expect with_text("1.2", text, :markdown, yesterday, utc).seconds == 1_799_107_200
  expect with_text("1.1", text, :markdown, yesterday, utc) fails Refusal.repeated_version(
    :entry(1, "1.1"),
    :entry(2, "1.1"),
  )

  expect with_text("1.0", text, :markdown, yesterday, utc) fails TextRefusal.unread_entry(1)
}

test "an entry with no version only stops a version that isn't found" {
  text = debian_sample.replace("tern (1.1-1)", "tern 1.1-1")
  tag = each(none, some(june))
  expect with_text("1.0-1", text, :debian, tag).seconds == 1_780_315_200
  expect with_text(each("1.1-1", ""), text, :debian, tag) fails TextRefusal.no_version(0)
}

test "the first entry with no version is named" {
  text = debian_sample.replace("tern (", "tern ")
  expect with_text("1.0-1", text, :debian) fails TextRefusal.no_version(0)
}

test "an entry with no version still has its date checked" {
  text = debian_sample.replace("tern (1.0-1)", "tern 1.0-1")
  version = each("1.1-1", "1.0-1")
  expect with_text(version, text.replace("Jun", "Dec"), :debian) fails Refusal.out_of_order(_, _)
  expect with_text(version, text.replace("+0200", "EST"), :debian) fails Refusal.unreadable(
    :entry(1, ""),
    :ambiguous_zone,
  )
  expect with_text(version, text.replace("Nov 2026", "Nov 2027"), :debian) fails Refusal.in_future(
    _
  )
}

test "an entry that the caller makes with an empty version doesn't stop the tag" {
  expect with_entries("1.0", [entry("", june)], june).decided_by == :tag
}

test "an RPM entry with no version stops a version that isn't found, even with a tag" {
  expect with_text(
    "1.0-1",
    rpm_sample,
    :rpm,
    each(none, some(june)),
    utc,
  ) fails TextRefusal.no_version(3)
}
