// Changelogs whose lines end in LF, CRLF or CR.

import sourcedate { Format, TextRefusal }
import ../helpers {
  debian_sample, markdown_sample, message, paris, rpm_sample, utc, with_text, yesterday,
}

test "each RPM entry has its own date if lines end in a lone CR" {
  text = "* Tue Jan 05 2027 Ann Lee <ann@example.org> - 1.2-1\r- Fix a crash\r"
    + "* Mon Nov 02 2026 Ann Lee <ann@example.org> - 1.1-1\r"

  expect with_text("1.1-1", text, :rpm, yesterday, utc).seconds == 1_793_577_600
  expect with_text("1.2-1", text, :rpm, yesterday, utc).seconds == 1_799_107_200
}

test "a lone CR counts in the number of a fence's line" {
  text = "## [Unreleased]\r- Build with:\r  ```sh\r  make\r## [1.1] - 2026-11-02\r"
    + "- Test with:\r  ```sh\r  make test\r  ```\r## [1.0] - 2026-06-01\r"

  version = each("1.1", "1.0")
  expect with_text(version, text, :markdown, yesterday, utc) fails TextRefusal.unclosed_fence(2)
}

table Ending | written: Str {
  lf         | "\n"
  crlf       | "\r\n"
  cr         | "\r"
}

// Lines that mean something in one format or another.
table Line       | written: Str {
  blank          | ""
  text           | "- Fix a crash"
  fence          | "```"
  item_fence     | "  ```"
  unread_heading | "# 1.1"
  markdown_newer | "## 1.2 - 2027-01-05"
  markdown_older | "## 1.1 - 2026-11-02"
  rpm_start      | "%changelog"
  rpm_newer      | "* Tue Jan 05 2027 Ann - 1.2"
  rpm_older      | "* Mon Nov 02 2026 Ann - 1.1"
  debian_newer   | "tern (1.2) unstable; urgency=low"
  debian_older   | "tern (1.1) unstable; urgency=low"
  trailer        | " -- Ann <ann@example.org>  Mon, 02 Nov 2026 09:30:00 +0100"
}

test "any mix of line endings gives the same answer as LF" (lines: [(Line, Ending)]) {
  var plain = "", mixed = ""
  for (line, ending) in lines {
    plain.add(line.written + "\n")

    // A CR and then an LF would be one ending, and not two.
    would_join = mixed.ends_with("\r") and line is :blank and ending is :lf
    mixed.add(line.written + if would_join { "\r\n" } else { ending.written })
  }

  for format in Format.all {
    for version in ["1.1", "1.2"] {
      expect message(() => with_text(version, mixed, format, yesterday, utc))
        == message(() => with_text(version, plain, format, yesterday, utc))
    }
  }
}

test "a Debian changelog may have CRLF and a byte order mark" {
  text = "\u{feff}" + debian_sample.replace("\n", "\r\n")
  expect with_text("1.1-1", text, :debian).seconds == 1_793_608_200
}

test "the RPM and Markdown samples give the same answers with CRLF" {
  (text, format) = each((rpm_sample, Format.rpm), (markdown_sample, Format.markdown))
  crlf = text.replace("\n", "\r\n")
  offset = each(none, some(utc), some(paris))
  for version in ["1:1.2-1", "1.1-2", "1.1-1", "1.3.0", "1.2.0", "1.1.0", "1.0.0", "9.9"] {
    expect message(() => with_text(version, crlf, format, offset: offset))
      == message(() => with_text(version, text, format, offset: offset))
  }
}
