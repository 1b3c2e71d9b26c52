// Writes changelogs whose entries all differ, and expects each version to get its own date.

import sourcedate { Format, Refusal, TextRefusal }
import zone
import ../helpers { now, utc, with_text }

type Flaw = no_flaw | no_version | no_date | neither
data Written { flaw: Flaw, style: u8, has_body: Bool }

// Each entry is dated at the midnight before that of the one above it.
fn seconds_at(index: Int) -> Int { 1_799_107_200 - 86_400 * index }

fn write(format: Format, index: Int, entry: Written) -> Text {
  has_version = entry.flaw is :no_flaw | :no_date
  has_date = entry.flaw is :no_flaw | :no_version
  clock = zone.Offset { seconds: 0, name: "UTC" }
  at = Moment.from_seconds(seconds_at(index))
  version = "1.{index}"
  match format {
    :debian => {
      name = if has_version { "({version})" } else { version }
      body = if entry.has_body {
        "\n  * Set urgency=high (9.9) at last;\n# A comment\n\n"
      } else {
        ""
      }

      trailer = if has_date {
        clock.format(" -- Ann <ann@example.org>  %a, %d %b %Y %T %z", at)
      } else {
        ""
      }

      "tern {name} unstable; urgency=low\n{body}{trailer}\n"
    }
    :rpm => {
      date = if has_date {
        clock.format(["%a %b %d %Y", "%a %b %e %T %Z %Y"][entry.style % 2], at)
      } else {
        ""
      }

      author = ["Ann", "Ann Lee -", "Ann <ann@example.org> -"][entry.style % 3]
      body = if entry.has_body { "- Fix 9.9\n  * Mon Jan 01 2001 Bo - 9.9\n\n" } else { "" }
      "* {date} {author} {if has_version { version } else { "" }}\n{body}"
    }
    :markdown => {
      names = [version, "[{version}]", "[{version}](https://example.org/9.9)"]
      name = if has_version { names[entry.style % 3] } else { "[{version}" }
      date = if has_date {
        clock.format(["- %F", "(%e %B %Y) [YANKED]"][entry.style % 2], at)
      } else {
        ""
      }

      body = if entry.has_body {
        "### 9.9\n```md\n## 9.9 - 2001-01-01\n```\n## Notes\n"
      } else {
        ""
      }

      "## {name} {date}\n{body}"
    }
  }
}

fn expect_read_back(format: Format, entries: [Written], line_end: Str) {
  var text = ""
  for index, entry in entries {
    text.add(write(format, index, entry).replace("\n", line_end))
  }

  tag = "{now}"
  undated = entries.find_where(entry => entry.flaw is :no_date | :neither)
  unversioned = entries.find_where(entry => entry.flaw is :no_version)
  for index, entry in entries {
    version = "1.{index}"
    if undated is some(first) {
      expect with_text(version, text, format, tag, utc) fails Refusal.unreadable(:entry(at, _), _)
        and at == first
    } else if entry.flaw is :no_version {
      expect with_text(version, text, format, tag, utc) fails TextRefusal.no_version(at)
        and at == unversioned
    } else {
      found = with_text(version, text, format, tag, utc)
      expect found.seconds == seconds_at(index) and found.decided_by == :entry(index, version)
    }
  }
}

test "each entry is read back with its own version and date" (
  format: Format,
  styles: [(u8, Bool)],
  has_crlf: Bool,
) {
  entries = styles.map(((style, has_body)) => Written { flaw: :no_flaw, style, has_body })
  expect_read_back(format, entries, if has_crlf { "\r\n" } else { "\n" })
}

test "an entry that lacks a part isn't lost, and doesn't take its neighbor's" {
  entries = List.filled_by(3, i => Written { flaw: each(Flaw.all), style: u8(i), has_body: i != 1 })
  expect_read_back(each(Format.all), entries, "\n")
}
