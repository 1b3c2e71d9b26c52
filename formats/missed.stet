// Asks whether a release that has no entry may have one in the text that was missed. If so, no
// other source may stand in for it.

import ../changelog { Entry }
import ../refusal { TextRefusal }
import ./text { Format, split_lines }
import ./versions { Version, missing_version }

const spaces = ascii_set(" \t")
const word_breaks = ascii_set(" \t*()[]")

// Takes the entries that remain, none of which is for the version. It fails at the first that has
// no version, and otherwise at the first line that names this one.
pub fn refuse_missed_entry(remaining: [Entry], version: Version?, text: Str, format: Format)
    fails TextRefusal {
  if remaining.find_where(entry => entry.version == missing_version) is some(index) {
    fail TextRefusal.no_version(index)
  }

  if version is some(name)
      and heading_mark(format) is some(mark)
      and split_lines(text).find_where(line => names_version(line, name, mark)) is some(index) {
    fail TextRefusal.unread_entry(index)
  }
}

// What a heading starts with, even in a shape that isn't read. Debian's have no mark, so nothing
// tells such a heading from any other line that mentions a version.
pub table heading_mark(format: Format) -> Str? {
  :debian   => none
  :rpm      => "*"
  :markdown => "#"
}

pub fn names_version(line: Str, version: Version, mark: Str) -> Bool {
  heading = without_indent(line)
  if not heading.starts_with(mark) { return false }

  words = heading.split_in(word_breaks)
  words.has(version) and not words.any(word => word.equals_no_case_ascii("unreleased"))
}

// A byte order mark ends up in the middle of a file when a script puts a new entry in front of it.
fn without_indent(line: Str) -> Str {
  var rest = line.trim_start_chars(spaces)
  while rest.strip_prefix("\u{feff}") is some(after) { rest = after.trim_start_chars(spaces) }
  rest
}
