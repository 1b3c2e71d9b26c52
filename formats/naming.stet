// Finds a line that looks like a version's heading, but isn't read as its entry.

import ../changelog { Entry }
import ./text { Format, split_lines }

const spaces = ascii_set(" \t")
const word_breaks = ascii_set(" \t*()[]")

// If the version has no entry, returns the index of the first line that names it.
pub fn find_unread(entries: [Entry], version: Str, text: Str, format: Format) -> Size? {
  if format is :debian or entries.any(entry => entry.version == version) { return none }
  split_lines(text).find_where(line => names_version(line, version, format))
}

pub fn names_version(line: Str, version: Str, format: Format) -> Bool {
  mark = match format {
    :debian => return false
    :rpm => "*"
    :markdown => "#"
  }

  heading = without_indent(line)
  if version.is_empty() or not heading.starts_with(mark) { return false }

  words = heading.split_in(word_breaks)
  words.has(version) and not words.any(word => word.equals_no_case_ascii("unreleased"))
}

// A byte order mark ends up in the middle of a file when a script puts a new entry in front of it.
fn without_indent(line: Str) -> Str {
  var rest = line.trim_start_chars(spaces)
  while rest.strip_prefix("\u{feff}") is some(after) { rest = after.trim_start_chars(spaces) }
  rest
}
