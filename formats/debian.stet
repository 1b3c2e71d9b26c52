// Splits a Debian changelog into entries.

import ../changelog { Entry }
import ./versions { Version, as_version, missing_version }

type LineKind =
  // "name (version) suite; urgency=low", with no indent.
  | heading(Version)
  // A heading whose version is empty or can't be read. If it were skipped, an entry above it that
  // has no trailer would get the next one's date.
  | damaged_heading
  // " -- Name <address>  DATE"
  | trailer
  // A comment, an entry's text or any other line.
  | skipped

fn kind_of(line: Str) -> LineKind {
  if line.starts_with(" -- ") { return :trailer }

  first = line.get(0) else return :skipped
  is_comment = first == '#' or line.starts_with("/*")
  if first.is_space() or is_comment { return :skipped }

  if bracketed_version(line) is some(written) {
    version = as_version(written) else return :damaged_heading
    return :heading(version)
  }

  if has_urgency_after_digit(line) { :damaged_heading } else { :skipped }
}

// Returns what's in the brackets of "name (version) suite;".
fn bracketed_version(line: Str) -> Str? {
  (_, rest) = line.cut(' ')
  (version, suites) = (try rest?.strip_prefix("(")).cut(')')
  if (try suites).has(';') { version } else { none }
}

fn has_urgency_after_digit(line: Str) -> Bool {
  (before, urgency) = line.cut_text("urgency=")
  urgency is not none and before.bytes.any(c => c.is_digit())
}

spec fn is_heading(line: Str) -> Bool { kind_of(line) is :heading(_) | :damaged_heading }

spec fn is_trailer(line: Str) -> Bool { line.starts_with(" -- ") }

// Whether the last heading or trailer above the line at `at` is a heading.
spec fn is_open(lines: [Str], at: Int) -> Bool {
  0 < at <= lines.size
    and (is_heading(lines[at - 1]) or (not is_trailer(lines[at - 1]) and is_open(lines, at - 1)))
}

// How many entries begin above the line at `at`.
spec fn count_above(lines: [Str], at: Int) -> Int {
  claim result >= if is_open(lines, at) { 1 } else { 0 }

  if not (0 < at <= lines.size) { return 0 }
  begins = is_heading(lines[at - 1]) or (is_trailer(lines[at - 1]) and not is_open(lines, at - 1))
  count_above(lines, at - 1) + if begins { 1 } else { 0 }
}

// Whether the entries hold what the line at `at` says. A trailer dates the heading above it only if
// no other heading or trailer comes between them.
spec fn holds_line(entries: [Entry], lines: [Str], at: Int) -> Bool {
  count = count_above(lines, at)
  if is_heading(lines[at]) {
    count < entries.size
      and entries[count].version
        == (if kind_of(lines[at]) is :heading(version) { version } else { "" })
      and (not is_open(lines, at) or entries[count - 1].date_line.is_empty())
  } else if not is_trailer(lines[at]) {
    true
  } else if is_open(lines, at) {
    count <= entries.size and entries[count - 1].date_line == lines[at]
  } else {
    count < entries.size
      and entries[count].version.is_empty()
      and entries[count].date_line == lines[at]
  }
}

// Whether these are the entries of the first `count` lines, and no others.
spec fn are_entries_of(entries: [Entry], lines: [Str], count: Int) -> Bool {
  0 <= count <= lines.size
    and entries.size == count_above(lines, count)
    and (every at in 0..count { holds_line(entries, lines, at) })
    and is_open(lines, count) == (entries.last() is some(last) and last.date_line.is_empty())
}

// An entry runs from a heading to a trailer. One that lacks either is kept, so that its date is
// still checked or its lack of one is reported.
pub fn debian_entries(lines: [Str]) -> List<Entry> {
  claim are_entries_of(result, lines, lines.size)

  var entries = List<Entry>()
  for line in lines {
    match kind_of(line) {
      :heading(version) => entries.push(Entry { version, date_line: "" })
      :damaged_heading => entries.push(Entry { version: missing_version, date_line: "" })
      :trailer => if edit entries.last() is some(entry) and entry.date_line.is_empty() {
        entry.date_line = line
      } else {
        entries.push(Entry { version: missing_version, date_line: line })
      }
      :skipped => {}
    }
  }

  entries
}
