// Splits a Debian changelog into entries.

import ../changelog { Entry }

// An entry runs from a heading, "name (version) suite; urgency=low", to a " -- " trailer. One that
// lacks either is kept, so that its date is still checked or its lack of one is reported.
pub fn debian_entries(lines: [Str]) -> List<Entry> {
  var entries = List<Entry>()
  for line in lines {
    if heading_version(line) is some(version) {
      entries.push(Entry { version, date_line: "" })
    } else if line.starts_with(" -- ") {
      if edit entries.last() is some(entry) and entry.date_line.is_empty() {
        entry.date_line = line
      } else {
        entries.push(Entry { version: "", date_line: line })
      }
    }
  }

  entries
}

// Returns an empty version for a heading that's damaged, and none for any other line.
fn heading_version(line: Str) -> Str? {
  if (try line.get(0)).is_space() { return none }
  if readable_version(line) is some(version) { return version }
  if is_damaged_heading(line) { "" } else { none }
}

fn readable_version(line: Str) -> Str? {
  (_, rest) = line.cut(' ')
  (version, suites) = (try rest?.strip_prefix("(")).cut(')')
  if (try suites).has(';') { version } else { none }
}

// If such a line were skipped, an entry above it that has no trailer would get the next one's date.
fn is_damaged_heading(line: Str) -> Bool {
  (before, urgency) = line.cut_text("urgency=")
  urgency is not none and not line.starts_with("#") and before.bytes.any(c => c.is_digit())
}
