// Splits an RPM changelog, or a whole spec file, into entries.

import ../changelog { Entry }
import ../dates/lines { ends_in_date, find_day }
import ./versions { missing_version }

// Whether the entries begin at `start`, which is after the first %changelog line if there is one.
spec fn is_start(lines: [Str], start: Int) -> Bool {
  if start == 0 {
    every line in lines { line.trim_end() != "%changelog" }
  } else {
    0 < start <= lines.size
      and lines[start - 1].trim_end() == "%changelog"
      and every at in 0..start - 1 { lines[at].trim_end() != "%changelog" }
  }
}

pub fn rpm_entries(lines: [Str]) -> List<Entry> {
  // Each line with a star gives one entry, which is read from that line alone.
  claim every start in 0..=lines.size {
    if is_start(lines, start) { result == lines[start..].filter_map(rpm_entry) }
  }

  start = (lines.find_where(line => line.trim_end() == "%changelog") else -1) + 1
  lines[start..].filter_map(rpm_entry)
}

// Reads "* Tue Jan 05 2027 Ann Lee <ann@example.org> - 1.2-1", or returns none if there's no star.
fn rpm_entry(line: Str) -> Entry? {
  claim (result is not none) == line.starts_with("*")

  heading = try line.strip_prefix("*")
  words = heading.words().list()
  has_version = words.last()?.get(0) is some(c)
    and c.is_digit()
    and not ends_in_date(heading.bytes.words().list())

  if has_version {
    Entry { version: words[words.size - 1], date_line: date_line(words[..words.size - 1]) }
  } else {
    Entry { version: missing_version, date_line: date_line(words) }
  }
}

// A day alone is cut from its author. With no offset it's then refused for having no zone, which
// `looks_like_day_alone` wouldn't say if the author had no address.
fn date_line(words: [Str]) -> Text {
  line = "* " + words.join(" ")
  day = find_day(line) else return line
  words.first_items(day.word_count).join(" ")
}
