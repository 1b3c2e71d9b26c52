// Reads the entries in a changelog's text.

import ../changelog { Entry }
import ../refusal { TextRefusal }
import ./debian { debian_entries }
import ./markdown { markdown_entries }
import ./rpm { rpm_entries }

pub type Format = debian | rpm | markdown

// Returns the entries from the top. One with no version has `missing_version`, and one with no date
// has an empty date line.
pub fn read_entries(text: Str, format: Format) -> List<Entry> fails TextRefusal {
  // Only blank text has no entries, and so leaves the timestamp to the files.
  claim if succeeds and result.is_empty() { text.is_blank() }
  claim if fails :no_entries { not text.is_blank() }
  claim if succeeds {
    match format {
      :debian => result == debian_entries(split_lines(text))
      :rpm => result == rpm_entries(split_lines(text))
      :markdown => markdown_entries(split_lines(text)) returns entries and result == entries
    }
  }

  lines = split_lines(text)
  entries = match format {
    :debian => debian_entries(lines)
    :rpm => rpm_entries(lines)
    :markdown => markdown_entries(lines)
  }

  if entries.is_empty() and not text.is_blank() { fail TextRefusal.no_entries }
  entries
}

// A line ends in LF, CRLF or a lone CR. A byte order mark at the start is dropped.
pub fn split_lines(text: Str) -> List<Str> {
  lines = text.lines()
  if not lines.any(line => line.has('\r')) { return lines }
  lines.flat_map(line => line.split('\r').list())
}
