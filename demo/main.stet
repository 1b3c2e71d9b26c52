// A program that uses the package. It prints SOURCE_DATE_EPOCH for a release that has a Debian
// changelog, and logs how that was chosen.

import cli
import io
import sourcedate { Entry, FileTime }

// Prints a release's build timestamp.
data Options {
  version: Text,
  changelog: cli.File,
  files: List<cli.File>,  // the tracked files
  tag_date: Text?,        // the date of the release's tag, if it has one
}

Options is cli.Cli {
  version as "VERSION", changelog as "CHANGELOG", files as "FILE"
}

data NoHeading { index: Size }

NoHeading is Shown {
  fn text(self) -> Text {
    "changelog entry {@index + 1} has no readable heading, and may be for this version"
  }
}

// Fails if an entry with no heading may be the release's, since another source would then decide.
fn entries_for(version: Str, changelog: Str) -> List<Entry> {
  entries = debian_entries(changelog)
  is_listed = not version.is_empty() and entries.any(entry => entry.version == version)
  if not is_listed and entries.find_where(entry => entry.version.is_empty()) is some(index) {
    fail NoHeading { index }
  }

  entries
}

// An entry runs from a heading, "name (version) suite; urgency=low", to a " -- " trailer. One that
// lacks either is kept, so that its date is still checked or its lack of one is reported.
fn debian_entries(changelog: Str) -> List<Entry> {
  var entries = List<Entry>()
  for line in changelog.lines() {
    if heading_version(line) is some(version) {
      entries.push(Entry { version, date_line: "" })
    } else if line.starts_with(" -- ") {
      if edit entries.last() is some(entry) and entry.date_line.is_empty() {
        entry.date_line = line
      } else {
        entries.push(Entry { version: "", date_line: line })
      }
    }
  }

  entries
}

fn heading_version(line: Str) -> Str? {
  if (try line.get(0)).is_space() { return none }
  (_, rest) = line.cut(' ')
  (version, suites) = (try rest?.strip_prefix("(")).cut(')')
  if (try suites).has(';') { version } else { none }
}

fn file_time(file: cli.File) -> FileTime {
  stat = io.stat(file.path()) else fail io.error(file.path(), :missing)
  FileTime { path: file.text(), modified: stat.modified.moment() }
}

fn main() -> u8 {
  options = cli.read<Options>("demo") catch e { return cli.report(e) }
  resolution = sourcedate.resolve(
    options.version,
    Clock.now(),
    entries: () => entries_for(options.version, io.read_text(options.changelog.path())),
    tag_date: () => options.tag_date,
    files: () => options.files.map(file_time),
  )

  Log.line("chose {resolution}")
  Console.print("SOURCE_DATE_EPOCH={resolution.seconds}")
  0
}
