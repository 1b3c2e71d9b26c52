// A program that uses the package. It prints SOURCE_DATE_EPOCH for a release that has a
// changelog, and logs how that was chosen.

import cli
import io
import sourcedate { FileTime, Format, Offset }

// Prints a release's build timestamp.
data Options {
  version: Text,
  changelog: cli.File,
  files: List<cli.File>,  // the tracked files
  tag_date: Text?,  // the date of the release's tag, if it has one
  format: Format = :debian,  // the changelog's format
  offset: Offset?,  // the project's offset, such as +01:00, for entries that are days alone
  old_history_from: Text?,  // the version whose entry, and all below it, are left out
}

Options is cli.Cli {
  version as "VERSION", changelog as "CHANGELOG", files as "FILE", format as "--format"
}

fn file_time(file: cli.File) -> FileTime {
  stat = io.stat(file.path()) else fail io.error(file.path(), :missing)
  FileTime { path: file.text(), modified: stat.modified.moment() }
}

fn main() -> u8 {
  options = cli.read<Options>("demo") catch e { return cli.report(e) }
  resolution = sourcedate.resolve_text(
    options.version,
    Clock.now(),
    io.read_text(options.changelog.path()),
    options.format,
    tag_date: () => options.tag_date,
    files: () => options.files.map(file_time),
    offset: options.offset,
    old_history_from: options.old_history_from,
  )

  Log.line("chose {resolution}")
  Console.print("SOURCE_DATE_EPOCH={resolution.seconds}")
  0
}
