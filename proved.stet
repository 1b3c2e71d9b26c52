// The rules of NOTES.md, proved of `resolve` for any answers that its lookups could give. The
// package's users can't import this file.

// The line in sourcedate.stet only covers what that file imports, which leaves this one out.
must be proved

import ./changelog { is_in_order, is_repeated, is_sound, read_dates }
import ./dated { date_in, is_readable }
import ./file_times { is_newest }
import ./sourcedate { Dated, Entry, FileTime, Resolution, resolve }

spec fn has_entry(entries: [Entry], version: Str) -> Bool {
  any entry in entries { entry.version == version }
}

// Whether a tag's date is readable, isn't in the future, and isn't before the version's entry.
spec fn is_good_tag(line: Str, entries: [Entry], version: Str, now: Moment) -> Bool {
  is_readable(line) and date_in(line) <= now.seconds() and every entry in entries {
    if entry.version == version { date_in(entry.date_line) <= date_in(line) }
  }
}

spec fn are_good_files(files: [FileTime], now: Moment) -> Bool {
  files.size > 0 and every file in files { file.modified.seconds() <= now.seconds() }
}

pub fn resolve_answers(
  version: Str,
  now: Moment,
  entries: [Entry],
  tag: Text?,
  files: [FileTime],
) -> Resolution {
  // A release gets a timestamp exactly when it has a date, and nothing is wrong with those it has.
  claim succeeds
    == (is_sound(entries, now)
      and not is_repeated(entries, version)
      and if tag is some(line) {
        is_good_tag(line, entries, version, now)
      } else {
        has_entry(entries, version) or are_good_files(files, now)
      })

  // Nothing is stamped later than now, or later than its tag.
  claim if succeeds { result.seconds * 1_000_000 <= now.micros() }
  claim if succeeds and tag is some(line) { result.seconds <= date_in(line) }

  // A contradiction reaches the caller as `read_dates` reports it, whatever the other sources say.
  claim if read_dates(entries) fails refusal { fails refusal }

  // The record is true, and a source only decides if those above it have no date.
  claim if succeeds {
    match result.decided_by {
      :entry(index, name) => index < entries.size
        and name == version
        and entries[index].version == version
        and result.seconds == date_in(entries[index].date_line)
        and if tag is some(line) {
          result.set_aside is [:tag_agreed(seconds), :files_not_needed] and seconds == date_in(line)
        } else {
          result.set_aside is [:no_tag, :files_not_needed]
        }
      :tag => not has_entry(entries, version)
        and tag is some(line)
        and result.seconds == date_in(line)
        and result.set_aside is [:no_entry, :files_not_needed]
      :file(_) => not has_entry(entries, version)
        and tag is none
        and is_newest(Dated { origin: result.decided_by, seconds: result.seconds }, files)
        and result.set_aside is [:no_entry, :no_tag]
    }
  }

  resolve(version, now, () => copy entries, () => tag, () => copy files)
}

// Two builders of a release never get different timestamps, however far apart their clocks are. And
// what resolves today still does tomorrow.
pub proof fn builders_agree(
  version: Str,
  earlier: Moment,
  later: Moment,
  entries: [Entry],
  tag: Text?,
  files: [FileTime],
) {
  require earlier <= later

  claim if resolve_answers(version, earlier, entries, tag, files) returns first {
    resolve_answers(version, later, entries, tag, files).seconds == first.seconds
  }
}
