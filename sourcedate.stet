// Derives a release's fixed build timestamp from its changelog, its tag and its files' times.

pub module

must be proved
must not panic
must terminate

import ./changelog { Changelog, Picked, pick_entry }
import ./dated { read_dated, refuse_future }
import ./dates/offset as offsets
import ./dates/problem
import ./file_times { newest_file }
import ./formats/missed { refuse_missed_entry }
import ./formats/text as texts { read_entries }
import ./formats/versions { as_version }
import ./old_history { split_history }
import ./refusal
import ./resolution

pub type Entry = changelog.Entry
pub type FileTime = file_times.FileTime
pub type Format = texts.Format
pub type Offset = offsets.Offset
pub type OffsetMinutes = offsets.OffsetMinutes
pub type Resolution = resolution.Resolution
pub type SetAside = resolution.SetAside
pub type Origin = refusal.Origin
pub type Dated = refusal.Dated
pub type Refusal = refusal.Refusal
pub type TextRefusal = refusal.TextRefusal
pub type DateProblem = problem.DateProblem

// Returns the timestamp of a release. The changelog's entry for `version` decides, failing that the
// tag. The newest file only decides if there's no tag and the changelog has no entries at all. Each
// lookup is asked at most once, and if it fails, then so does this call.
//
// `entries` returns the changelog's entries from the top of the file, which is the newest first.
// `tag_date` returns the date of the release's tag, or none if it has no tag.
// `files` returns the times of the tracked files, and is only asked if they would decide.
// `offset` is the project's. With it an entry may be a day alone, and it's used for nothing else.
// `old_history_from` is the version at which old history begins. Its top entry and all below it are
// left out, unless one of them is for `version`. They then only block a release with a future date.
pub fn resolve<E>(
  version: Str,
  now: Moment,
  entries: readonly fn() -> List<Entry> fails E,
  tag_date: readonly fn() -> Text? fails E,
  files: readonly fn() -> List<FileTime> fails E,
  offset: Offset? = none,
  old_history_from: Str? = none,
) -> Resolution fails Refusal | E uses nothing {
  claim if succeeds { Moment.from_seconds(result.seconds) <= now }
  claim if succeeds { result.seconds >= 0 }

  listed = entries()
  changelog = split_history(listed, version, old_history_from)
  entry = pick_entry(changelog, version, now, offset)
  choose_source(version, now, changelog, entry, tag_date, files)
}

// Like `resolve`, for the entries in a changelog's text. The files are only asked for if the text
// is blank and there's no tag.
pub fn resolve_text<E>(
  version: Str,
  now: Moment,
  text: Str,
  format: Format,
  tag_date: readonly fn() -> Text? fails E,
  files: readonly fn() -> List<FileTime> fails E,
  offset: Offset? = none,
  old_history_from: Str? = none,
) -> Resolution fails Refusal | TextRefusal | E uses nothing {
  claim if succeeds { Moment.from_seconds(result.seconds) <= now }
  claim if succeeds { result.seconds >= 0 }

  listed = read_entries(text, format)
  name = as_version(version)
  changelog = split_history(listed, name, as_version(old_history_from))
  entry = pick_entry(changelog, name, now, offset)
  if entry is none {
    refuse_missed_entry(changelog.remaining(), name, text, format)
  }

  choose_source(version, now, changelog, entry, tag_date, files)
}

// Chooses among the sources, given what `pick_entry` found for the version.
internal fn choose_source<E>(
  version: Str,
  now: Moment,
  changelog: Changelog,
  entry: Picked?,
  tag_date: readonly fn() -> Text? fails E,
  files: readonly fn() -> List<FileTime> fails E,
) -> Resolution fails Refusal | E {
  tag = read_tag(tag_date(), now)
  var record = match (entry, tag) {
    (some(Picked { dated: written, day_alone_at }), some(tagged)) => {
      if written.seconds > tagged.seconds { fail Refusal.later_than_tag(written, tagged) }
      decided(written, [:tag_agreed(tagged.seconds), :files_not_needed], day_alone_at)
    }
    (some(Picked { dated: written, day_alone_at }), none) =>
      decided(written, [:no_tag, :files_not_needed], day_alone_at)
    (none, some(tagged)) => decided(tagged, [:no_entry, :files_not_needed])
    (none, none) => {
      // The version may be misspelled, and file times differ between copies of the sources.
      if changelog.entries.first() is some(top) {
        fail Refusal.unlisted_version(version, :entry(0, top.version))
      }

      newest = newest_file(files(), now) else fail Refusal.no_source
      decided(newest, [:no_entry, :no_tag])
    }
  }

  start = changelog.remaining_count
  if changelog.entries.get(start) is some(first) {
    record.old_history_from = :entry(start, first.version)
  }

  record
}

fn read_tag(line: Text?, now: Moment) -> Dated? {
  tag = read_dated(:tag, try line)
  refuse_future(tag, now)
  tag
}

fn decided(
  take by: Dated,
  take set_aside: List<SetAside>,
  day_alone_at: Offset? = none,
) -> Resolution {
  // Tools such as gcc don't take a negative SOURCE_DATE_EPOCH.
  if by.seconds < 0 { fail Refusal.before_1970(by) }
  Resolution { seconds: by.seconds, decided_by: by.origin, set_aside, day_alone_at }
}
