// Derives a release's fixed build timestamp from its changelog, its tag and its files' times.

pub module

must be proved
must not panic
must terminate

import ./changelog { check_dates, pick_entry }
import ./dated { read_dated, refuse_future }
import ./dates/lines { find_day }
import ./dates/offset as offsets
import ./dates/problem
import ./file_times { newest_file }
import ./formats/naming { find_unread }
import ./formats/text as texts { as_name, find_unversioned, read_entries }
import ./old_history { count_remaining }
import ./refusal
import ./resolution

pub type Entry = changelog.Entry
pub type FileTime = file_times.FileTime
pub type Format = texts.Format
pub type Offset = offsets.Offset
pub type OffsetMinutes = offsets.OffsetMinutes
pub type Resolution = resolution.Resolution
pub type SetAside = resolution.SetAside
pub type Origin = refusal.Origin
pub type Dated = refusal.Dated
pub type Refusal = refusal.Refusal
pub type TextRefusal = refusal.TextRefusal
pub type DateProblem = problem.DateProblem

// Returns the timestamp of a release. The changelog's entry for `version` decides, failing that the
// tag. The newest file only decides if there's no tag and the changelog has no entries at all. Each
// lookup is asked at most once, and if it fails, then so does this call.
//
// `entries` returns the changelog's entries from the top of the file, which is the newest first.
// `tag_date` returns the date of the release's tag, or none if it has no tag.
// `files` returns the times of the tracked files, and is only asked if they would decide.
// `offset` is the project's. With it an entry may be a day alone, and it's used for nothing else.
// `old_history_from` is the version at which old history begins. Its top entry and all below it are
// left out, unless one of them is for `version`. They then only block a release with a future date.
pub fn resolve<E>(
  version: Str,
  now: Moment,
  entries: readonly fn() -> List<Entry> fails E,
  tag_date: readonly fn() -> Text? fails E,
  files: readonly fn() -> List<FileTime> fails E,
  offset: Offset? = none,
  old_history_from: Str? = none,
) -> Resolution fails Refusal | E uses nothing {
  claim if succeeds { Moment.from_seconds(result.seconds) <= now }
  claim if succeeds { result.seconds >= 0 }

  listed = entries()
  kept = count_remaining(listed, version, old_history_from)
  resolve_listed(version, now, listed, kept, tag_date, files, offset)
}

// Like `resolve`, for the entries in a changelog's text. The files are only asked for if the text
// is blank and there's no tag.
pub fn resolve_text<E>(
  version: Str,
  now: Moment,
  text: Str,
  format: Format,
  tag_date: readonly fn() -> Text? fails E,
  files: readonly fn() -> List<FileTime> fails E,
  offset: Offset? = none,
  old_history_from: Str? = none,
) -> Resolution fails Refusal | TextRefusal | E uses nothing {
  claim if succeeds { Moment.from_seconds(result.seconds) <= now }
  claim if succeeds { result.seconds >= 0 }

  listed = read_entries(text, format)
  kept = count_remaining(listed, as_name(version), as_name(old_history_from))
  if find_unversioned(listed[..kept], version) is some(index) {
    // A fault in the dates blocks every version, so it's reported first.
    _ = check_dates(listed, kept, now, offset)
    fail TextRefusal.no_version(index)
  }

  if find_unread(listed, version, text, format) is some(index) {
    _ = check_dates(listed, kept, now, offset)
    fail TextRefusal.unread_entry(index)
  }

  resolve_listed(version, now, listed, kept, tag_date, files, offset)
}

// The first `kept` entries remain, and the rest are left out as old history.
internal fn resolve_listed<E>(
  version: Str,
  now: Moment,
  listed: [Entry],
  kept: Size,
  tag_date: readonly fn() -> Text? fails E,
  files: readonly fn() -> List<FileTime> fails E,
  offset: Offset?,
) -> Resolution fails Refusal | E {
  proved require kept <= listed.size

  entry = pick_entry(listed, kept, version, now, offset)
  day_alone_at = offset_used_by(entry, listed, offset)
  tag = read_tag(tag_date(), now)
  var record = match (entry, tag) {
    (some(written), some(tagged)) => {
      if written.seconds > tagged.seconds { fail Refusal.later_than_tag(written, tagged) }
      decided(written, [:tag_agreed(tagged.seconds), :files_not_needed], day_alone_at)
    }
    (some(written), none) => decided(written, [:no_tag, :files_not_needed], day_alone_at)
    (none, some(tagged)) => decided(tagged, [:no_entry, :files_not_needed])
    (none, none) => {
      // The version may be misspelled, and file times differ between copies of the sources.
      if listed.first() is some(top) {
        fail Refusal.unlisted_version(version, :entry(0, top.version))
      }

      newest = newest_file(files(), now) else fail Refusal.no_source
      decided(newest, [:no_entry, :no_tag])
    }
  }

  if listed.get(kept) is some(first) { record.old_history_from = :entry(kept, first.version) }
  record
}

// Returns the offset if the picked entry was read at it, as only a day alone is.
fn offset_used_by(picked: Dated?, entries: [Entry], offset: Offset?) -> Offset? {
  proved require if picked?.origin is some(:entry(index, _)) { index < entries.size }

  :entry(index, _) = (try picked).origin else return none
  if find_day(entries[index].date_line) is none { none } else { offset }
}

fn read_tag(line: Text?, now: Moment) -> Dated? {
  tag = read_dated(:tag, try line)
  refuse_future(tag, now)
  tag
}

fn decided(
  take by: Dated,
  take set_aside: List<SetAside>,
  day_alone_at: Offset? = none,
) -> Resolution {
  // Tools such as gcc don't take a negative SOURCE_DATE_EPOCH.
  if by.seconds < 0 { fail Refusal.before_1970(by) }
  Resolution { seconds: by.seconds, decided_by: by.origin, set_aside, day_alone_at }
}
