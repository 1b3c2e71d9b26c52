// Derives a release's fixed build timestamp from its changelog, its tag and its files' times.

pub module

must be proved
must not panic
must terminate

import ./changelog { pick_entry }
import ./dated { read_dated, refuse_future }
import ./dates/problem
import ./file_times { newest_file }
import ./refusal
import ./resolution

pub type Entry = changelog.Entry
pub type FileTime = file_times.FileTime
pub type Resolution = resolution.Resolution
pub type SetAside = resolution.SetAside
pub type Origin = refusal.Origin
pub type Dated = refusal.Dated
pub type Refusal = refusal.Refusal
pub type DateProblem = problem.DateProblem

// Returns the timestamp of a release. The changelog's entry for `version` decides, failing that the
// tag. The newest file only decides if there's no tag and the changelog has no entries at all. Each
// lookup is asked at most once, and if it fails, then so does this call.
//
// `entries` returns the changelog's entries from the top of the file, which is the newest first.
// `tag_date` returns the date of the release's tag, or none if it has no tag.
// `files` returns the times of the tracked files, and is only asked if they would decide.
pub fn resolve<E>(
  version: Str,
  now: Moment,
  entries: readonly fn() -> List<Entry> fails E,
  tag_date: readonly fn() -> Text? fails E,
  files: readonly fn() -> List<FileTime> fails E,
) -> Resolution fails Refusal | E uses nothing {
  claim if succeeds { Moment.from_seconds(result.seconds) <= now }
  claim if succeeds { result.seconds >= 0 }

  listed = entries()
  entry = pick_entry(listed, version, now)
  tag = read_tag(tag_date(), now)
  match (entry, tag) {
    (some(written), some(tagged)) => {
      if written.seconds > tagged.seconds { fail Refusal.later_than_tag(written, tagged) }
      decided(written, [:tag_agreed(tagged.seconds), :files_not_needed])
    }
    (some(written), none) => decided(written, [:no_tag, :files_not_needed])
    (none, some(tagged)) => decided(tagged, [:no_entry, :files_not_needed])
    (none, none) => {
      // The version may be misspelled, and file times differ between copies of the sources.
      if listed.first() is some(top) {
        fail Refusal.unlisted_version(version, :entry(0, top.version))
      }

      newest = newest_file(files(), now) else fail Refusal.no_source
      decided(newest, [:no_entry, :no_tag])
    }
  }
}

fn read_tag(line: Text?, now: Moment) -> Dated? {
  tag = read_dated(:tag, try line)
  refuse_future(tag, now)
  tag
}

fn decided(take by: Dated, take set_aside: List<SetAside>) -> Resolution {
  // Tools such as gcc don't take a negative SOURCE_DATE_EPOCH.
  if by.seconds < 0 { fail Refusal.before_1970(by) }
  Resolution { seconds: by.seconds, decided_by: by.origin, set_aside }
}
