// Claims about `resolve`, for any answers that its lookups could give. Most are on
// `resolve_answers`, whose outcomes `resolve` and `resolve_text` are proved to share. They don't
// cover all of NOTES.md, and README.md says which rules are only tested. The package's users can't
// import this file.

// The line in sourcedate.stet only covers what that file imports, which leaves this one out.
must be proved

import ./changelog {
  Changelog, are_both_for, is_entry, is_first_fault, is_in_order, is_repeated, is_top_future,
  pick_entry, read_dates,
}
import ./dated { date_in, is_readable }
import ./dates/lines { find_day, has_problem }
import ./file_times { is_newest }
import ./old_history { split_history }
import ./sourcedate { Dated, Entry, FileTime, Offset, Refusal, Resolution, choose_source, resolve }

// All that a build gives `resolve`, and that its lookups answer, apart from the changelog.
pub data Build { version: Text, now: Moment, offset: Offset?, tag: Text?, files: List<FileTime> }

spec fn has_entry(entries: [Entry], version: Str) -> Bool {
  any entry in entries { entry.version == version }
}

// Whether a tag's date is readable, isn't in the future, and isn't before the version's entry.
spec fn is_good_tag(line: Str, build: Build, changelog: Changelog) -> Bool {
  is_readable(line)
    and date_in(line) <= build.now.seconds()
    and every entry in changelog.remaining() {
      if entry.version == build.version { entry.earliest(build.offset) <= date_in(line) }
    }
}

spec fn are_good_files(files: [FileTime], now: Moment) -> Bool {
  files.size > 0 and every file in files { file.modified.seconds() <= now.seconds() }
}

// Whether a source may decide, and no date is unreadable, in the future or contradicted.
spec fn has_good_dates(build: Build, changelog: Changelog) -> Bool {
  changelog.is_sound(build.offset, build.now)
    and not is_repeated(changelog.remaining(), build.version)
    and if build.tag is some(line) {
      is_good_tag(line, build, changelog)
    } else {
      has_entry(changelog.remaining(), build.version)
        or (changelog.entries.is_empty() and are_good_files(build.files, build.now))
    }
}

// Whether the date that would decide is before 1970.
spec fn is_too_early(build: Build, changelog: Changelog) -> Bool {
  if has_entry(changelog.remaining(), build.version) {
    any entry in changelog.remaining() {
      entry.version == build.version and entry.earliest(build.offset) < 0
    }
  } else if build.tag is some(line) {
    date_in(line) < 0
  } else {
    every file in build.files { file.modified.micros() < 0 }
  }
}

// Whether `dated` names the tag, and has its date.
spec fn is_tag(dated: Dated, tag: Text?) -> Bool {
  dated.origin is :tag
    and tag is some(line)
    and is_readable(line)
    and dated.seconds == date_in(line)
}

// Whether all that the refusal says is so: its reason, the sources that it names, and their dates.
spec fn gives_true_reason(refusal: Refusal, build: Build, changelog: Changelog) -> Bool {
  are_files_needed = changelog.entries.is_empty() and build.tag is none
  match refusal {
    :unreadable(:entry(_, _), _) | :out_of_order(_, _) =>
      is_first_fault(refusal, changelog.remaining(), build.offset)
    :unreadable(:tag, problem) =>
      build.tag is some(line) and not is_readable(line) and has_problem(line, problem)
    :unreadable(:file(_), _) => false
    :in_future(dated) => dated.seconds > build.now.seconds()
      and (is_top_future(dated, changelog.entries, build.offset, build.now)
        or is_tag(dated, build.tag)
        or (are_files_needed and is_newest(dated, build.files)))
    :repeated_version(above, below) =>
      are_both_for(build.version, above, below, changelog.remaining())
    :later_than_tag(written, tagged) => written.origin is :entry(index, name)
      and name == build.version
      and is_entry(written, changelog.remaining(), build.offset, index)
      and is_tag(tagged, build.tag)
      and written.seconds > tagged.seconds
    :unlisted_version(asked, top) => asked == build.version
      and not has_entry(changelog.remaining(), build.version)
      and build.tag is none
      and changelog.entries.size > 0
      and top is :entry(0, name)
      and name == changelog.entries[0].version
    :no_source => are_files_needed and build.files.is_empty()
    :before_1970(dated) => dated.seconds < 0 and match dated.origin {
      :entry(index, name) =>
        name == build.version and is_entry(dated, changelog.remaining(), build.offset, index)
      :tag => not has_entry(changelog.remaining(), build.version) and is_tag(dated, build.tag)
      :file(_) => are_files_needed and is_newest(dated, build.files)
    }
  }
}

pub fn resolve_answers(build: Build, changelog: Changelog) -> Resolution {
  // A release gets a timestamp exactly when it has a date, and nothing is wrong with those it has.
  claim succeeds == (has_good_dates(build, changelog) and not is_too_early(build, changelog))

  // Nothing is stamped later than now, or later than its tag.
  claim if succeeds { result.seconds * 1_000_000 <= build.now.micros() }
  claim if succeeds and build.tag is some(line) { result.seconds <= date_in(line) }

  // No build is handed a negative SOURCE_DATE_EPOCH, whichever source decides.
  claim if succeeds { result.seconds >= 0 }

  // Nobody is sent to mend the wrong date, or told of a fault that isn't there.
  claim if fails refusal { gives_true_reason(refusal, build, changelog) }

  // A contradiction reaches the caller as `read_dates` reports it, whatever the other sources say.
  claim if read_dates(changelog.remaining(), build.offset) fails refusal { fails refusal }

  // Of the other faults, the first in this order is reported.
  claim if changelog.remains_in_order(build.offset) {
    if not changelog.is_sound(build.offset, build.now) {
      fails :in_future(dated) and dated.origin is :entry(_, _)
    } else if is_repeated(changelog.remaining(), build.version) {
      fails :repeated_version(_, _)
    } else if build.tag is some(line) {
      if not is_readable(line) {
        fails :unreadable(:tag, _)
      } else if date_in(line) > build.now.seconds() {
        fails :in_future(dated) and dated.origin is :tag
      } else if not is_good_tag(line, build, changelog) {
        fails :later_than_tag(_, _)
      }
    } else if changelog.entries.size > 0 and not has_entry(changelog.remaining(), build.version) {
      fails :unlisted_version(_, _)
    }
  }

  // A date before 1970 is reported after every other fault.
  claim (fails :before_1970(_))
    == (has_good_dates(build, changelog) and is_too_early(build, changelog))

  // The record is true, and a source only decides if those above it have no date.
  claim if succeeds {
    match result.decided_by {
      :entry(index, name) => index < changelog.remaining_count
        and name == build.version
        and changelog.entries[index].version == build.version
        and result.seconds == changelog.entries[index].earliest(build.offset)
        and if build.tag is some(line) {
          result.set_aside is [:tag_agreed(seconds), :files_not_needed] and seconds == date_in(line)
        } else {
          result.set_aside is [:no_tag, :files_not_needed]
        }
      :tag => not has_entry(changelog.remaining(), build.version)
        and build.tag is some(line)
        and result.seconds == date_in(line)
        and result.set_aside is [:no_entry, :files_not_needed]
      :file(_) => changelog.entries.is_empty()
        and build.tag is none
        and is_newest(Dated { origin: result.decided_by, seconds: result.seconds }, build.files)
        and result.set_aside is [:no_entry, :no_tag]
    }
  }

  // The record gives the offset exactly when a day alone decided.
  claim if succeeds {
    if result.decided_by is :entry(index, _)
        and find_day(changelog.entries[index].date_line) is not none {
      build.offset is not none and result.day_alone_at == build.offset
    } else {
      result.day_alone_at is none
    }
  }

  // The record names the first entry that was left out, exactly when one was.
  claim if succeeds {
    if changelog.remaining_count < changelog.entries.size {
      result.old_history_from is some(:entry(index, name))
        and index == changelog.remaining_count
        and name == changelog.entries[changelog.remaining_count].version
    } else {
      result.old_history_from is none
    }
  }

  entry = pick_entry(changelog, build.version, build.now, build.offset)
  choose_source(build.version, build.now, changelog, entry, () => build.tag, () => copy build.files)
}

// Two builders of a release never get different timestamps or records, however far apart their
// clocks are. And what resolves today still does tomorrow.
pub proof fn builders_agree(build: Build, changelog: Changelog, later: Moment) {
  require build.now <= later

  claim if resolve_answers(build, changelog) returns first {
    resolve_answers(Build { ..build, now: later }, changelog) == first
  }
}

// Two copies of the same sources have different file times. If the changelog has any entries, even
// if none remains, both get the same timestamp and record, or else the same refusal.
pub proof fn copies_agree(build: Build, changelog: Changelog, files: List<FileTime>) {
  require changelog.entries.size > 0

  spec other = Build { ..build, files }

  claim if resolve_answers(build, changelog) returns first {
    resolve_answers(other, changelog) returns second and second == first
  }

  claim if resolve_answers(build, changelog) fails first {
    resolve_answers(other, changelog) fails second and second == first
  }
}

// If no entry is a day alone, the offset changes nothing: not the timestamp, the record or the
// refusal.
pub proof fn offsets_agree(build: Build, changelog: Changelog, offset: Offset?) {
  require every entry in changelog.entries { find_day(entry.date_line) is none }

  spec other = Build { ..build, offset }

  claim if resolve_answers(build, changelog) returns first {
    resolve_answers(other, changelog) returns second and second == first
  }

  claim if resolve_answers(build, changelog) fails first {
    resolve_answers(other, changelog) fails second and second == first
  }

  prove every entry in changelog.entries {
    entry.is_readable(build.offset) == entry.is_readable(offset)
      and entry.earliest(build.offset) == entry.earliest(offset)
      and entry.latest(build.offset) == entry.latest(offset)
  }

  prove every count: Int {
    is_in_order(changelog.entries, build.offset, count)
      == is_in_order(changelog.entries, offset, count)
  }

  prove if read_dates(changelog.remaining(), build.offset) fails first {
    read_dates(changelog.remaining(), offset) fails second and second == first
  }

  prove if pick_entry(changelog, build.version, build.now, build.offset) returns first {
    pick_entry(changelog, build.version, build.now, offset) returns second and second == first
  }
}

// Whether the entries above the one that the record names as left out aren't contradicted, and no
// entry at all is in the future.
pub spec fn hides_no_bad_date(record: Resolution, build: Build, entries: [Entry]) -> Bool {
  remaining_count = if record.old_history_from is some(:entry(index, _)) {
    index
  } else {
    entries.size
  }

  remaining_count <= entries.size
    and (every below in 0..remaining_count {
      every above in 0..below {
        entries[below].earliest(build.offset) <= entries[above].latest(build.offset)
      }
    })
    and every entry in entries { not entry.is_future(build.offset, build.now) }
}

// What naming old history must never do to entries that the caller makes.
pub fn resolve_from(build: Build, entries: [Entry], from: Str?) -> Resolution {
  spec changelog = split_history(entries, build.version, from)

  claim if resolve_answers(build, changelog) returns expected { succeeds and result == expected }
  claim if resolve_answers(build, changelog) fails expected {
    fails refusal and refusal == expected
  }

  claim if succeeds { hides_no_bad_date(result, build, entries) }

  // No other source stands in for the release's own entry, wherever it is.
  claim if succeeds {
    every i, entry in entries {
      if entry.version == build.version { result.decided_by is :entry(index, _) and index == i }
    }
  }

  claim if fails :unlisted_version(_, _) { not has_entry(entries, build.version) }

  Build { version, now, offset, tag, files } = build
  resolve(version, now, () => copy entries, () => tag, () => files, offset, from)
}

// A release that resolves with no old history named gets the same timestamp with any name.
pub proof fn names_agree(build: Build, entries: [Entry], from: Str?) {
  claim if resolve_from(build, entries, none) returns first {
    resolve_from(build, entries, from) returns second and second.seconds == first.seconds
  }
}
