// The rules of NOTES.md, proved for any answers that the lookups could give, and any old history.
// `resolve` and `resolve_text` are proved to give just these outcomes. The package's users can't
// import this file.

// The line in sourcedate.stet only covers what that file imports, which leaves this one out.
must be proved

import ./changelog {
  Changelog, are_both_for, is_entry, is_first_fault, is_in_order, is_repeated, is_top_future,
  pick_entry, read_dates,
}
import ./dated { date_in, is_readable }
import ./dates/lines { find_day, has_problem }
import ./file_times { is_newest }
import ./old_history { split_history }
import ./sourcedate { Dated, Entry, FileTime, Offset, Refusal, Resolution, choose_source, resolve }

spec fn has_entry(entries: [Entry], version: Str) -> Bool {
  any entry in entries { entry.version == version }
}

// Whether a tag's date is readable, isn't in the future, and isn't before the version's entry.
spec fn is_good_tag(
  line: Str,
  entries: [Entry],
  offset: Offset?,
  version: Str,
  now: Moment,
) -> Bool {
  is_readable(line) and date_in(line) <= now.seconds() and every entry in entries {
    if entry.version == version { entry.earliest(offset) <= date_in(line) }
  }
}

spec fn are_good_files(files: [FileTime], now: Moment) -> Bool {
  files.size > 0 and every file in files { file.modified.seconds() <= now.seconds() }
}

// Whether a source may decide, and no date is unreadable, in the future or contradicted.
spec fn has_good_dates(
  version: Str,
  now: Moment,
  changelog: Changelog,
  offset: Offset?,
  tag: Text?,
  files: [FileTime],
) -> Bool {
  changelog.is_sound(offset, now)
    and not is_repeated(changelog.remaining(), version)
    and if tag is some(line) {
      is_good_tag(line, changelog.remaining(), offset, version, now)
    } else {
      has_entry(changelog.remaining(), version)
        or (changelog.entries.is_empty() and are_good_files(files, now))
    }
}

// Whether the date that would decide is before 1970.
spec fn is_too_early(
  version: Str,
  entries: [Entry],
  offset: Offset?,
  tag: Text?,
  files: [FileTime],
) -> Bool {
  if has_entry(entries, version) {
    any entry in entries { entry.version == version and entry.earliest(offset) < 0 }
  } else if tag is some(line) {
    date_in(line) < 0
  } else {
    every file in files { file.modified.micros() < 0 }
  }
}

// Whether `dated` names the tag, and has its date.
spec fn is_tag(dated: Dated, tag: Text?) -> Bool {
  dated.origin is :tag
    and tag is some(line)
    and is_readable(line)
    and dated.seconds == date_in(line)
}

// Whether all that the refusal says is so: its reason, the sources that it names, and their dates.
spec fn is_true(
  refusal: Refusal,
  version: Str,
  now: Moment,
  changelog: Changelog,
  offset: Offset?,
  tag: Text?,
  files: [FileTime],
) -> Bool {
  are_files_needed = changelog.entries.is_empty() and tag is none
  match refusal {
    :unreadable(:entry(_, _), _) | :out_of_order(_, _) =>
      is_first_fault(refusal, changelog.remaining(), offset)
    :unreadable(:tag, problem) =>
      tag is some(line) and not is_readable(line) and has_problem(line, problem)
    :unreadable(:file(_), _) => false
    :in_future(dated) => dated.seconds > now.seconds()
      and (is_top_future(dated, changelog.entries, offset, now)
        or is_tag(dated, tag)
        or (are_files_needed and is_newest(dated, files)))
    :repeated_version(above, below) => are_both_for(version, above, below, changelog.remaining())
    :later_than_tag(written, tagged) => written.origin is :entry(index, name)
      and name == version
      and is_entry(written, changelog.remaining(), offset, index)
      and is_tag(tagged, tag)
      and written.seconds > tagged.seconds
    :unlisted_version(asked, top) => asked == version
      and not has_entry(changelog.remaining(), version)
      and tag is none
      and changelog.entries.size > 0
      and top is :entry(0, name)
      and name == changelog.entries[0].version
    :no_source => are_files_needed and files.is_empty()
    :before_1970(dated) => dated.seconds < 0 and match dated.origin {
      :entry(index, name) =>
        name == version and is_entry(dated, changelog.remaining(), offset, index)
      :tag => not has_entry(changelog.remaining(), version) and is_tag(dated, tag)
      :file(_) => are_files_needed and is_newest(dated, files)
    }
  }
}

pub fn resolve_answers(
  version: Str,
  now: Moment,
  changelog: Changelog,
  offset: Offset?,
  tag: Text?,
  files: [FileTime],
) -> Resolution {
  // A release gets a timestamp exactly when it has a date, and nothing is wrong with those it has.
  claim succeeds
    == (has_good_dates(version, now, changelog, offset, tag, files)
      and not is_too_early(version, changelog.remaining(), offset, tag, files))

  // Nothing is stamped later than now, or later than its tag.
  claim if succeeds { result.seconds * 1_000_000 <= now.micros() }
  claim if succeeds and tag is some(line) { result.seconds <= date_in(line) }

  // No build is handed a negative SOURCE_DATE_EPOCH, whichever source decides.
  claim if succeeds { result.seconds >= 0 }

  // Nobody is sent to mend the wrong date, or told of a fault that isn't there.
  claim if fails refusal {
    is_true(refusal, version, now, changelog, offset, tag, files)
  }

  // A contradiction reaches the caller as `read_dates` reports it, whatever the other sources say.
  claim if read_dates(changelog.remaining(), offset) fails refusal { fails refusal }

  // Of the other faults, the first in this order is reported.
  claim if changelog.remains_in_order(offset) {
    if not changelog.is_sound(offset, now) {
      fails :in_future(dated) and dated.origin is :entry(_, _)
    } else if is_repeated(changelog.remaining(), version) {
      fails :repeated_version(_, _)
    } else if tag is some(line) {
      if not is_readable(line) {
        fails :unreadable(:tag, _)
      } else if date_in(line) > now.seconds() {
        fails :in_future(dated) and dated.origin is :tag
      } else if not is_good_tag(line, changelog.remaining(), offset, version, now) {
        fails :later_than_tag(_, _)
      }
    } else if changelog.entries.size > 0 and not has_entry(changelog.remaining(), version) {
      fails :unlisted_version(_, _)
    }
  }

  // A date before 1970 is reported after every other fault.
  claim (fails :before_1970(_))
    == (has_good_dates(version, now, changelog, offset, tag, files)
      and is_too_early(version, changelog.remaining(), offset, tag, files))

  // The record is true, and a source only decides if those above it have no date.
  claim if succeeds {
    match result.decided_by {
      :entry(index, name) => index < changelog.remaining_count
        and name == version
        and changelog.entries[index].version == version
        and result.seconds == changelog.entries[index].earliest(offset)
        and if tag is some(line) {
          result.set_aside is [:tag_agreed(seconds), :files_not_needed] and seconds == date_in(line)
        } else {
          result.set_aside is [:no_tag, :files_not_needed]
        }
      :tag => not has_entry(changelog.remaining(), version)
        and tag is some(line)
        and result.seconds == date_in(line)
        and result.set_aside is [:no_entry, :files_not_needed]
      :file(_) => changelog.entries.is_empty()
        and tag is none
        and is_newest(Dated { origin: result.decided_by, seconds: result.seconds }, files)
        and result.set_aside is [:no_entry, :no_tag]
    }
  }

  // The record gives the offset exactly when a day alone decided.
  claim if succeeds {
    if result.decided_by is :entry(index, _)
        and find_day(changelog.entries[index].date_line) is not none {
      offset is not none and result.day_alone_at == offset
    } else {
      result.day_alone_at is none
    }
  }

  // The record names the first entry that was left out, exactly when one was.
  claim if succeeds {
    if changelog.remaining_count < changelog.entries.size {
      result.old_history_from is some(:entry(index, name))
        and index == changelog.remaining_count
        and name == changelog.entries[changelog.remaining_count].version
    } else {
      result.old_history_from is none
    }
  }

  entry = pick_entry(changelog, version, now, offset)
  choose_source(version, now, changelog, entry, () => tag, () => copy files)
}

// Two builders of a release never get different timestamps or records, however far apart their
// clocks are. And what resolves today still does tomorrow.
pub proof fn builders_agree(
  version: Str,
  earlier: Moment,
  later: Moment,
  changelog: Changelog,
  offset: Offset?,
  tag: Text?,
  files: [FileTime],
) {
  require earlier <= later

  claim if resolve_answers(version, earlier, changelog, offset, tag, files) returns first {
    resolve_answers(version, later, changelog, offset, tag, files) == first
  }
}

// Two copies of the same sources have different file times. If the changelog has any entries, even
// if none remains, both get the same timestamp and record, or else the same refusal.
pub proof fn copies_agree(
  version: Str,
  now: Moment,
  changelog: Changelog,
  offset: Offset?,
  tag: Text?,
  files: [FileTime],
  other_files: [FileTime],
) {
  require changelog.entries.size > 0

  claim if resolve_answers(version, now, changelog, offset, tag, files) returns first {
    resolve_answers(version, now, changelog, offset, tag, other_files) returns second
      and second == first
  }

  claim if resolve_answers(version, now, changelog, offset, tag, files) fails first {
    resolve_answers(version, now, changelog, offset, tag, other_files) fails second
      and second == first
  }
}

// If no entry is a day alone, the offset changes nothing: not the timestamp, the record or the
// refusal.
pub proof fn offsets_agree(
  version: Str,
  now: Moment,
  changelog: Changelog,
  offset: Offset?,
  other_offset: Offset?,
  tag: Text?,
  files: [FileTime],
) {
  require every entry in changelog.entries { find_day(entry.date_line) is none }

  claim if resolve_answers(version, now, changelog, offset, tag, files) returns first {
    resolve_answers(version, now, changelog, other_offset, tag, files) returns second
      and second == first
  }

  claim if resolve_answers(version, now, changelog, offset, tag, files) fails first {
    resolve_answers(version, now, changelog, other_offset, tag, files) fails second
      and second == first
  }

  prove every entry in changelog.entries {
    entry.is_readable(offset) == entry.is_readable(other_offset)
      and entry.earliest(offset) == entry.earliest(other_offset)
      and entry.latest(offset) == entry.latest(other_offset)
  }

  prove every count: Int {
    is_in_order(changelog.entries, offset, count)
      == is_in_order(changelog.entries, other_offset, count)
  }

  prove if read_dates(changelog.remaining(), offset) fails first {
    read_dates(changelog.remaining(), other_offset) fails second and second == first
  }

  prove if pick_entry(changelog, version, now, offset) returns first {
    pick_entry(changelog, version, now, other_offset) returns second and second == first
  }
}

// Whether the record gives no timestamp that the changelog rules out. The entries above the one
// that it names as left out aren't contradicted, and no entry at all is in the future.
pub spec fn is_safe(record: Resolution, entries: [Entry], offset: Offset?, now: Moment) -> Bool {
  remaining_count = if record.old_history_from is some(:entry(index, _)) {
    index
  } else {
    entries.size
  }

  remaining_count <= entries.size
    and (every below in 0..remaining_count {
      every above in 0..below {
        entries[below].earliest(offset) <= entries[above].latest(offset)
      }
    })
    and every entry in entries { not entry.is_future(offset, now) }
}

// What naming old history must never do to entries that the caller makes.
pub fn resolve_from(
  version: Str,
  now: Moment,
  entries: [Entry],
  offset: Offset?,
  from: Str?,
  tag: Text?,
  files: [FileTime],
) -> Resolution {
  spec changelog = split_history(entries, version, from)

  claim if resolve_answers(version, now, changelog, offset, tag, files) returns expected {
    succeeds and result == expected
  }

  claim if resolve_answers(version, now, changelog, offset, tag, files) fails expected {
    fails refusal and refusal == expected
  }

  claim if succeeds { is_safe(result, entries, offset, now) }

  // No other source stands in for the release's own entry, wherever it is.
  claim if succeeds {
    every i, entry in entries {
      if entry.version == version { result.decided_by is :entry(index, _) and index == i }
    }
  }

  claim if fails :unlisted_version(_, _) { not has_entry(entries, version) }

  resolve(version, now, () => copy entries, () => tag, () => copy files, offset, from)
}

// A release that resolves with no old history named gets the same timestamp with any name.
pub proof fn names_agree(
  version: Str,
  now: Moment,
  entries: [Entry],
  offset: Offset?,
  from: Str?,
  tag: Text?,
  files: [FileTime],
) {
  claim if resolve_from(version, now, entries, offset, none, tag, files) returns first {
    resolve_from(version, now, entries, offset, from, tag, files) returns second
      and second.seconds == first.seconds
  }
}
