// The rules of NOTES.md, proved of `resolve_text`. The package's users can't import this file.

must be proved

import ./changelog { Changelog, check_dates }
import ./dates/lines { find_day }
import ./formats/missed { heading_mark, names_version }
import ./formats/text { read_entries, split_lines }
import ./formats/versions { as_version }
import ./old_history { split_history }
import ./proved { copies_agree, is_safe, offsets_agree, resolve_answers }
import ./sourcedate {
  Entry, FileTime, Format, Offset, Refusal, Resolution, TextRefusal, resolve_text,
}

// A text's entries, with its old history left out.
pub spec fn changelog_of(entries: [Entry], version: Str, from: Str?) -> Changelog {
  split_history(entries, as_version(version), as_version(from))
}

// Whether the version isn't found, and an entry that has none may be its.
spec fn may_be_unversioned(entries: [Entry], version: Str) -> Bool {
  (any entry in entries { entry.version.is_empty() })
    and every entry in entries { entry.version.is_empty() or entry.version != version }
}

spec fn is_named_by(line: Str, version: Str, format: Format) -> Bool {
  version.size > 0 and heading_mark(format) is some(mark) and names_version(line, version, mark)
}

// Whether the version has no entry, though a line names it.
spec fn is_unread(entries: [Entry], version: Str, text: Str, format: Format) -> Bool {
  (every entry in entries { entry.version != version })
    and any line in split_lines(text) { is_named_by(line, version, format) }
}

pub fn resolve_text_answers(
  version: Str,
  now: Moment,
  text: Str,
  format: Format,
  offset: Offset?,
  from: Str?,
  tag: Text?,
  files: [FileTime],
) -> Resolution {
  claim if read_entries(text, format) fails expected {
    fails TextRefusal(refusal) and refusal == expected
  }

  // No other source stands in for an entry that remains and may be the release's.
  claim if read_entries(text, format) returns entries {
    changelog = changelog_of(entries, version, from)
    if may_be_unversioned(changelog.remaining(), version) {
      if check_dates(changelog, now, offset) fails expected {
        fails Refusal(refusal) and refusal == expected
      } else {
        fails TextRefusal.no_version(index)
          and index < changelog.remaining_count
          and entries[index].version.is_empty()
          and every above in 0..index { not entries[above].version.is_empty() }
      }
    }
  }

  // Nor for a line that names it, wherever that is.
  claim if read_entries(text, format) returns entries {
    changelog = changelog_of(entries, version, from)
    lines = split_lines(text)
    if not may_be_unversioned(changelog.remaining(), version)
        and is_unread(entries, version, text, format) {
      if check_dates(changelog, now, offset) fails expected {
        fails Refusal(refusal) and refusal == expected
      } else {
        fails TextRefusal.unread_entry(index)
          and index < lines.size
          and is_named_by(lines[index], version, format)
          and every above in 0..index { not is_named_by(lines[above], version, format) }
      }
    }
  }

  // Otherwise the outcome is that of its entries, so all the rules in proved.stet hold here too.
  claim if read_entries(text, format) returns entries {
    changelog = changelog_of(entries, version, from)
    if not may_be_unversioned(changelog.remaining(), version)
        and not is_unread(entries, version, text, format)
        and resolve_answers(version, now, changelog, offset, tag, files) returns expected {
      succeeds and result == expected
    }
  }

  claim if read_entries(text, format) returns entries {
    changelog = changelog_of(entries, version, from)
    if not may_be_unversioned(changelog.remaining(), version)
        and not is_unread(entries, version, text, format)
        and resolve_answers(version, now, changelog, offset, tag, files) fails expected {
      fails Refusal(refusal) and refusal == expected
    }
  }

  resolve_text(version, now, text, format, () => tag, () => copy files, offset, from)
}

// If the text isn't blank, two copies of the sources get the same timestamp and record, or else the
// same refusal.
pub proof fn text_copies_agree(
  version: Str,
  now: Moment,
  text: Str,
  format: Format,
  offset: Offset?,
  from: Str?,
  tag: Text?,
  files: [FileTime],
  other_files: [FileTime],
) {
  require not text.is_blank()

  claim if resolve_text_answers(
    version, now, text, format, offset, from, tag, files,
  ) returns first {
    resolve_text_answers(version, now, text, format, offset, from, tag, other_files) returns second
      and second == first
  }

  claim if resolve_text_answers(version, now, text, format, offset, from, tag, files) fails Refusal(
    first
  ) {
    resolve_text_answers(version, now, text, format, offset, from, tag, other_files) fails Refusal(
      second
    ) and second == first
  }

  claim if resolve_text_answers(
    version, now, text, format, offset, from, tag, files,
  ) fails TextRefusal(first) {
    resolve_text_answers(
      version, now, text, format, offset, from, tag, other_files,
    ) fails TextRefusal(second) and second == first
  }

  if read_entries(text, format) returns entries {
    copies_agree(
      version,
      now,
      changelog_of(entries, version, from),
      offset,
      tag,
      files,
      other_files,
    )
  }
}

// If no entry in the text is a day alone, the offset changes nothing.
pub proof fn text_offsets_agree(
  version: Str,
  now: Moment,
  text: Str,
  format: Format,
  offset: Offset?,
  other_offset: Offset?,
  from: Str?,
  tag: Text?,
  files: [FileTime],
) {
  require if read_entries(text, format) returns entries {
    every entry in entries { find_day(entry.date_line) is none }
  }

  claim if resolve_text_answers(
    version, now, text, format, offset, from, tag, files,
  ) returns first {
    resolve_text_answers(version, now, text, format, other_offset, from, tag, files) returns second
      and second == first
  }

  claim if resolve_text_answers(version, now, text, format, offset, from, tag, files) fails Refusal(
    first
  ) {
    resolve_text_answers(version, now, text, format, other_offset, from, tag, files) fails Refusal(
      second
    ) and second == first
  }

  claim if resolve_text_answers(
    version, now, text, format, offset, from, tag, files,
  ) fails TextRefusal(first) {
    resolve_text_answers(
      version, now, text, format, other_offset, from, tag, files,
    ) fails TextRefusal(second) and second == first
  }

  if read_entries(text, format) returns entries {
    offsets_agree(
      version,
      now,
      changelog_of(entries, version, from),
      offset,
      other_offset,
      tag,
      files,
    )
  }
}

// A text that resolves with no old history named gets the same timestamp with any name.
pub proof fn text_names_agree(
  version: Str,
  now: Moment,
  text: Str,
  format: Format,
  offset: Offset?,
  from: Str?,
  tag: Text?,
  files: [FileTime],
) {
  claim if resolve_text_answers(
    version, now, text, format, offset, none, tag, files,
  ) returns first {
    resolve_text_answers(version, now, text, format, offset, from, tag, files) returns second
      and second.seconds == first.seconds
  }
}

// Naming old history hides no future date, no contradiction in what remains, and no entry for the
// release itself.
pub proof fn text_is_safe(
  version: Str,
  now: Moment,
  text: Str,
  format: Format,
  offset: Offset?,
  from: Str?,
  tag: Text?,
  files: [FileTime],
) {
  claim if resolve_text_answers(
    version, now, text, format, offset, from, tag, files,
  ) returns record {
    read_entries(text, format) returns entries
      and is_safe(record, entries, offset, now)
      and every i, entry in entries {
        if entry.version == version and not version.is_empty() {
          record.decided_by is :entry(index, _) and index == i
        }
      }
  }
}

// The tag never decides for a version that a line names.
pub proof fn text_named_is_not_tagged(
  version: Str,
  now: Moment,
  text: Str,
  format: Format,
  offset: Offset?,
  from: Str?,
  tag: Text?,
  files: [FileTime],
) {
  require any line in split_lines(text) { is_named_by(line, version, format) }

  claim if resolve_text_answers(
    version, now, text, format, offset, from, tag, files,
  ) returns record {
    record.decided_by is not :tag
  }
}
