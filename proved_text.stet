// Claims about `resolve_text`, for any text and any answers that its lookups could give. They take
// the code's word for what a heading is, and for whether a line names a version. README.md says
// what else is only tested. The package's users can't import this file.

must be proved

import ./changelog { Changelog, check_dates }
import ./dates/lines { find_day }
import ./formats/missed { heading_mark, names_version }
import ./formats/text { read_entries, split_lines }
import ./formats/versions { as_version }
import ./old_history { split_history }
import ./proved { Build, copies_agree, hides_no_bad_date, offsets_agree, resolve_answers }
import ./sourcedate {
  Entry, FileTime, Format, Offset, Refusal, Resolution, TextRefusal, resolve_text,
}

// A changelog's text, with the name for its old history.
pub data Document { text: Text, format: Format, from: Text? }

// Splits the entries that were read from the document.
spec fn Document.split(self, entries: [Entry], version: Str) -> Changelog {
  split_history(entries, as_version(version), as_version(@from))
}

// Whether the version isn't found, and an entry that has none may be its.
spec fn may_be_unversioned(changelog: Changelog, version: Str) -> Bool {
  (any entry in changelog.remaining() { entry.version.is_empty() })
    and every entry in changelog.remaining() {
      entry.version.is_empty() or entry.version != version
    }
}

spec fn is_named_by(line: Str, version: Str, format: Format) -> Bool {
  version.size > 0 and heading_mark(format) is some(mark) and names_version(line, version, mark)
}

spec fn Document.names(self, version: Str) -> Bool {
  any line in split_lines(@text) { is_named_by(line, version, @format) }
}

// Whether the version has no entry, though a line names it.
spec fn is_unread(entries: [Entry], version: Str, document: Document) -> Bool {
  (every entry in entries { entry.version != version }) and document.names(version)
}

pub fn resolve_text_answers(build: Build, document: Document) -> Resolution {
  claim if read_entries(document.text, document.format) fails expected {
    fails TextRefusal(refusal) and refusal == expected
  }

  // No other source stands in for an entry that remains and may be the release's.
  claim if read_entries(document.text, document.format) returns entries {
    changelog = document.split(entries, build.version)
    if may_be_unversioned(changelog, build.version) {
      if check_dates(changelog, build.now, build.offset) fails expected {
        fails Refusal(refusal) and refusal == expected
      } else {
        fails TextRefusal.no_version(index)
          and index < changelog.remaining_count
          and entries[index].version.is_empty()
          and every above in 0..index { not entries[above].version.is_empty() }
      }
    }
  }

  // Nor for a line that names it, wherever that is.
  claim if read_entries(document.text, document.format) returns entries {
    changelog = document.split(entries, build.version)
    lines = split_lines(document.text)
    if not may_be_unversioned(changelog, build.version)
        and is_unread(entries, build.version, document) {
      if check_dates(changelog, build.now, build.offset) fails expected {
        fails Refusal(refusal) and refusal == expected
      } else {
        fails TextRefusal.unread_entry(index)
          and index < lines.size
          and is_named_by(lines[index], build.version, document.format)
          and every above in 0..index {
            not is_named_by(lines[above], build.version, document.format)
          }
      }
    }
  }

  // Otherwise the outcome is that of its entries, so the claims in proved.stet hold here too.
  claim if read_entries(document.text, document.format) returns entries {
    changelog = document.split(entries, build.version)
    if not may_be_unversioned(changelog, build.version)
        and not is_unread(entries, build.version, document)
        and resolve_answers(build, changelog) returns expected {
      succeeds and result == expected
    }
  }

  claim if read_entries(document.text, document.format) returns entries {
    changelog = document.split(entries, build.version)
    if not may_be_unversioned(changelog, build.version)
        and not is_unread(entries, build.version, document)
        and resolve_answers(build, changelog) fails expected {
      fails Refusal(refusal) and refusal == expected
    }
  }

  Build { version, now, offset, tag, files } = build
  Document { text, format, from } = document
  resolve_text(version, now, text, format, () => tag, () => files, offset, from)
}

// If the text isn't blank, two copies of the sources get the same timestamp and record, or else the
// same refusal.
pub proof fn text_copies_agree(build: Build, document: Document, files: List<FileTime>) {
  require not document.text.is_blank()

  spec other = Build { ..build, files }

  claim if resolve_text_answers(build, document) returns first {
    resolve_text_answers(other, document) returns second and second == first
  }

  claim if resolve_text_answers(build, document) fails Refusal(first) {
    resolve_text_answers(other, document) fails Refusal(second) and second == first
  }

  claim if resolve_text_answers(build, document) fails TextRefusal(first) {
    resolve_text_answers(other, document) fails TextRefusal(second) and second == first
  }

  if read_entries(document.text, document.format) returns entries {
    copies_agree(build, document.split(entries, build.version), files)
  }
}

// If no entry in the text is a day alone, the offset changes nothing.
pub proof fn text_offsets_agree(build: Build, document: Document, offset: Offset?) {
  require if read_entries(document.text, document.format) returns entries {
    every entry in entries { find_day(entry.date_line) is none }
  }

  spec other = Build { ..build, offset }

  claim if resolve_text_answers(build, document) returns first {
    resolve_text_answers(other, document) returns second and second == first
  }

  claim if resolve_text_answers(build, document) fails Refusal(first) {
    resolve_text_answers(other, document) fails Refusal(second) and second == first
  }

  claim if resolve_text_answers(build, document) fails TextRefusal(first) {
    resolve_text_answers(other, document) fails TextRefusal(second) and second == first
  }

  if read_entries(document.text, document.format) returns entries {
    offsets_agree(build, document.split(entries, build.version), offset)
  }
}

// A text that resolves with no old history named gets the same timestamp with any name.
pub proof fn text_names_agree(build: Build, document: Document) {
  claim if resolve_text_answers(build, Document { ..document, from: none }) returns first {
    resolve_text_answers(build, document) returns second and second.seconds == first.seconds
  }
}

// Naming old history hides no future date, no contradiction in what remains, and no entry for the
// release itself.
pub proof fn text_old_history_hides_nothing(build: Build, document: Document) {
  claim if resolve_text_answers(build, document) returns record {
    read_entries(document.text, document.format) returns entries
      and hides_no_bad_date(record, build, entries)
      and every i, entry in entries {
        if entry.version == build.version and not build.version.is_empty() {
          record.decided_by is :entry(index, _) and index == i
        }
      }
  }
}

// The tag never decides for a version that a line names.
pub proof fn text_named_is_not_tagged(build: Build, document: Document) {
  require document.names(build.version)

  claim if resolve_text_answers(build, document) returns record { record.decided_by is not :tag }
}
