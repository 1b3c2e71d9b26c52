// Claims about the lookups themselves. Those in proved.stet return fixed answers. These ask a
// port, so they may fail, or answer differently each time. The package's users can't import this
// file.

must be proved

import ./old_history { split_history }
import ./proved { Build, resolve_answers }
import ./sourcedate { Entry, FileTime, Format, Offset, Refusal, Resolution, resolve, resolve_text }

pub data LookupFailure { code: Int }

port Sources {
  entries() readonly -> List<Entry> fails LookupFailure
  tag_date() readonly -> Text? fails LookupFailure
  files() readonly -> List<FileTime> fails LookupFailure
}

// Whether no lookup has failed, and each that was asked gave this answer.
spec fn were_answers(entries: [Entry], tag: Text?, files: [FileTime]) -> Bool {
  Sources.entries never failed
    and Sources.tag_date never failed
    and Sources.files never failed
    and (every Sources.entries() returned answer { answer == entries })
    and (every Sources.tag_date() returned answer { answer == tag })
    and every Sources.files() returned answer { answer == files }
}

pub fn resolve_sources(version: Str, now: Moment, offset: Offset?, from: Str?) -> Resolution {
  // Each lookup is asked at most once, and the files only if there are no entries and no tag.
  claim Sources.entries.calls.size <= 1
  claim Sources.tag_date.calls.size <= 1
  claim Sources.files.calls.size <= 1
  claim before Sources.files() {
    Sources.tag_date returned none and any Sources.entries() returned entries { entries.is_empty() }
  }

  // A lookup's failure reaches the caller, so it's never taken to mean that there's no date.
  claim every Sources.entries() failed failure {
    fails LookupFailure { code } and code == failure.code
  }

  claim every Sources.tag_date() failed failure {
    fails LookupFailure { code } and code == failure.code
  }

  claim every Sources.files() failed failure {
    fails LookupFailure { code } and code == failure.code
  }

  // The outcome depends on nothing but the answers, so the claims in proved.stet hold here too.
  claim every entries: List<Entry>, tag: Text?, files: List<FileTime> {
    build = Build { version, now, offset, tag, files }
    changelog = split_history(entries, version, from)
    if were_answers(entries, tag, files) and resolve_answers(build, changelog) returns expected {
      succeeds and result == expected
    }
  }

  claim every entries: List<Entry>, tag: Text?, files: List<FileTime> {
    build = Build { version, now, offset, tag, files }
    changelog = split_history(entries, version, from)
    if were_answers(entries, tag, files) and resolve_answers(build, changelog) fails expected {
      fails Refusal(refusal) and refusal == expected
    }
  }

  resolve(
    version,
    now,
    () => Sources.entries(),
    () => Sources.tag_date(),
    () => Sources.files(),
    offset,
    from,
  )
}

pub fn resolve_text_sources(
  version: Str,
  now: Moment,
  text: Str,
  format: Format,
  offset: Offset?,
  from: Str?,
) -> Resolution {
  // Each lookup is asked at most once, and the files only if the text is blank and there's no tag.
  claim Sources.tag_date.calls.size <= 1
  claim Sources.files.calls.size <= 1
  claim before Sources.files() { Sources.tag_date returned none and text.is_blank() }

  claim every Sources.tag_date() failed failure {
    fails LookupFailure { code } and code == failure.code
  }

  claim every Sources.files() failed failure {
    fails LookupFailure { code } and code == failure.code
  }

  resolve_text(
    version,
    now,
    text,
    format,
    () => Sources.tag_date(),
    () => Sources.files(),
    offset,
    from,
  )
}
