// Why a release gets no timestamp.

import ./dates/problem { DateProblem }

// Where a date came from. An entry is named by its index, which is 0 at the top of the changelog,
// and by its version.
pub type Origin = entry(Size, Text) | tag | file(Text)

// A date in seconds since the epoch, and where it came from.
pub data Dated { origin: Origin, seconds: Int }

pub type Refusal =
  | unreadable(Origin, DateProblem)
  | in_future(Dated)
  // The second entry is dated later than the first, which is the nearest such entry above it.
  | out_of_order(Dated, Dated)
  // Both entries are for the release's version, so either could be meant.
  | repeated_version(Origin, Origin)
  // The release's entry is dated after the tag that should already hold it.
  | later_than_tag(Dated, Dated)
  // The changelog has entries, but none for this version, and there's no tag. The origin is its top
  // entry.
  | unlisted_version(Text, Origin)
  | no_source
  // Nothing else is wrong, but the date that would decide is a negative timestamp.
  | before_1970(Dated)

// The further reasons that only a changelog's text can give.
pub type TextRefusal =
  // The Markdown fence on the line with this index, which is 0 at the top, isn't closed in time. It
  // may be closed too late, as after the end of its list's item, or not at all.
  | unclosed_fence(Size)
  // The text isn't blank, so it's probably in another format.
  | no_entries
  // The version isn't found, and the entry at this index has none, so it may be the release's.
  | no_version(Size)
  // The version has no entry, but the line with this index names it, and so may be its heading.
  | unread_entry(Size)

Origin is Shown {
  fn text(self) -> Text {
    match self {
      :entry(index, version) => "changelog entry {index + 1} ({version})"
      :tag => "the tag"
      :file(path) => "the file {path}"
    }
  }
}

Dated is Shown {
  fn text(self) -> Text { "{@origin} at {@seconds}" }
}

Refusal is Shown {
  fn text(self) -> Text {
    match self {
      :unreadable(origin, problem) => "can't use the date of {origin}: {problem}"
      :in_future(dated) => "{dated} is in the future"
      :out_of_order(above, below) => "{below} is later than {above}, which is above it"
      :repeated_version(first, second) => "{first} and {second} are both for this version"
      :later_than_tag(entry, tag) => "{entry} is later than {tag}"
      :unlisted_version(version, top) =>
        "version {version} has no entry and no tag; the top entry is {top}"
      :no_source => "no source has a date for this version"
      :before_1970(dated) => "{dated} is before 1970"
    }
  }
}

TextRefusal is Shown {
  fn text(self) -> Text {
    match self {
      :unclosed_fence(index) => "the fence on line {index + 1} of the changelog is never closed"
      :no_entries => "the changelog isn't blank, but has no entry in this format"
      :no_version(index) => "changelog entry {index + 1} has no version, and may be this release's"
      :unread_entry(index) =>
        "line {index + 1} of the changelog names this version, but isn't read as its entry"
    }
  }
}
