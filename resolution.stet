// A release's timestamp, with the record of how it was chosen.

import ./dates/offset { Offset }
import ./refusal { Origin }

pub data Resolution {
  // Seconds since the epoch, for SOURCE_DATE_EPOCH.
  seconds: Int,
  decided_by: Origin,
  // The sources that didn't decide, from most trusted to least.
  set_aside: List<SetAside>,
  // If the entry that decided is a day alone, `seconds` is that day's first at this offset.
  day_alone_at: Offset? = none,
  // If old history was left out, this is its first entry.
  old_history_from: Origin? = none,
}

pub type SetAside =
  | no_entry
  | no_tag
  // The tag has this date, in seconds since the epoch, which agrees with the entry that decided.
  | tag_agreed(Int)
  | files_not_needed

Resolution is Shown {
  fn text(self) -> Text {
    var text = "{@seconds}, from {@decided_by}"
    if @day_alone_at is some(offset) { text.add(", a day alone at {offset}") }
    for source in @set_aside { text.add("; {source}") }
    if @old_history_from is some(first) { text.add("; old history from {first} was left out") }
    text
  }
}

SetAside is Shown {
  fn text(self) -> Text {
    match self {
      :no_entry => "the changelog has no entry for this version"
      :no_tag => "there's no tag"
      :tag_agreed(seconds) => "the tag at {seconds} agrees"
      :files_not_needed => "file times weren't needed"
    }
  }
}
