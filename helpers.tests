// What the tests share.

import ./sourcedate { Entry, FileTime, Format, Offset, Resolution }

pub const now = Moment.from_seconds(1_799_310_600)  // 2027-01-07T08:30:00Z
pub const yesterday = "2027-01-06T00:00:00Z"        // 1799193600
pub const june = "2026-06-01T12:00:00Z"             // 1780315200

pub const utc = Offset { minutes_east: 0 }
pub const paris = Offset { minutes_east: 60 }

pub const one_file: List<FileTime> = [
  FileTime { path: "a.c", modified: Moment.from_seconds(1_799_000_000) },
]

pub const debian_sample: Str = embed "demo/changelog"

pub fn entry(version: Str, date_line: Str) -> Entry { Entry { version, date_line } }

// Calls `resolve` at `now`, with lookups that give these answers. `from` names the old history.
pub fn with_entries(
  version: Str,
  entries: [Entry],
  tag: Text? = none,
  offset: Offset? = none,
  from: Str? = none,
  files: [FileTime] = [],
) -> Resolution {
  sourcedate.resolve(version, now, () => copy entries, () => tag, () => copy files, offset, from)
}

// The same for `resolve_text`.
pub fn with_text(
  version: Str,
  text: Str,
  format: Format,
  tag: Text? = none,
  offset: Offset? = none,
  from: Str? = none,
  files: [FileTime] = [],
) -> Resolution {
  sourcedate.resolve_text(version, now, text, format, () => tag, () => copy files, offset, from)
}

// What the call's record or its refusal prints.
pub fn message<E: Shown>(call: fn() -> Resolution fails E) -> Text {
  "{call()}" catch refusal { "{refusal}" }
}
