// What the tests share.

import ./sourcedate { Entry, FileTime, Format, Offset, Resolution }

pub const now = Moment.from_seconds(1_799_310_600)  // 2027-01-07T08:30:00Z
pub const yesterday = "2027-01-06T00:00:00Z"        // 1799193600
pub const june = "2026-06-01T12:00:00Z"             // 1780315200

pub const utc = Offset { minutes_east: 0 }
pub const paris = Offset { minutes_east: 60 }

pub const one_file: List<FileTime> = [
  FileTime { path: "a.c", modified: Moment.from_seconds(1_799_000_000) },
]

pub const debian_sample: Str = embed "demo/changelog"

pub const rpm_sample = """
  %description
  * fast
  %changelog
  * Tue Jan 05 2027 Ann Lee <ann@example.org> - 1:1.2-1
  - Fix a crash
  * Tue Jan  5 09:30:00 UTC 2027 Bo Ek <bo@example.org> 1.1-2
  * Mon Nov 02 2026 Ann Lee - 1.1-1
  * Mon Jun 01 2026 Ann Lee <ann@example.org>
  """

pub const markdown_sample = """
  # Changelog
  ## [Unreleased](https://example.org/compare/v1.2.0...HEAD)
  ## 1.3.0 (unreleased)
  ## [1.2.0] - 2027-01-05
  ### Fixed
  ```
  ## 9.9 - 2030-01-01
  ```
  ## [1.1.0](https://example.org/v1.1.0) (2026-11-02) [YANKED]
  ## 1.0.0 - 2026-06-01T12:00:00Z
  ## Notes
  """

pub fn entry(version: Str, date_line: Str) -> Entry { Entry { version, date_line } }

// Calls `resolve` at `now`, with lookups that give these answers. `from` names the old history.
pub fn with_entries(
  version: Str,
  entries: [Entry],
  tag: Text? = none,
  offset: Offset? = none,
  from: Str? = none,
  files: [FileTime] = [],
) -> Resolution {
  sourcedate.resolve(version, now, () => copy entries, () => tag, () => copy files, offset, from)
}

// The same for `resolve_text`.
pub fn with_text(
  version: Str,
  text: Str,
  format: Format,
  tag: Text? = none,
  offset: Offset? = none,
  from: Str? = none,
  files: [FileTime] = [],
) -> Resolution {
  sourcedate.resolve_text(version, now, text, format, () => tag, () => copy files, offset, from)
}

// What the call's record or its refusal prints.
pub fn message<E: Shown>(call: fn() -> Resolution fails E) -> Text {
  "{call()}" catch refusal { "{refusal}" }
}
