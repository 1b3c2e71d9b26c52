// What the tests of a changelog's text share.

import sourcedate { Format, Offset, Resolution }

const now = Moment.from_seconds(1_799_310_600)  // 2027-01-07T08:30:00Z

// Resolves at +00:00, with no files. The usual tag is at 1799193600.
pub fn release(
  version: Str,
  text: Str,
  format: Format = :markdown,
  tag: Text? = "2027-01-06T00:00:00Z",
  from: Str? = none,
) -> Resolution {
  utc = Offset { minutes_east: 0 }
  sourcedate.resolve_text(version, now, text, format, () => tag, () => [], utc, from)
}
