// What the tests of a changelog's text share.

import sourcedate { Format, Offset, Resolution }

const now = Moment.from_seconds(1_799_310_600)  // 2027-01-07T08:30:00Z
pub const usual_tag = "2027-01-06T00:00:00Z"    // 1799193600

// Resolves at +00:00, with no files.
pub fn release(
  version: Str,
  text: Str,
  format: Format = :markdown,
  tag: Text? = usual_tag,
  from: Str? = none,
) -> Resolution {
  utc = Offset { minutes_east: 0 }
  sourcedate.resolve_text(version, now, text, format, () => tag, () => [], utc, from)
}

// What the release's record or its refusal prints.
pub fn message(
  version: Str,
  text: Str,
  format: Format,
  tag: Text? = usual_tag,
  from: Str? = none,
) -> Text {
  "{release(version, text, format, tag, from)}" catch refusal { "{refusal}" }
}
