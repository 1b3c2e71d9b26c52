// Resolves a text in each format that's far larger than any real changelog.

import sourcedate { Format, Offset }

const count = 1_000_000

fn entry(format: Format, version: Int) -> Text {
  match format {
    :debian => "tern ({version}) unstable; urgency=low\n\n  * Fix.\n\n -- Ann <ann@example.org>  Tue, 05 Jan 2027 00:00:00 +0100\n\n"
    :rpm => "* Tue Jan 05 2027 Ann Lee <ann@example.org> - {version}\n- Fix.\n\n"
    :markdown => "## [{version}](https://example.org) - 2027-01-05\n```\n## Code\n```\n"
  }
}

fn main() -> u8 {
  now = Moment.from_seconds(1_799_310_600)
  for format in Format.all {
    var text = ""
    for version in reverse 1..=count { text.add(entry(format, version)) }

    offset = Offset.parse("+01:00")
    oldest = sourcedate.resolve_text("1", now, text, format, () => none, () => [], offset)
    Console.print("{oldest}")
    if oldest.seconds != 1_799_103_600 or oldest.decided_by != :entry(count - 1, "1") { return 1 }

    newest =
      sourcedate.resolve_text("{count}", now, text, format, () => none, () => [], offset, "500000")
    Console.print("{newest}")
    if newest.old_history_from != :entry(count - 500_000, "500000") { return 1 }

    // Every line is searched for a version that has no entry.
    tagged = sourcedate.resolve_text(
      "0",
      now,
      text.replace("\n", "\r"),
      format,
      () => "{now}",
      () => [],
      offset,
    )
    Console.print("{tagged}")
    if tagged.decided_by is not :tag { return 1 }
  }

  0
}
