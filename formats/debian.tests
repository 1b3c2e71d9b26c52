import sourcedate { Offset, Resolution, TextRefusal }
import ../helpers { debian_sample, message, utc, with_text, yesterday }

fn entries_in(text: Str) -> List<Entry> { debian_entries(text.lines()) }

test "each heading is paired with its trailer" {
  [newer, older] = entries_in(debian_sample) else panic("the sample has two entries")
  expect newer.version == "1.1-1" and newer.date_line.ends_with("02 Nov 2026 09:30:00 +0100")
  expect older.version == "1.0-1" and older.date_line.ends_with("01 Jun 2026 14:00:00 +0200")
}

test "an entry with no trailer doesn't take the next one's date" {
  entries = entries_in("tern (1.2-1) UNRELEASED; urgency=low\n\n{debian_sample}")
  expect entries.size == 3 and entries[0] == Entry { version: "1.2-1", date_line: "" }
}

test "a trailer with no heading doesn't replace the date above it" {
  entries = entries_in(debian_sample.replace("tern (1.0-1)", "tern 1.0-1"))
  expect entries.size == 2 and entries[0] == entries_in(debian_sample)[0]
}

test "an indented line isn't a heading" {
  entries = entries_in(debian_sample.replace("  * Initial release.", "\tcall (twice) at exit;"))
  expect entries == entries_in(debian_sample)
}

test "an entry with no trailer doesn't take the date of one whose heading is damaged" {
  damaged = debian_sample.replace("(1.1-1) unstable;", each("1.1-1 unstable;", "(1.1-1) unstable"))
  entries = entries_in("tern (1.2-1) UNRELEASED; urgency=low\n\n{damaged}")
  expect entries.size == 3 and entries[0] == Entry { version: "1.2-1", date_line: "" }
  expect entries[1] == Entry { ..entries_in(debian_sample)[0], version: "" }
}

test "other lines with no indent are skipped" {
  line = each("Old Changelog:", "Set urgency=high for 1.0", "# tern 0.9 unstable; urgency=low")
  expect entries_in(debian_sample.replace("  * Initial release.", line))
    == entries_in(debian_sample)
}

test "a Debian changelog has the same record at any offset" {
  offset = Offset.parse(each("", "-12:00", "+14:00"))
  expect with_text("1.1-1", debian_sample, :debian, offset: offset) == Resolution {
    seconds: 1_793_608_200,
    decided_by: :entry(0, "1.1-1"),
    set_aside: [:no_tag, :files_not_needed],
  }
}

const copyright = "(c) 2026 Ann Lee; see debian/copyright"

test "a comment at the top or the bottom doesn't block a release" {
  comment = each("# {copyright}", "/* {copyright} */", "#tern (1.2-1) unstable; urgency=low")
  text = each("{comment}\n{debian_sample}", "{debian_sample}{comment}\n")
  found = with_text("1.1-1", text, :debian, offset: utc)
  expect found.seconds == 1_793_608_200 and found.decided_by == :entry(0, "1.1-1")
}

test "a comment alone is refused for having no entry" {
  expect with_text("1.1-1", "# {copyright}\n", :debian, offset: utc) fails TextRefusal.no_entries
}

// The parts of a heading and of a trailer, from which a comment may be made in any order.
table Piece | written: Str {
  space     | " "
  name      | "tern"
  version   | " (1.1-1)"
  suite     | " unstable;"
  urgency   | " urgency=low"
  trailer   | " -- Ann <ann@example.org>  Tue, 05 Jan 2027 10:00:00 +0100"
  end       | " */"
}

test "no comment changes an answer, wherever it is" (pieces: [Piece]) {
  comment = each("#", "/*") + pieces.map(piece => piece.written).join("")
  lines = debian_sample.lines()
  for at in 0..=lines.size {
    text = "{lines[..at].join("\n")}\n{comment}\n{lines[at..].join("\n")}"
    for version in ["1.1-1", "1.0-1", "1.2-1"] {
      expect message(() => with_text(version, text, :debian, yesterday, utc))
        == message(() => with_text(version, debian_sample, :debian, yesterday, utc))
    }
  }
}

test "an entry has no version if its heading's is empty, or its heading is commented out" {
  heading = each("tern () unstable;", "#tern (1.1-1) unstable; urgency=medium")
  text = debian_sample.replace("tern (1.1-1) unstable; urgency=medium", heading)
  found = with_text("1.0-1", text, :debian, yesterday, utc)
  expect found.seconds == 1_780_315_200 and found.decided_by == :entry(1, "1.0-1")

  (version, from) = each<(Str, Str?)>(("1.1-1", none), ("", none), ("1.1-1", ""))
  expect with_text(version, text, :debian, yesterday, utc, from) fails TextRefusal.no_version(0)
}
