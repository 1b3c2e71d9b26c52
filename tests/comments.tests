// Comments in a Debian changelog, which are never headings.

import sourcedate { TextRefusal }
import ../helpers { debian_sample, message, utc, with_text, yesterday }

const copyright = "(c) 2026 Ann Lee; see debian/copyright"

test "a comment at the top or the bottom doesn't block a release" {
  comment = each("# {copyright}", "/* {copyright} */", "#tern (1.2-1) unstable; urgency=low")
  text = each("{comment}\n{debian_sample}", "{debian_sample}{comment}\n")
  found = with_text("1.1-1", text, :debian, offset: utc)
  expect found.seconds == 1_793_608_200 and found.decided_by == :entry(0, "1.1-1")
}

test "a comment alone is refused for having no entry" {
  expect with_text("1.1-1", "# {copyright}\n", :debian, offset: utc) fails TextRefusal.no_entries
}

// The parts of a heading and of a trailer, from which a comment may be made in any order.
table Piece | written: Str {
  space     | " "
  name      | "tern"
  version   | " (1.1-1)"
  suite     | " unstable;"
  urgency   | " urgency=low"
  trailer   | " -- Ann <ann@example.org>  Tue, 05 Jan 2027 10:00:00 +0100"
  end       | " */"
}

test "no comment changes an answer, wherever it is" (pieces: [Piece]) {
  comment = each("#", "/*") + pieces.map(piece => piece.written).join("")
  lines = debian_sample.lines()
  for at in 0..=lines.size {
    text = "{lines[..at].join("\n")}\n{comment}\n{lines[at..].join("\n")}"
    for version in ["1.1-1", "1.0-1", "1.2-1"] {
      expect message(() => with_text(version, text, :debian, yesterday, utc))
        == message(() => with_text(version, debian_sample, :debian, yesterday, utc))
    }
  }
}
