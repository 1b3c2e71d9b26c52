// Comments in a Debian changelog, which are never headings.

import sourcedate { TextRefusal }
import ./helpers { message, release }

const debian: Str = embed "../demo/changelog"
const copyright = "(c) 2026 Ann Lee; see debian/copyright"

test "a comment at the top or the bottom doesn't block a release" {
  comment = each("# {copyright}", "/* {copyright} */", "#tern (1.2-1) unstable; urgency=low")
  text = each("{comment}\n{debian}", "{debian}{comment}\n")
  found = release("1.1-1", text, :debian, none)
  expect found.seconds == 1_793_608_200 and found.decided_by == :entry(0, "1.1-1")
}

test "a comment alone is refused for having no entry" {
  expect release("1.1-1", "# {copyright}\n", :debian, none) fails TextRefusal.no_entries
}

// The parts of a heading and of a trailer, from which a comment may be made in any order.
table Piece | written: Str {
  space     | " "
  name      | "tern"
  version   | " (1.1-1)"
  suite     | " unstable;"
  urgency   | " urgency=low"
  trailer   | " -- Ann <ann@example.org>  Tue, 05 Jan 2027 10:00:00 +0100"
  end       | " */"
}

test "no comment changes an answer, wherever it is" (pieces: [Piece]) {
  comment = each("#", "/*") + pieces.map(piece => piece.written).join("")
  lines = debian.lines()
  for at in 0..=lines.size {
    text = "{lines[..at].join("\n")}\n{comment}\n{lines[at..].join("\n")}"
    for version in ["1.1-1", "1.0-1", "1.2-1"] {
      expect message(version, text, :debian) == message(version, debian, :debian)
    }
  }
}
