// Comments in a Debian changelog, which are never headings.

import sourcedate { TextRefusal }
import ./helpers { release }

const debian: Str = embed "../demo/changelog"
const copyright = "(c) 2026 Ann Lee; see debian/copyright"

test "a comment at the top or the bottom doesn't block a release" {
  comment = each("# {copyright}", "/* {copyright} */", "#tern (1.2-1) unstable; urgency=low")
  text = each("{comment}\n{debian}", "{debian}{comment}\n")
  found = release("1.1-1", text, :debian, none)
  expect found.seconds == 1_793_608_200 and found.decided_by == :entry(0, "1.1-1")
}

test "a comment alone is refused for having no entry" {
  expect release("1.1-1", "# {copyright}\n", :debian, none) fails TextRefusal.no_entries
}
