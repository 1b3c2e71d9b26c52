// Changelogs whose lines end in LF, CRLF or CR.

import sourcedate { TextRefusal }
import ./helpers { release }

test "each RPM entry has its own date if lines end in a lone CR" {
  text = "* Tue Jan 05 2027 Ann Lee <ann@example.org> - 1.2-1\r- Fix a crash\r"
    + "* Mon Nov 02 2026 Ann Lee <ann@example.org> - 1.1-1\r"

  expect release("1.1-1", text, :rpm).seconds == 1_793_577_600
  expect release("1.2-1", text, :rpm).seconds == 1_799_107_200
}

test "a lone CR counts in the number of a fence's line" {
  text = "## [Unreleased]\r- Build with:\r  ```sh\r  make\r## [1.1] - 2026-11-02\r"
    + "- Test with:\r  ```sh\r  make test\r  ```\r## [1.0] - 2026-06-01\r"

  expect release(each("1.1", "1.0"), text) fails TextRefusal.unclosed_fence(2)
}
