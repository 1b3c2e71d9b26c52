// Blocks of code in a Markdown changelog, which mustn't hide the entries after them.

import sourcedate { Refusal, TextRefusal }
import ./helpers { release }

const left_open = """
  ## [Unreleased]
  - Build with:
    ```sh
    make
  ## [1.1] - 2026-11-02
  - Test with:
    ```sh
    make test
    ```
  ## [1.0] - 2026-06-01
  """

test "a block that's left open in a list's item is refused, though a later one is closed" {
  text = left_open.replace("2026-11-02", each("2026-11-02", "2062-11-02"))
  expect release(each("1.1", "1.0"), text) fails TextRefusal.unclosed_fence(2)
  expect release("1.1", left_open.replace("make\n", "make\n  ```\n")).seconds == 1_793_577_600
}

const top = "## [1.2] - 2027-01-05\n"
const closed_further_left = "- Build with:\n    ```sh\n    make\n  ```\n"
const older = "## [1.1] - 2026-11-02\n```sh\nmake test\n```\n## [1.0] - 2026-06-01\n"

test "a block that's properly closed hides no entry" {
  block = each(closed_further_left, "```\n\t```\n```\n", "  ```\n    ```\n  ```\n")
  found = release("1.1", top + block + older)
  expect found.seconds == 1_793_577_600 and found.decided_by == :entry(1, "1.1")
  expect release("1.2", top + block).seconds == 1_799_107_200

  future = top + block + older.replace("2026-11-02", "2062-11-02")
  expect release("1.2", future, from: "1.1") fails Refusal.in_future(dated)
    and dated.origin == :entry(1, "1.1")
    and dated.seconds == 2_929_651_200
}
