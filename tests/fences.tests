// Blocks of code in a Markdown changelog, which mustn't hide the entries after them.

import sourcedate { TextRefusal }
import ./helpers { release }

const left_open = """
  ## [Unreleased]
  - Build with:
    ```sh
    make
  ## [1.1] - 2026-11-02
  - Test with:
    ```sh
    make test
    ```
  ## [1.0] - 2026-06-01
  """

test "a block that's left open in a list's item is refused, though a later one is closed" {
  text = left_open.replace("2026-11-02", each("2026-11-02", "2062-11-02"))
  expect release(each("1.1", "1.0"), text) fails TextRefusal.unclosed_fence(2)
  expect release("1.1", left_open.replace("make\n", "make\n  ```\n")).seconds == 1_793_577_600
}
