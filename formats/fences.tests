// Blocks of code in a Markdown changelog, which mustn't hide the entries after them.

import sourcedate { Refusal, TextRefusal }
import ./markdown { markdown_entries }
import ../helpers { june, markdown_sample, one_file, paris, utc, with_text, yesterday }

fn versions_in(lines: [Str]) -> List<Text> { markdown_entries(lines).map(entry => entry.version) }

test "what's between fences is left out" {
  (opening, closing) =
    each(("```", "```"), ("```markdown", "``` "), ("```", "  ````"), ("  ```", "  ```"))

  expect versions_in(["## 3", opening, "## 9", closing, "## 2", opening, closing, "## 1"])
    == ["3", "2", "1"]
}

test "a fence may start a list's item, and hides no entry below that item" {
  opening = each("- ```sh", "1. ```")
  expect versions_in(["## 2", opening, "", "   ```", "## 1", opening, "   ```"]) == ["2", "1"]
  expect versions_in(["## 2", opening, "## 1", "```sh", "```"]) fails :unclosed_fence(1)
}

test "backticks that aren't a fence hide no entry" {
  line = each("```code``` is fixed", "- ```code```", "``", "Use ``` for code", "    ```")
  expect versions_in(["## 3", line, "## 2", line, "## 1"]) == ["3", "2", "1"]
}

test "a fence that's quoted inside another doesn't close it" {
  (outer, inner) = each(("````", "```"), ("```", "```sh"), ("```", "    ```"))
  expect versions_in([outer, inner, "## 9", inner, outer, "## 1"]) == ["1"]
}

test "a fence that's never closed is refused, by its line" {
  expect markdown_entries(["## 2", "```", "```", "```sh", "## 1", ""]) fails :unclosed_fence(3)
}

test "a fence that's never closed is refused, even below the version's entry" {
  expect with_text(
    "1.2.0",
    markdown_sample + "\n```",
    :markdown,
    june,
    paris,
  ) fails TextRefusal.unclosed_fence(11)
}

test "a fence that's never closed is refused, even in old history" {
  text = "## [2.0.0] - 2027-01-05\n## 1.7.0\n## 1.6.0 - 2026-11-02\n## 1.7.0 - 2026-02-29\n```"
  expect with_text(
    "2.0.0",
    text,
    :markdown,
    none,
    paris,
    "1.7.0",
    one_file,
  ) fails TextRefusal.unclosed_fence(4)
}

const left_open = """
  ## [Unreleased]
  - Build with:
    ```sh
    make
  ## [1.1] - 2026-11-02
  - Test with:
    ```sh
    make test
    ```
  ## [1.0] - 2026-06-01
  """

test "a block that's left open in a list's item is refused, though a later one is closed" {
  text = left_open.replace("2026-11-02", each("2026-11-02", "2062-11-02"))
  version = each("1.1", "1.0")
  expect with_text(version, text, :markdown, yesterday, utc) fails TextRefusal.unclosed_fence(2)

  closed = left_open.replace("make\n", "make\n  ```\n")
  expect with_text("1.1", closed, :markdown, yesterday, utc).seconds == 1_793_577_600
}

const top = "## [1.2] - 2027-01-05\n"
const closed_further_left = "- Build with:\n    ```sh\n    make\n  ```\n"
const older = "## [1.1] - 2026-11-02\n```sh\nmake test\n```\n## [1.0] - 2026-06-01\n"

test "a block that's properly closed hides no entry" {
  block = each(closed_further_left, "```\n\t```\n```\n", "  ```\n    ```\n  ```\n")
  found = with_text("1.1", top + block + older, :markdown, yesterday, utc)
  expect found.seconds == 1_793_577_600 and found.decided_by == :entry(1, "1.1")
  expect with_text("1.2", top + block, :markdown, yesterday, utc).seconds == 1_799_107_200

  future = top + block + older.replace("2026-11-02", "2062-11-02")
  expect with_text("1.2", future, :markdown, yesterday, utc, from: "1.1") fails Refusal.in_future(
    dated
  )
    and dated.origin == :entry(1, "1.1")
    and dated.seconds == 2_929_651_200
}

test "a block in an item has to be closed before any line with no indent" {
  text = "{top}- Build with:\n  ```sh\n{each("make\n  ```", "```")}\n{older}"
  expect with_text("1.1", text, :markdown, yesterday, utc) fails TextRefusal.unclosed_fence(2)
}

test "a block in an item may have lines that are left of the item's text" {
  after = each("", "```sh\nmake\n```\n", "## Notes\n```md\n## 9.9 - 2062-01-01\n```\n")
  text = "{top}1. Build with:\n   ```sh\n  make\n{each("  ", "   ")}```\n{after}{older}"
  expect with_text("1.1", text, :markdown, yesterday, utc).seconds == 1_793_577_600
}

// CommonMark ends the item's block with the item, and takes the last two fences for a block.
test "such a block doesn't hide an entry by leaving a fence over" {
  text = "{top}1. Build with:\n   ```sh\n  ```\n{each("", "  ")}```\n{older}"
  expect with_text("1.1", text, :markdown, yesterday, utc) fails TextRefusal.unclosed_fence(4)
}

test "a heading in an HTML comment, or between tildes, is still an entry" {
  (opening, closing) = each(("<!--", "-->"), ("~~~", "~~~"))
  text = "{opening}\n## 1.2 - 2027-01-05\n{closing}\n## 1.1 - 2026-11-02\n"
  found = with_text("1.2", text, :markdown, yesterday, utc)
  expect found.seconds == 1_799_107_200 and found.decided_by == :entry(0, "1.2")
}

fn between_entries(lines: Str) -> Text { "## 1.2 - 2027-01-05\n{lines}\n## 1.1 - 2026-11-02\n" }

test "backticks in a quote, or joined to a dash, open no block" {
  text = between_entries(each("> ```", "-```"))
  found = with_text("1.1", text, :markdown, yesterday, utc)
  expect found.seconds == 1_793_577_600 and found.decided_by == :entry(1, "1.1")
}

test "a block may be in an empty item" {
  text = between_entries(each("-\n  ```\n```", "123456789.\n           ```\n```"))
  expect with_text("1.1", text, :markdown, yesterday, utc) fails TextRefusal.unclosed_fence(2)
}

test "a dash that's joined to a word starts no item" {
  found = with_text("1.1", between_entries("-x\n  ```\n```"), :markdown, yesterday, utc)
  expect found.seconds == 1_793_577_600 and found.decided_by == :entry(1, "1.1")
}

table Marker | written: Str {
  dash       | "- "
  star       | "* "
  plus       | "+   "
  one        | "1. "
  ten        | "10) "
}

// What comes between the marker of a block's innermost item and its opening fence.
type Lead = nothing | text | blank_line | unindented_text | inner_list

// What ends a list, so that a block after it is in no item.
table Divider | written: Str {
  paragraph   | "\nThen:"
  heading     | "### Then"
  rule        | "* * *"
  quote       | "> Then:"
}

// How far a fence is from its item's text, or from the start of the line if it's in no item.
type Shift = Int where 0 <= it <= 3
type Markers = List<Marker> where it.size <= 3

// A block that's in no item is always closed, since CommonMark would run it on to the next fence.
data Block {
  divider: Divider,
  markers: Markers,
  lead: Lead,
  opening: Shift,
  closing: Shift?,
  has_tabs: Bool,
}

type Section = List<Block> where it.size <= 3
type Sections = List<Section> where it.size <= 4

fn Block.indent(self, columns: Int) -> Text {
  if @has_tabs { "\t".repeat(columns / 4) + " ".repeat(columns % 4) } else { " ".repeat(columns) }
}

// Adds the block and its list to the text, and returns the index of the line that opens it.
fn Block.write(self, edit text: Text) -> Int {
  text.add("{@divider.written}\n\n")
  var margin = 0
  for depth, marker in @markers {
    if depth > 0 { text.add("Also:\n\n") }
    text.add(@indent(margin) + marker.written)
    margin += marker.written.size
  }

  is_in_item = margin > 0
  if is_in_item {
    text.add(match @lead {
      :nothing => ""
      :text => "Build:\n"
      :blank_line => "Build:\n\n"
      :unindented_text => "Build it\nlike this:\n"
      :inner_list => "Build:\n{@indent(margin)}-   here\n"
    })
  }

  opened = text.count("\n")
  if text.ends_with("\n") { text.add(@indent(margin + @opening)) }
  text.add("```sh\n\n")
  for code in ["## 9.9 - 2062-01-01", "- make", "```sh"] { text.add("{@indent(margin)}{code}\n") }
  text.add("{@indent(margin + 4)}```\n")
  if @closing is not none or not is_in_item {
    text.add("{@indent(margin + (@closing else 0))}```\n")
  }

  opened
}

test "every entry is found, or else the first block that's left open is named" (
  sections: Sections,
) {
  var text = "", first_open: Int? = none
  for index, blocks in sections {
    text.add("## 1.{index} - 2027-01-0{5 - index}\n")
    for block in blocks {
      opened = block.write(edit text)
      if block.closing is none and block.markers.size > 0 { first_open = first_open else opened }
    }
  }

  for index in 0..sections.size {
    version = "1.{index}"
    if first_open is some(opened) {
      expect with_text(version, text, :markdown, yesterday, utc) fails TextRefusal.unclosed_fence(
        named
      ) and named == opened
    } else {
      found = with_text(version, text, :markdown, yesterday, utc)
      expect found.decided_by == :entry(index, version)
      expect found.seconds == 1_799_107_200 - 86_400 * index
    }
  }
}
