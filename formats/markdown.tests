fn versions_in(lines: [Str]) -> List<Text> { markdown_entries(lines).map(entry => entry.version) }

test "every shape of heading gives its version and its date" {
  name = each(
    "1.2.0",
    " [1.2.0]",
    "[1.2.0](https://example.org/v1.1.0...v1.2.0)",
    "[1.2.0](https://example.org/tern_(bird)/1 \"The 2nd - at last\")",
    "[1.2.0][v2]",
  )

  date_line = each("2027-01-05", "5 January 2027", "2027-01-05 09:30 -0500")
  date = each(" - {date_line}", " ({date_line})", "  -\t{date_line}")
  end = each("", " ", " [YANKED]")
  expect markdown_entry("## {name}{date}{end}") == Entry { version: "1.2.0", date_line }
}

expect markdown_entry("## v1.2 - 2027-01-05")?.version == "v1.2"

test "a heading is left out if its first word has no digit, or it's unreleased" {
  line = each(
    "## ",
    "## Notes on 1.2",
    "## [Unreleased] - 2027-01-05",
    "## [Unreleased](https://example.org/v1.2.0...HEAD)",
    "## [Unreleased][1]",
    "## 1.3.0 - UNRELEASED",
    "## [1.3.0](https://example.org) (Unreleased) [YANKED]",
    "### 1.2.0 - 2027-01-05",
    "##1.2.0 - 2027-01-05",
    " ## 1.2.0 - 2027-01-05",
  )

  expect markdown_entry(line) is none
}

test "a heading in any other shape is kept, with no date" {
  heading = each(
    "1.2.0",
    "1.2.0 -",
    "1.2.0 [YANKED]",
    "1.2.0 2027-01-05",
    "1.2.0 beta - 2027-01-05",
    "1.2.0 (2027-01-05",
    "[1.2.0](2027-01-05)",
    "[1.2.0](https://example.org - 2027-01-05",
  )

  expect markdown_entry("## {heading}") == Entry { version: "1.2.0", date_line: "" }
}

test "a heading whose bracket isn't closed is kept, with no version" {
  expect markdown_entry("## [1.2.0 - 2027-01-05") == Entry { version: "", date_line: "2027-01-05" }
}

test "what's between fences is left out" {
  (opening, closing) =
    each(("```", "```"), ("```markdown", "``` "), ("```", "  ````"), ("  ```", "  ```"))

  expect versions_in(["## 3", opening, "## 9", closing, "## 2", opening, closing, "## 1"])
    == ["3", "2", "1"]
}

test "a fence may start a list's item, and hides no entry below that item" {
  opening = each("- ```sh", "1. ```")
  expect versions_in(["## 2", opening, "", "   ```", "## 1", opening, "   ```"]) == ["2", "1"]
  expect versions_in(["## 2", opening, "## 1", "```sh", "```"]) fails :unclosed_fence(1)
}

test "backticks that aren't a fence hide no entry" {
  line = each("```code``` is fixed", "- ```code```", "``", "Use ``` for code", "    ```")
  expect versions_in(["## 3", line, "## 2", line, "## 1"]) == ["3", "2", "1"]
}

test "a fence that's quoted inside another doesn't close it" {
  (outer, inner) = each(("````", "```"), ("```", "```sh"), ("```", "    ```"))
  expect versions_in([outer, inner, "## 9", inner, outer, "## 1"]) == ["1"]
}

test "a fence that's never closed is refused, by its line" {
  expect markdown_entries(["## 2", "```", "```", "```sh", "## 1", ""]) fails :unclosed_fence(3)
}
