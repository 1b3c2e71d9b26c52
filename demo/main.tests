const sample: Str = embed "changelog"

test "each heading is paired with its trailer" {
  [newer, older] = debian_entries(sample) else panic("the sample has two entries")
  expect newer.version == "1.1-1" and newer.date_line.ends_with("02 Nov 2026 09:30:00 +0100")
  expect older.version == "1.0-1" and older.date_line.ends_with("01 Jun 2026 14:00:00 +0200")
}

test "an entry with no trailer doesn't take the next one's date" {
  entries = debian_entries("tern (1.2-1) UNRELEASED; urgency=low\n\n{sample}")
  expect entries.size == 3 and entries[0] == Entry { version: "1.2-1", date_line: "" }
}

test "a trailer with no heading doesn't replace the date above it" {
  entries = debian_entries(sample.replace("tern (1.0-1)", "tern 1.0-1"))
  expect entries.size == 2 and entries[0] == debian_entries(sample)[0]
}

test "an indented line isn't a heading" {
  entries = debian_entries(sample.replace("  * Initial release.", "\tcall (twice) at exit;"))
  expect entries == debian_entries(sample)
}
