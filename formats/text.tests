// Texts that have no entries.

import ../helpers { june, markdown_sample, one_file, paris, with_text }

test "blank text lets the files decide" {
  text = each("", "  \n \r\n", "\u{feff}", "\u{feff}\n")
  expect with_text("1.0", text, each(Format.all), files: one_file).seconds == 1_799_000_000
}

test "any other text with no entry is refused, even with a tag or a file" {
  tag = each(none, some(june))
  expect with_text(
    "1.0",
    "No news.\n",
    each(Format.all),
    tag,
    files: one_file,
  ) fails TextRefusal.no_entries
}

test "Markdown that's read as Debian is refused, even with a tag or a file" {
  files = one_file[..each(0, 1)]
  expect with_text(
    "1.2.0",
    markdown_sample,
    :debian,
    each(none, some(june)),
    paris,
    files: files,
  ) fails TextRefusal.no_entries
}
