test "a line names each of its words, after any indent" {
  (format, mark) = each((Format.markdown, "###"), (Format.rpm, "*"))
  indent = each("", "     ", "\t", "\u{feff}", " \u{feff}\t\u{feff} ")
  before = each(" ", "\t", "*", "(", ")", "[", "]")
  after = each("", " x", "\t", "*", "(", ")", "[", "]")
  expect names_version("{indent}{mark}{before}1.2{after}", "1.2", format)
}

test "words are matched exactly" {
  line = each("## v1.2", "## 1.2.0", "## 1.2:", "## 1.2-rc", "##1.2", "## _1.2_", "##\u{a0}1.2")
  expect not names_version(line, each("1.2", "V1.2"), :markdown)
  expect not names_version("## [] ()", "", :markdown)
}

test "a line has to start with its format's mark, and Debian has none" {
  expect not names_version(each("* 1.2", "1.2", "- # 1.2", "> # 1.2"), "1.2", :markdown)
  expect not names_version(each("# 1.2", "- 1.2"), "1.2", :rpm)
  expect not names_version(each("# 1.2", "* 1.2", "tern (1.2) sid;"), "1.2", :debian)
}

test "a line with the word Unreleased names no version" {
  (format, mark) = each((Format.markdown, "#"), (Format.rpm, "*"))
  word = each("Unreleased", "[UNRELEASED]", "(unreleased)")
  expect not names_version(each("{mark} 1.2 {word}", "{mark} {word} 1.2"), "1.2", format)
  expect names_version("{mark} 1.2 unreleased-fixes", "1.2", format)
}
