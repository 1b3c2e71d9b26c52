test "an offset is read in each of its spellings" {
  expect Offset.parse(each("+01:00", "+0100", "+01")) == Offset { minutes_east: 60 }
  expect Offset.parse("-23:59") == Offset { minutes_east: -1439 }
}

test "an abbreviation, or an offset that's out of range, isn't read" {
  expect Offset.parse(each("", "Z", "CET", "1", "+1", "01:00", "+24:00", "-24:00", "+01:60"))
    is none
}

expect "{Offset { minutes_east: 0 }}" == "+00:00"
expect "{Offset { minutes_east: -30 }}" == "-00:30"

test "every offset is read back as it prints" {
  for minutes_east in -1439..=1439 {
    expect Offset.parse("{Offset { minutes_east }}") == Offset { minutes_east }
  }
}
