import tzdata

expect read_zone("+0000") == 0 and read_zone("-0000") == 0 and read_zone("Z") == 0
expect read_zone("+0530") == 19_800 and read_zone("+05:30") == 19_800
expect read_zone("-03") == -10_800 and read_zone("-0030") == -1800
expect read_zone("UT") == 0 and read_zone("z") == 0
expect read_zone("") fails :missing_zone

test "an offset that's malformed or out of range is refused" {
  zone = each("+", "+1", "+100", "0100", "+01:0", "+01.00", "+2400", "+0160", "+01000", "GMT+1")
  expect read_zone(zone) fails :unknown_zone
}

test "an abbreviation with several meanings is refused" {
  zone = each("EST", "EDT", "CST", "CDT", "MST", "PST", "PDT", "IST", "BST", "AST", "MSK", "KST")
  expect read_zone(zone) fails :ambiguous_zone
}

test "an abbreviation has the offset that it has had everywhere since 1970" {
  var accepted = Set<Text>()
  for name in tzdata.names() {
    place = tzdata.load(name) else panic("the database lists this name")
    var at = Moment.epoch()
    while at.seconds() < 2_000_000_000 {
      offset = place.offset_at(at)
      if meaning_of(offset.name) is :minutes_east(_) {
        expect read_zone(offset.name) == offset.seconds
        accepted.add(offset.name)
      }

      at = place.next_change(at) else break
    }
  }

  // That's all of the table but Z, z and UT.
  expect accepted.size == 29
}
