import tzdata

expect read_zone("+0000") == 0 and read_zone("-0000") == 0 and read_zone("Z") == 0
expect read_zone("+0530") == 19_800 and read_zone("+05:30") == 19_800
expect read_zone("-03") == -10_800 and read_zone("-0030") == -1800
expect read_zone("UT") == 0 and read_zone("z") == 0
expect read_zone("") fails :missing_zone

test "an offset that's malformed or out of range is refused" {
  zone = each("+", "+1", "+100", "0100", "+01:0", "+01.00", "+2400", "+0160", "+01000", "GMT+1")
  expect read_zone(zone) fails :unknown_zone
}

test "an abbreviation with several meanings is refused" {
  for zone in "ADT AMT AST BST CDT CST ECT EDT EST GST IST KST MSK MST PDT PST SST WST".words() {
    expect read_zone(zone) fails :ambiguous_zone
  }
}

test "an abbreviation that git or PostgreSQL reads another way is refused" {
  expect read_zone(each("ACST", "CAT", "SAST", "WAT")) fails :ambiguous_zone
}

const other_meanings: Str = embed "other_meanings.txt"

test "no abbreviation is given an offset if another program gives it a different one" {
  var guessed = List<Text>()
  for line in other_meanings.lines() {
    if line.is_blank() or line.starts_with("#") { continue }
    words = line.words().list()
    minutes = words[0].to_int() else panic("a line begins with its offset")
    for name in words[1..] {
      east = read_zone(name) catch _ { continue }
      if east != 60 * minutes { guessed.push(name) }
    }
  }

  expect guessed == []
}

// Each abbreviation in the tz database, with the offsets that it has stood for since `start`.
fn offsets_in_use(start: Moment = Moment.epoch()) -> Map<Text, Set<Int>> {
  var offsets = Map<Text, Set<Int>>()
  for name in tzdata.names() {
    place = tzdata.load(name) else panic("the database lists this name")
    var at = start
    while at.seconds() < 2_000_000_000 {
      offset = place.offset_at(at)
      offsets.get_or_insert(offset.name, Set()).add(offset.seconds)
      at = place.next_change(at) else break
    }
  }

  offsets
}

test "an abbreviation has the offset that it has had everywhere since 1970" {
  in_use = offsets_in_use()
  for name in accepted_abbreviations {
    // The database doesn't use these three names of UTC, which are tested above.
    if name is "Z" | "z" | "UT" { continue }
    expect in_use.get(name)?.keys() == [read_zone(name)]
  }
}

test "an abbreviation that the tz database gives two offsets is refused as ambiguous" {
  for name, offsets in offsets_in_use() {
    if offsets.size > 1 { expect read_zone(name) fails :ambiguous_zone }
  }
}

test "an abbreviation is only refused before 1970 if it has had another offset" {
  ever_used = offsets_in_use(Moment.from_seconds(-5_000_000_000))
  for name in accepted_abbreviations {
    expect had_other_offset(name) == (ever_used.get(name) is some(offsets) and offsets.size > 1)
  }
}
