const now = Moment.from_seconds(1_799_310_600)  // 2027-01-07T08:30:00Z
const new_year = 1_798_761_600

const entries: List<Entry> = [
  Entry { version: "1.1", date_line: " -- Ann <ann@example.org>  Fri, 01 Jan 2027 01:00:00 +0100" },
  Entry { version: "1.0", date_line: "2026-06-01T12:00:00Z" },
]

fn with_tag(version: Str, tag: Text?) -> Resolution {
  resolve(version, now, () => entries, () => tag)
}

test "the version's entry decides, and the tag confirms it" {
  found = with_tag("1.1", "2027-01-01T00:05:00Z")
  expect found.seconds == new_year and found.decided_by == :entry(0, "1.1")
  expect found.set_aside == [:tag_agreed(new_year + 300)]
}

test "an entry needs no tag" {
  found = with_tag("1.1", none)
  expect found.seconds == new_year and found.set_aside == [:no_tag]
}

test "an entry may be as late as its tag, but no later" {
  expect with_tag("1.1", "2027-01-01T00:00:00Z").seconds == new_year
  expect with_tag("1.1", "2026-12-31T23:59:59Z") fails :later_than_tag(entry, tag)
    and entry.seconds == new_year
    and tag.seconds == new_year - 1
}

test "the tag decides if there's no entry" {
  found = with_tag("1.2", "2027-01-07T08:30:00Z")
  expect found == Resolution { seconds: now.seconds(), decided_by: :tag, set_aside: [:no_entry] }
}

test "a bad tag is refused, whether or not there's an entry" {
  version = each("1.1", "1.2")
  expect with_tag(version, "2027-01-07T08:30:01Z") fails :in_future(Dated { origin: :tag, .. })
  expect with_tag(version, "2027-01-02 08:30:00") fails :unreadable(:tag, :missing_zone)
  expect with_tag(version, "2027-01-02 08:30:00 CST") fails :unreadable(:tag, :ambiguous_zone)
}

expect with_tag("1.2", none) fails :no_source

data NoChangelog {}
data NoRepository {}

test "a lookup's failure reaches the caller, and no other source is tried" {
  expect resolve(
    "1.1",
    now,
    () => fail NoChangelog {},
    () => "2027-01-01T00:05:00Z",
  ) fails NoChangelog {}
  expect resolve("1.1", now, () => entries, () => fail NoRepository {}) fails NoRepository {}
}
