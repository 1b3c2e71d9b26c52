import ./helpers { now, one_file, with_entries }

const new_year = 1_798_761_600

const entries: List<Entry> = [
  Entry { version: "1.1", date_line: " -- Ann <ann@example.org>  Fri, 01 Jan 2027 01:00:00 +0100" },
  Entry { version: "1.0", date_line: "2026-06-01T12:00:00Z" },
]

test "the version's entry decides, and the tag confirms it" {
  found = with_entries("1.1", entries, "2027-01-01T00:05:00Z")
  expect found.seconds == new_year and found.decided_by == :entry(0, "1.1")
  expect found.set_aside == [:tag_agreed(new_year + 300), :files_not_needed]
}

test "an entry needs no tag" {
  found = with_entries("1.1", entries)
  expect found.seconds == new_year and found.set_aside == [:no_tag, :files_not_needed]
}

test "an entry may be as late as its tag, but no later" {
  expect with_entries("1.1", entries, "2027-01-01T00:00:00Z").seconds == new_year
  expect with_entries("1.1", entries, "2026-12-31T23:59:59Z") fails :later_than_tag(entry, tag)
    and entry.seconds == new_year
    and tag.seconds == new_year - 1
}

test "fractions of a second are dropped before times are compared" {
  // The first entry is after the current time and the tag, and the second is later still.
  close: List<Entry> = [
    Entry { version: "2", date_line: "2027-01-07T08:30:00.5Z" },
    Entry { version: "1", date_line: "2027-01-07T08:30:00.9Z" },
  ]

  found = with_entries("2", close, "2027-01-07T08:30:00.1Z")
  expect found.seconds == now.seconds()
}

test "the tag decides if there's no entry" {
  found = with_entries("1.2", entries, "2027-01-07T08:30:00Z")
  expect found.seconds == now.seconds() and found.decided_by == :tag
  expect found.set_aside == [:no_entry, :files_not_needed]
}

test "a bad tag is refused, whether or not there's an entry" {
  version = each("1.1", "1.2")
  no_zone = "2027-01-02 08:30:00"
  expect with_entries(version, entries, "2027-01-07T08:30:01Z") fails :in_future(dated)
    and dated.origin == :tag
  expect with_entries(version, entries, no_zone) fails :unreadable(:tag, :missing_zone)
  expect with_entries(version, entries, "{no_zone} CST") fails :unreadable(:tag, :ambiguous_zone)
}

expect with_entries("1.2", []) fails :no_source

fn file(path: Str, age: Duration) -> FileTime { FileTime { path, modified: now - age } }

test "the newest file decides if there are no entries and no tag" {
  files = [file("old.c", 9h), file("new.c", 1.5s), file("twin.c", 1.5s), file("a.c", 1h)]
  found = with_entries("1.2", [], files: files)
  expect found.seconds == now.seconds() - 2 and found.decided_by == :file("new.c")
  expect found.set_aside == [:no_entry, :no_tag]
}

test "a file in the future is refused, and an older one doesn't stand in" {
  files = [file("old.c", 9h), file("skewed.c", -1s)]
  expect with_entries("1.2", [], files: files) fails :in_future(dated)
    and dated.origin == :file("skewed.c")
}

const releases: List<Entry> = [
  Entry { version: "1.1", date_line: "2026-11-02T09:30:00+01:00" },
  Entry { version: "1.0", date_line: "2026-06-01T12:00:00Z" },
]

fn file_at(seconds: i32) -> FileTime {
  FileTime { path: "a.c", modified: Moment.from_seconds(seconds) }
}

test "a version that the changelog lacks doesn't get a file's time" {
  files: List<FileTime> = each([file_at(1_799_000_000)], [file_at(1_799_100_000)], [])
  expect with_entries("v1.1", releases, files: files) fails :unlisted_version(
    "v1.1",
    :entry(0, "1.1"),
  )
}

test "a version that the changelog lacks is refused without asking for the files" {
  expect resolve(
    "v1.1",
    now,
    () => releases,
    () => none,
    () => fail NoFiles {},
  ) fails Refusal.unlisted_version("v1.1", :entry(0, "1.1"))
}

test "a version that the changelog lacks still gets its tag's date" {
  found = with_entries("v1.1", releases, "2026-11-02 10:00:00 +0100", files: one_file)
  expect found.seconds == 1_793_610_000 and found.decided_by == :tag
}

test "any version gets a file's time if the changelog has no entries" {
  found = with_entries("v1.1", [], files: one_file)
  expect found.seconds == 1_799_000_000 and found.decided_by == :file("a.c")
}

test "a fault in the changelog's dates is reported before a version that it lacks" {
  expect with_entries("v1.1", releases.reversed()) fails :out_of_order(_, _)
}

data NoChangelog {}
data NoRepository {}
data NoFiles {}

test "a lookup's failure reaches the caller, and no other source is tried" {
  tag = "2027-01-01T00:05:00Z"
  files = [file("a.c", 1h)]
  expect resolve(
    "1.1",
    now,
    () => fail NoChangelog {},
    () => tag,
    () => copy files,
  ) fails NoChangelog {}
  expect resolve(
    "1.1",
    now,
    () => entries,
    () => fail NoRepository {},
    () => copy files,
  ) fails NoRepository {}
  expect resolve("1.2", now, () => [], () => none, () => fail NoFiles {}) fails NoFiles {}
}

port Sources {
  entries() readonly -> List<Entry>
  tag_date() readonly -> Text?
  files() readonly -> List<FileTime>
}

type FakeSources { has_entries: Bool = true, tag: Text? = none }

FakeSources is Sources {
  fn entries(self) -> List<Entry> {
    if @has_entries { entries } else { [] }
  }

  fn tag_date(self) -> Text? { @tag }
  fn files(self) -> List<FileTime> { [file("a.c", 1h)] }
}

test "each lookup is asked once, and the files only as a last resort"
    with Sources = FakeSources {} {
  version = each("1.1", "1.2")
  Sources.has_entries = each(true, false)
  Sources.tag = each(none, some("2027-01-01T00:05:00Z"))
  _ = resolve(
    version,
    now,
    () => Sources.entries(),
    () => Sources.tag_date(),
    () => Sources.files(),
  ) catch :unlisted_version(_, _) {
    expect version == "1.2" and Sources.has_entries and Sources.tag is none
  }

  expect Sources.entries.calls.size == 1 and Sources.tag_date.calls.size == 1
  expect Sources.files.calls.size
    == if not Sources.has_entries and Sources.tag is none { 1 } else { 0 }
}

test "an entry with a second zone in brackets is refused" {
  only = Entry { version: "1.0", date_line: "Tue Jan 5 09:30:00 UTC 2027 [+0100]" }
  expect with_entries("1.0", [only]) fails :unreadable(:entry(0, "1.0"), :unknown_form)
}

test "a year that's mistyped doesn't give a negative timestamp" {
  only = Entry { version: "1.0", date_line: "0226-06-01T12:00:00Z" }
  expect with_entries("1.0", [only], "2026-06-01T13:00:00Z") fails :before_1970(dated)
    and dated == Dated { origin: :entry(0, "1.0"), seconds: -55_022_241_600 }
}

test "an entry before 1970 only stops its own version" {
  mistyped = [releases[0], Entry { version: "1.0", date_line: "0226-06-01T12:00:00Z" }]
  expect with_entries("1.1", mistyped).seconds == 1_793_608_200
  expect with_entries("1.0", mistyped) fails :before_1970(dated)
    and dated.origin == :entry(1, "1.0")
}

test "a tag is before 1970 by its instant, and no file stands in for it" {
  expect with_entries("1.0", [], each("1970-01-01 01:00 +0100", "1969-12-31 23:00 -0100")).seconds
    == 0

  files: List<FileTime> = each([], [file_at(1_799_000_000)])
  expect with_entries("1.0", [], "1970-01-01 00:30 +0100", files: files) fails :before_1970(dated)
    and dated == Dated { origin: :tag, seconds: -1800 }
}

test "the newest file may be at zero, but no earlier" {
  expect with_entries("1.2", [], files: [file_at(-5), file_at(0)]).seconds == 0

  early = FileTime { path: "a.c", modified: Moment.epoch() - 500ms }
  expect with_entries("1.2", [], files: [early]) fails :before_1970(dated)
    and dated == Dated { origin: :file("a.c"), seconds: -1 }
}

test "any other refusal comes before that of a date before 1970" {
  early = Entry { version: "1.0", date_line: "1969-06-01T12:00:00Z" }
  expect with_entries("1.0", [early, releases[0]]) fails :out_of_order(_, _)
  expect with_entries("1.0", [early, early]) fails :repeated_version(_, _)
  expect with_entries("1.0", [early], "yesterday") fails :unreadable(:tag, _)
  expect with_entries("1.0", [early], "2030-01-01T00:00:00Z") fails :in_future(_)
  expect with_entries("1.0", [early], "1968-01-01T00:00:00Z") fails :later_than_tag(_, _)
  expect with_entries("v1.0", [early]) fails :unlisted_version(_, _)
}
