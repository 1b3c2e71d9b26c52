# sourcedate

A build is reproducible if everyone who builds the same release gets the same bytes. Compilers and archivers spoil that by stamping their output with the current time, unless `SOURCE_DATE_EPOCH` gives them a fixed one. Every builder then has to choose the same timestamp, so it has to come from the release itself.

This Stet package chooses it. It takes the date of the release's changelog entry, or failing that the date of its tag. If there's no tag and the changelog has no entries at all, it takes the time of the newest file. It refuses a date that's in the future, has no clear time zone or contradicts the changelog's order, and never guesses one. It reads no file and no clock itself.

## A first example
The project comes with a small command that uses the package, and with this changelog in demo/CHANGELOG.md:

```markdown
# Changelog

## [Unreleased]

## [1.2.0] - 2027-01-05
- Fix a crash.

## [1.1.0] - 2026-11-02
- Add a manual.
```

From the project's top folder, build the command and ask it for the timestamp of version 1.2.0. This changelog only gives days, so `--offset` says which time zone they're in.

    $ stet build demo/main.stet -o tmp/demo
    $ tmp/demo 1.2.0 demo/CHANGELOG.md --format markdown --offset +01:00
    chose "1799103600, from changelog entry 1 (1.2.0), a day alone at +01:00; there's no tag; file times weren't needed"
    SOURCE_DATE_EPOCH=1799103600

The first line of the answer goes to the log, and is the record of how the timestamp was chosen. `tmp/demo --help` lists the other options, and the format is `debian` unless you give another.

To do the same in your own program, add the package with `stet add PATH/TO/THIS/FOLDER acme/sourcedate`, under any scope you like. This program reads that changelog from CHANGELOG.md, and also checks the entry against the release's tag. Save it as src/main.stet, let it read the file with `stet needs src/main.stet --fix`, and start it with `stet run src/main.stet`.

```stet
import io
import acme/sourcedate { Offset }

fn main() {
  resolution = sourcedate.resolve_text(
    "1.2.0",
    Clock.now(),
    io.read_text("CHANGELOG.md"),
    :markdown,
    tag_date: () => "2027-01-05 10:00:00 +0100",
    files: () => [],
    offset: Offset { minutes_east: 60 },
  )

  Log.line("{resolution}")
  Console.print("SOURCE_DATE_EPOCH={resolution.seconds}")  // 1799103600
}
```

## How far you can rely on it
**The rules about dates are proved,** so they hold for every input. The timestamp is never negative or in the future, and it's the date of the source that the record names. There's no timestamp if the entries contradict their order, or if a time's zone is missing or ambiguous, unless you've left those entries out as old history.

**Recognizing the entries in a text is only tested.** So are the zones' offsets, telling an author from a zone, and the wording of messages. An entry that's missed isn't checked at all. If it's your release's and no line names it, the tag may decide while the record says that there's no entry.

[Limits](#limits) lists the input that's known to be misread or wrongly refused, and the two sections after it give the details of the proofs and the tests.

## Reference
### The two calls
`resolve_text` reads the entries from a changelog's text, as above. If you make the entries yourself, call `resolve(version, now, entries, tag_date, files)`. Both take an optional `offset` and `old_history_from`.

The functions that you pass are the lookups. Each is a `readonly fn`, so it may read files but can't change them. Nor can it start a program, so ask git for the tag's date beforehand. Each is asked at most once, and its own failure passes through to you.

| Lookup | What it returns |
|-|-|
| `entries` | Only for `resolve`. An `Entry { version: "1.1", date_line: "2026-11-02T09:30:00Z" }` for each changelog entry, newest first. Leave out an "Unreleased" section. Versions are matched exactly, so `v1.1` isn't `1.1`. |
| `tag_date` | The date of the release's tag as text, or `none` if there's no tag. |
| `files` | A `FileTime { path, modified }` for each tracked file, of which the newest decides. It's only asked if there are no entries and no tag. File times differ between checkouts, so return `[]` to rule them out. |

The result is a record of the choice. It has the `seconds`, the entry, tag or file that it was `decided_by`, and a `set_aside` list that says what became of the other two sources. `day_alone_at` is the offset if a day alone decided, and `old_history_from` is the first entry that was left out, if any was. The record prints as one line. Give it to `Log.line`, which escapes any line break in a version or a path.

### Date lines
| Form | Examples |
|-|-|
| ISO 8601 | `2027-01-07T09:30:00+01:00`, `2027-01-07 09:30:00 +0100` |
| Mail | `Thu, 07 Jan 2027 09:30:00 +0100`, `7 January 2027 09:30 CET` |
| git | `Thu Jan 7 09:30:00 2027 +0100` |
| Unix `date`, which an author may follow | `Thu Jan  7 08:30:00 UTC 2027 - Ann <ann@example.org>` |

A date may come after Debian's ` -- Name <address>`, RPM's `*`, git's `Date:` or a Markdown heading's `## [1.2.0] -`. Seconds are optional, and may have a fraction after a point or a comma. There's no 12-hour clock.

A zone is an offset (`+01`, `+0100`, `+01:00`) or an abbreviation with one meaning, such as `Z`, `UTC`, `GMT`, `CET` or `JST`. `EST`, `CST`, `PST`, `IST` and `BST` each have several, and dates/zones.stet has both lists. `HST`, `NZST`, `WEST` and `WET` once had other offsets, so they're ambiguous in a date before 1970.

What follows a Unix date's year is skipped as its author, unless the first word is an offset, a listed abbreviation, `AM`, `PM` or `DST`. Then the line is refused, even if its two zones agree. An offset or an abbreviation counts in round or square brackets too, or before a comma.

### Days alone
A day alone, such as `2027-01-05`, `Tue Jan 05 2027` or `5 January 2027`, has no zone. So it's refused unless it's an entry's date and you state your project's offset, from -23:59 to +23:59. Write `Offset { minutes_east: -510 }`, or call `Offset.parse("-08:30")`, which returns `none` for anything that isn't such an offset. The entry then stands for that whole day at that offset.
- If it decides, the timestamp is the day's first second. That second also says whether it's in the future, later than its tag or before 1970, and is the one that a refusal gives.
- Order is only contradicted where it can't be true: an entry's earliest possible second is later than the latest possible second of an entry above it.
- The offset is used for nothing else. A time with no zone, an ambiguous abbreviation and a tag that's a day alone are still refused.

### A changelog's text
`resolve_text` takes the entries in the text's order. Lines may end in LF, CRLF or a lone CR, in any mix, and a leading byte order mark is ignored. File times only decide if the text is blank. Only these shapes of heading are read:

| Format | An entry |
|-|-|
| `:debian` | Runs from a heading, `name (VERSION) suite; urgency=low`, to a trailer, ` -- Name <address>  DATE`. |
| `:rpm` | Is a line that starts with `*`, after the `%changelog` line if there is one. It has a day or a Unix date, an author with or without an address, and perhaps a dash. Its last word is its version, if that starts with a digit. |
| `:markdown` | Is a line `## VERSION - DATE` or `## VERSION (DATE)`, perhaps ending in `[YANKED]`. The version may be in square brackets, which a link may follow. |

An entry with no date is kept, and so is refused as unreadable. One with no version is kept too, and its date is checked.

In Debian, a line that starts with `#` or `/*` is a comment, and never a heading. A damaged heading starts an entry with no version if it has no indent, and has a digit and then `urgency=`.

In Markdown, a heading is left out if its first word, without its link, has no digit, or if its date is `Unreleased` in any case. So `## Version 1.2 - 2027-01-05` is left out. Any other `## ` heading is an entry, which has no date if it's in another shape.

What's between Markdown's fences is left out too. Fences of three or more backticks open and close much as in CommonMark, where an indent counts from the text of the list's item, and a tab reaches the next multiple of four columns. But a block that's still open at the end of the text is refused. So is one that opens in a list's item, and isn't closed before the next line with no indent. A closing fence with no indent is then too late.

### A heading that isn't read
If your version has no entry but a line names it, the release is refused, with or without a tag. So a heading in another shape, such as `# 1.2.0` or `## Version 1.2.0`, doesn't leave the timestamp to the tag.
- A line names your version if it starts with `#` in Markdown or `*` in RPM, after any spaces, tabs or byte order marks, and has the version as one of its words. No line does in Debian.
- Words are parted by spaces, tabs, stars, and round or square brackets.
- A line with the word `Unreleased`, in any case, names no version.
- The line counts wherever it is, even between fences, above `%changelog` or in old history.

### Old history
An entry that's unreadable or out of order blocks every version, so one slip in an old entry would block every later release. In demo/misdated, 1.1-1 is dated after 1.2-1, so 1.3-1 is refused until you name the version at which old history begins:

    $ tmp/demo 1.3-1 demo/misdated
    error: changelog entry 3 (1.1-1) at 1793608200 is later than changelog entry 2 (1.2-1) at 1780315200, which is above it
    $ tmp/demo 1.3-1 demo/misdated --old-history-from 1.1-1
    chose "1799139600, from changelog entry 1 (1.3-1); there's no tag; file times weren't needed; old history from changelog entry 3 (1.1-1) was left out"
    SOURCE_DATE_EPOCH=1799139600

In a program, pass `old_history_from: "1.1-1"` to `resolve_text` or `resolve`. That version's top entry and all below it are left out, and the release resolves from what remains.
- The name is matched exactly, as the release's version is. Nothing is left out if it has no entry, or if the version that you're building has an entry in the old history.
- An entry that's left out may be out of order, have a date that can't be read, or have no version. One with no version might have been your release's, but the tag then decides, unless a line names your version.
- A date in the future is still refused in old history, if it can be read. So is a fence that isn't closed in time.
- File times don't decide, even if every entry is left out.

### Refusals
Both calls may fail with a `Refusal`, which prints as a message. They check the changelog from the top, then whether it's in the future, then the version's entry, and then the tag. A date before 1970 is reported last. A refusal doesn't say whether old history was left out.

| Case | When |
|-|-|
| `:unreadable(origin, problem)` | An entry's or the tag's date has a `:missing_zone`, an `:ambiguous_zone` or an `:unknown_zone`, or is in an `:unknown_form`, or there's `:no_such_date`. |
| `:out_of_order(above, below)` | An entry is dated later than one above it, so entries may share a date. `below` is the first such entry, and `above` is the nearest that it contradicts. |
| `:in_future(dated)` | Any entry, the tag, or the file that would decide is later than the current time. Of several entries, the top one is named. |
| `:repeated_version(first, second)` | The version has more than one entry. |
| `:later_than_tag(entry, tag)` | The version's entry is dated after its tag, even by a second. A tag may be any amount later than its entry. |
| `:unlisted_version(version, top)` | The changelog has entries, but none for the version, and there's no tag. `top` is its top entry, even if that's left out. |
| `:no_source` | There are no entries, no tag and no files. |
| `:before_1970(dated)` | The entry, tag or file that would decide is before 1970-01-01T00:00:00Z. Zero is a good timestamp, and a date that doesn't decide may be earlier. |

`resolve_text` may also fail with a `TextRefusal`, even if there's a tag. The first two come before every `Refusal`, and the last two, in this order, take the place of the check of the version's entry. Indexes count from 0.

| Case | When |
|-|-|
| `:unclosed_fence(index)` | The Markdown fence on that line is never closed, or isn't closed in time. |
| `:no_entries` | The text isn't blank but has no entry, so it's probably in another format. |
| `:no_version(index)` | The version isn't found, and that entry is the first with no version, so it may be the release's. |
| `:unread_entry(index)` | The version has no entry, and that line is the first that names it. |

## Limits
### Dates
- The offset for days alone is one fixed offset, with no summer time.
- A misspelled day such as `5th January 2027` or `Mid January 2027` is refused for having no zone even if you state an offset, though the fault is its spelling.
- A zone among the words of a day's author may be skipped. `* Tue Jan 05 2027 Ann <a@x> +0900 - 1.2` and `2027-01-05 IDT <a@x>` are each a day alone at your offset.
- An initial such as `Z` may be taken for a zone, so `2027-01-05 Ann Z Lee <ann@example.org>` is refused.
- After a Unix date's year, `(PM)` is skipped as the author. So is a second zone in other punctuation, such as `<+0100>`, `[ +0100 ]` or `EST.`, and the line is read by its first zone.
- If a tag's date has several lines and the first is a Unix date, the further lines are skipped as its author, even if they hold another date.

### Headings
- A Debian heading that's too damaged to recognize, as by an indent, a comment's mark or losing its `urgency=` too, is skipped as an entry's text. Its trailer is then an entry with no version. But if the entry above has no trailer, it takes that one's date, and if the skipped heading has no trailer, its entry is lost.
- An RPM version such as `1:17-1` is taken for a time unless it's the last word of a text's line and has nothing joined to it. In `[1:17-1]`, `-1:17-1` or `1:17-1 (rebuild)`, and in a date line that you make yourself, it makes the entry's date unreadable, which blocks every release.
- A Markdown heading loses its date, and is refused as unreadable, if its `(address)` has a title with a `)` and then a space, or has a tab after it.
- A Markdown heading on a line of its own in an HTML comment, or between `~~~` lines, is read as an entry. So a draft that's commented out can decide the timestamp.

### Fences
A block that's in no list and is left open runs to the next closing fence, as in CommonMark, and hides the entries on the way. In these cases the package differs from CommonMark:
- A block in an item doesn't end at a line that has some indent but is left of the item's text, and a fence there closes it. CommonMark may then pair the later fences differently, so until the next `## ` heading, a block that holds a `## ` line is refused as never closed.
- `~~~` isn't a fence, and HTML isn't recognized. Both are plain text, as is a heading's underline of `===` or `--`, so backticks between `~~~` lines or in HTML are still a fence.
- Nothing after a quote's `>` is a fence or an item. A block there can't hide an entry.
- A marker always starts an item, even an empty one or a `2.` in the middle of a paragraph, and a rule that follows a marker on its line isn't recognized. An empty item doesn't end at a blank line. In these cases, and after the plain text above, a block may count as in an item that CommonMark would have ended or never begun.

### Lines that name a version
- Words are matched exactly, so `v1.2`, `1.2:`, `_1.2_` and `##1.2` don't name 1.2, and nor does `1.2 - 1` name 1.2-1. A no-break space doesn't part words. A heading that's only underlined, or is in a quote or in HTML tags, has no `#` at its start. In these cases the tag may still decide.
- Only the version that you're building is looked for. Another version's unread heading isn't checked for its order or for being in the future.
- The line needn't be a heading. `### Upgrading to 1.2`, or `# needs 1.2` in a block of code, refuses 1.2 until it has an entry.

## What's proved
`stet prove` checks the claims, which are in the three proved*.stet files and beside the code. The package never panics, and always ends. The compiler also checks that it uses no port, and that the lookups can't write.

For any entries, whether you made them or they were found in your text, and with dates cut to whole seconds:
- The timestamp is never negative, or later than the current time or the tag. It's the date of the source that the record names, a source only decides if those before it have no date, and the rest of the record is true.
- A release is refused exactly when a case in the table of `Refusal`s applies. The refusal is the first in the order that's given there, and names the right sources and dates.
- Builders whose clocks differ never get different timestamps or records. The files' times change nothing if there are any entries, and the offset changes nothing if no entry is a day alone.
- Old history is left out just as described, and hides no future date that can be read. A release that resolves without it gets the same timestamp with any name for it.
- Apart from a day alone, a date line is accepted exactly when it's in one of the forms, with a real day, time and zone, and it then gives that instant. Only the 28 abbreviations in dates/zones.stet are accepted, and the months' names are those in Stet's std.
- A time in one of the forms is never taken for a day alone, and is refused for its zone if it has none or an ambiguous one. A line whose day or time fits no form is never blamed on an unknown or ambiguous zone, or on there being no such date.
- With an offset, an entry that's just a day in the calendar stands for the 24 hours from its midnight.

For any text:
- Each recognized heading gives one entry, in the text's order, unless it's before `%changelog` in RPM or between fences in Markdown. No entry is hidden by a block that's known to have opened in a list's item.
- An RPM or Markdown entry is read from its own line alone. A Debian entry's date is the next trailer, unless another heading comes first. Any other trailer is an entry with no version.
- If the version has no entry, there's no timestamp while an entry that remains has no version, or a line is found to name it. The first such entry or line is given, unless an earlier refusal applies.
- Unless it gets a `TextRefusal`, a text gives just what `resolve` gives for its entries, except that an empty version or name matches no entry. If it isn't blank, the files' times change nothing.

For any lookups, even those that fail or answer differently each time:
- Each is asked at most once, and its failure reaches the caller. The files are only asked for if there's no tag, and there are no entries or the text is blank.
- Otherwise the outcome of `resolve` depends only on its arguments and their answers.

### Where the proofs stop
- **At your lookups.** Stet proves a function only for the closures that it's passed, as `stet prove` says. The claims pass lookups that stand for any answer, and one type of failure. To have your own checked, put a claim on your function that calls `resolve`. Nothing says that a lookup's answers are true to your files, or that it returns without a panic.
- **At the tables.** The proofs take each abbreviation's offset, which of them had another before 1970, the weekdays' names and which words can't begin an author as given. Whether an abbreviation has a meaning that the tz database, git and PostgreSQL all lack is a judgment, which nothing checks.
- **At a line that's in none of the forms.** It's proved to be refused, as `:unknown_form` or `:missing_zone`, but not which. The exception is an entry that begins with a day, when you state an offset, since the words after the day may be taken for its author.
- **At the values.** No proof covers the text that a `Resolution` or a refusal prints.

## What's only tested
- Each abbreviation's offset is compared with the tz database, where it may have no other from 1970 on. Nor may it have another in git or PostgreSQL (dates/other_meanings.txt). `Z`, `z` and `UT` are UTC. The database also says which abbreviations had another offset before 1970.
- The weekdays' names are tested, and so is reading and printing an `Offset`.
- Examples check that an author is told from a time, a zone or a word such as `PM`, after a day or a Unix date.
- With no offset, a day alone is reported as `:missing_zone`, and most other lines in none of the forms as `:unknown_form`. dates/days.stet gives the exceptions. An abbreviation that isn't listed can't be told from an author's name there, or after a Unix date.
- The tests in formats/ use examples and generated changelogs. They cover recognizing a heading and reading its version and date, where a fence opens and closes, whether a block is in an item, and which lines name a version. They also cover comments, line endings, the byte order mark, and that blank text is never refused for its format.
- messages.tests has the wording of every message, and sourcedate.tests checks which file is named if several are the newest.
- Scripts check the demo, changelogs of a million entries, and that a lookup which writes a file doesn't compile.

`stet test` runs the .tests files, which are beside the code that they check and share helpers.tests. `stet test --scripts` also runs the scripts, which are in test/.
