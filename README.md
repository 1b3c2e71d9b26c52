# sourcedate

A Stet package that derives a release's fixed build timestamp, for `SOURCE_DATE_EPOCH`, from its changelog, its tag and its files' times. It reads no file and no clock itself. Add it to a program with `stet add PATH/TO/THIS/FOLDER acme/sourcedate`, under any scope you like.

With this CHANGELOG.md:

```markdown
# Changelog

## [Unreleased]

## [1.2.0] - 2027-01-05
- Fix a crash.

## [1.1.0] - 2026-11-02
- Add a manual.
```

```stet
import io
import acme/sourcedate { Offset }

fn main() {
  resolution = sourcedate.resolve_text(
    "1.2.0",
    Clock.now(),
    io.read_text("CHANGELOG.md"),
    :markdown,
    tag_date: () => "2027-01-05 10:00:00 +0100",
    files: () => [],
    offset: Offset { minutes_east: 60 },
  )

  // 1799103600, from changelog entry 1 (1.2.0), a day alone at +01:00; the tag at 1799139600
  // agrees; file times weren't needed
  Log.line("{resolution}")
  Console.print("SOURCE_DATE_EPOCH={resolution.seconds}")
}
```

If you make the entries yourself, call `resolve`, which takes the same optional `offset` and `old_history_from`:

```stet
import acme/sourcedate { Entry }

fn main() {
  resolution = sourcedate.resolve(
    "1.1",
    Clock.now(),
    entries: () => [
      Entry { version: "1.1", date_line: " -- Ann <ann@example.org>  Mon, 02 Nov 2026 09:30:00 +0100" },
      Entry { version: "1.0", date_line: "2026-06-01T12:00:00Z" },
    ],
    tag_date: () => "2026-11-02 10:00:00 +0100",
    files: () => [],
  )

  Console.print("SOURCE_DATE_EPOCH={resolution.seconds}")  // 1793608200
}
```

## The lookups
Each is a `readonly fn`, so it may read files but can't change them. Nor can it start a program, so ask git for the tag's date before you call `resolve`. Each is asked at most once, and its own failure passes through to you. The version's entry decides, and failing that the tag. File times only decide if there's no tag and the changelog has no entries at all.

| Lookup | What it returns |
|-|-|
| `entries` | Only for `resolve`. An `Entry { version, date_line }` for each changelog entry, newest first. Leave out an "Unreleased" section. Versions are matched exactly, so `v1.1` isn't `1.1`. |
| `tag_date` | The date of the release's tag as text, or `none` if there's no tag. |
| `files` | A `FileTime { path, modified }` for each tracked file, of which the newest decides. It's only asked if there are no entries and no tag. File times differ between checkouts, so return `[]` to rule them out. |

The result has the `seconds`, the entry, tag or file that it was `decided_by`, and a `set_aside` list that says what became of the other two sources. If a day alone decided, `day_alone_at` is the offset, and otherwise it's `none`. If old history was left out, `old_history_from` is its first entry. It prints as one line, for a build's log. Give it to `Log.line`, which escapes any line break in a version or a path.

## A changelog's text
`resolve_text` takes the entries in the text's order. Lines may end in LF, CRLF or a lone CR, in any mix, and a leading byte order mark is ignored. Only these shapes of heading are read:

| Format | An entry |
|-|-|
| `:debian` | Runs from a heading, `name (VERSION) suite; urgency=low`, to a trailer, ` -- Name <address>  DATE`. |
| `:rpm` | Is a line that starts with `*`, after the `%changelog` line if there is one. It has a day or a Unix date, an author with or without an address, and perhaps a dash. Its last word is its version, if that starts with a digit. |
| `:markdown` | Is a line `## VERSION - DATE` or `## VERSION (DATE)`, perhaps ending in `[YANKED]`. The version may be in square brackets, which a link may follow. |

In Markdown, a heading is left out if its first word, without its link, has no digit, or if its date is `Unreleased` in any case. So `## Version 1.2 - 2027-01-05` is left out. So is what's between fences. Any other `## ` heading is an entry with no date.

In Debian, a line that starts with `#` or `/*` is a comment, and never a heading. A damaged heading starts an entry with no version if it has no indent, and has a digit and then `urgency=`. One that's damaged past that, as by an indent, a comment's mark or losing its `urgency=` too, is skipped as an entry's text. Its trailer is then an entry with no version. But if the entry above has no trailer, it takes that one's date, and if the skipped heading has no trailer, its entry is lost.

An entry with no date is kept, and so is refused as unreadable. One with no version is kept too, and its date is checked. File times only decide if the text is blank.

### Fences
Fences of three or more backticks open and close as in CommonMark, where an indent counts from the text of the list's item, and a tab reaches the next multiple of four columns. So a block that's in no list and is left open runs to the next closing fence, and hides the entries on the way. These are the differences:
- A block that's still open at the end of the text is refused. So is one that opens in a list's item, and isn't closed before the next line with no indent. A closing fence with no indent is too late.
- A block in an item doesn't end at a line that has some indent but is left of the item's text, and a fence there closes it. CommonMark may then pair the later fences differently, so until the next `## ` heading, a block that holds a `## ` line is refused as never closed.
- `~~~` isn't a fence, and HTML isn't recognized. Both are plain text, as is a heading's underline of `===` or `--`, so backticks between `~~~` lines or in HTML are still a fence.
- Nothing after a quote's `>` is a fence or an item. A block there can't hide an entry.
- A marker always starts an item, even an empty one or a `2.` in the middle of a paragraph, and a rule that follows a marker on its line isn't recognized. An empty item doesn't end at a blank line. In these cases, and after the plain text above, a block may count as in an item that CommonMark would have ended or never begun.

### A heading that isn't read
If your version has no entry but a line names it, the release is refused, with or without a tag. So a heading in another shape, such as `# 1.2.0` or `## Version 1.2.0`, doesn't leave the timestamp to the tag.
- A line names your version if it starts with `#` in Markdown or `*` in RPM, after any spaces, tabs or byte order marks, and has the version as one of its words. No line does in Debian.
- Words are parted by spaces, tabs, stars, and round or square brackets.
- A line with the word `Unreleased`, in any case, names no version.
- The line counts wherever it is, even between fences, above `%changelog` or in old history.

The rule has limits:
- Words are matched exactly, so `v1.2`, `1.2:`, `_1.2_` and `##1.2` don't name 1.2, and nor does `1.2 - 1` name 1.2-1. A no-break space doesn't part words. A heading that's only underlined, or is in a quote or in HTML tags, has no `#` at its start. In these cases the tag may still decide.
- It only looks for the version that you're building. Another version's unread heading isn't checked for its order or for being in the future.
- The line needn't be a heading. `### Upgrading to 1.2`, or `# needs 1.2` in a block of code, refuses 1.2 until it has an entry.

## Days alone
State your project's offset, from -23:59 to +23:59, as `Offset { minutes_east: -510 }` or by `Offset.parse("-08:30")`, which returns `none` for anything that isn't such an offset. An entry's `2027-01-05`, `Tue Jan 05 2027` or `5 January 2027` then stands for that whole day at that offset. With no offset, it's refused.
- If it decides, the timestamp is the day's first second. That second also says whether it's in the future, later than its tag or before 1970, and is the one that a refusal gives.
- Order is only contradicted where it can't be true: an entry's earliest possible second is later than the latest possible second of an entry above it.
- It's one fixed offset, with no summer time.
- It's used for nothing else. A time with no zone, an ambiguous abbreviation and a tag that's a day alone are still refused.

## Old history
One slip in an old entry would block every later release. In demo/misdated, 1.1-1 is dated after 1.2-1, so 1.3-1 is refused until you name the version at which old history begins:

    $ tmp/demo 1.3-1 demo/misdated
    error: changelog entry 3 (1.1-1) at 1793608200 is later than changelog entry 2 (1.2-1) at 1780315200, which is above it
    $ tmp/demo 1.3-1 demo/misdated --old-history-from 1.1-1
    chose "1799139600, from changelog entry 1 (1.3-1); there's no tag; file times weren't needed; old history from changelog entry 3 (1.1-1) was left out"
    SOURCE_DATE_EPOCH=1799139600

In a program, pass `old_history_from: "1.1-1"` to `resolve_text` or `resolve`. That version's top entry and all below it are left out, and the release resolves from what remains.
- The name is matched exactly, as the release's version is. Nothing is left out if it has no entry, or if the version that you're building has an entry in the old history.
- An entry that's left out may be out of order, have a date that can't be read, or have no version. A line there that names your version still counts.
- A date in the future is still refused in old history, if it can be read. So is a fence that isn't closed in time.
- File times don't decide, even if every entry is left out.

## Refusals
`resolve` fails with a `Refusal`, which prints as a message. It checks the changelog from the top, then whether it's in the future, then the version's entry, and then the tag. A date before 1970 is reported last. An entry that's left out as old history can't cause `:unreadable`, `:out_of_order` or `:no_version`.

| Case | When |
|-|-|
| `:unreadable(origin, problem)` | An entry's or the tag's date has a `:missing_zone`, an `:ambiguous_zone` or an `:unknown_zone`, or is in an `:unknown_form`, or there's `:no_such_date`. |
| `:out_of_order(above, below)` | An entry is dated later than one above it, so entries may share a date. `below` is the first such entry, and `above` is the nearest that it contradicts. |
| `:in_future(dated)` | Any entry, the tag, or the file that would decide is later than the current time. Of several entries, the top one is named. |
| `:repeated_version(first, second)` | The version has more than one entry. |
| `:later_than_tag(entry, tag)` | The version's entry is dated after its tag, even by a second. A tag may be any amount later than its entry. |
| `:unlisted_version(version, top)` | The changelog has entries, but none for the version, and there's no tag. `top` is its top entry, even if that's left out. |
| `:no_source` | There are no entries, no tag and no files. |
| `:before_1970(dated)` | The entry, tag or file that would decide is before 1970-01-01T00:00:00Z. Zero is a good timestamp, and a date that doesn't decide may be earlier. |

`resolve_text` may also fail with a `TextRefusal`, even if there's a tag. The first two come before every `Refusal`, and the last two, in this order, take the place of the check of the version's entry. Indexes count from 0.

| Case | When |
|-|-|
| `:unclosed_fence(index)` | The Markdown fence on that line is never closed, or isn't closed in time. |
| `:no_entries` | The text isn't blank but has no entry, so it's probably in another format. |
| `:no_version(index)` | The version isn't found, and that entry is the first with no version, so it may be the release's. |
| `:unread_entry(index)` | The version has no entry, and that line is the first that names it. |

## Date lines
| Form | Examples |
|-|-|
| ISO 8601 | `2027-01-07T09:30:00+01:00`, `2027-01-07 09:30:00 +0100` |
| Mail | `Thu, 07 Jan 2027 09:30:00 +0100`, `7 January 2027 09:30 CET` |
| git | `Thu Jan 7 09:30:00 2027 +0100` |
| Unix `date`, which an author may follow | `Thu Jan  7 08:30:00 UTC 2027 - Ann <ann@example.org>` |

A date may come after Debian's ` -- Name <address>`, RPM's `*`, git's `Date:` or a Markdown heading's `## [1.2.0] -`. Seconds are optional, and may have a fraction after a point or a comma. There's no 12-hour clock.

A zone is an offset (`+01`, `+0100`, `+01:00`) or an abbreviation with one meaning, such as `Z`, `UTC`, `GMT`, `CET` or `JST`. `EST`, `CST`, `PST`, `IST` and `BST` each have several, and dates/zones.stet has both lists. `HST`, `NZST`, `WEST` and `WET` once had other offsets, so they're ambiguous in a date before 1970. A day alone, such as `2027-01-07`, has no zone, and is refused unless it's an entry's and you state an offset.

What follows a Unix date's year is skipped as its author, unless the first word is an offset, a listed abbreviation, `AM`, `PM` or `DST`. Then the line is refused, even if its two zones agree. An offset or an abbreviation counts in round or square brackets too, or before a comma. A second zone in other punctuation, such as `<+0100>`, `[ +0100 ]` or `EST.`, and `(PM)` are skipped too, so the line is read by its first zone.

## Known limits
- A Markdown heading on a line of its own in an HTML comment, or between `~~~` lines, is read as an entry. So a draft that's commented out can decide the timestamp.
- An RPM version such as `1:17-1` is taken for a time unless it's the last word of a text's line and has nothing joined to it. In `[1:17-1]`, `-1:17-1` or `1:17-1 (rebuild)`, and in a date line that you make yourself, it makes the entry's date unreadable, which blocks every release.
- A Markdown heading loses its date, and is refused as unreadable, if its `(address)` has a title with a `)` and then a space, or has a tab after it.
- A misspelled day such as `5th January 2027` or `Mid January 2027` is refused for having no zone even if you state an offset, though the fault is its spelling.

## Demo
demo/main.stet reads a changelog through the package, and real files' times. Its `--format` is `debian` unless you give `rpm` or `markdown`, and `--old-history-from` names where old history begins.

    stet build demo/main.stet -o tmp/demo
    tmp/demo 1.1-1 demo/changelog --tag-date 2026-11-02T10:00:00+01:00
    tmp/demo 1.2.0 demo/CHANGELOG.md --format markdown --offset +01:00

## What's proved
These rules are about the entries that you make, or that are found in your text. Recognizing them in a text is only tested. An entry that's missed isn't checked at all, and if it's your release's and no line names it, the tag may decide while the record says that there's no entry.

For any answers that the lookups give, any offset and any name for old history, and with dates cut to whole seconds (proved.stet, and the claims beside the code):
- The timestamp is never negative, and never later than the current time or the tag. Two builders whose clocks differ never get different timestamps or records.
- If the changelog has any entries, even if all are left out, the files' times never change the timestamp, the record or the refusal.
- There's no timestamp if the tag, an entry or a file that would decide is in the future. That includes an entry in old history, if its date can be read.
- If the entries that remain contradict their order there's no timestamp, and the first contradiction is reported, unless an unreadable date comes before it.
- A release that resolves with no old history named gets the same timestamp with any name.
- Old history begins at the top entry for the version that you name, and the record names that entry. The name changes nothing if there's no such entry, or if your release has an entry there or below.
- Apart from a day alone, a date line is accepted exactly when it's in one of the forms, with a real day, time and zone. It then has one reading, and gives that instant. The only abbreviations accepted are the 28 in dates/zones.stet, and the months' names are those in Stet's std.
- A date and time in one of the forms is refused for its zone if it has none, or has one of the 22 ambiguous abbreviations. A line whose day or time fits no form is never blamed on an unknown or ambiguous zone, or on there being no such date.
- If no entry is a day alone, the offset never changes the timestamp, the record or the refusal. A line with a time in one of the forms is never taken for a day alone.
- With an offset, an entry that's just a day in the calendar, in one of the three spellings, stands for the 24 hours from its midnight at that offset. The record gives the offset exactly when a day alone decided. Telling whether words after a day are its author is only tested.
- The timestamp is the date of the source that the record names, a source only decides if those before it have no date, and the record of the others is true.
- `resolve` only refuses a release if one of the cases in the table of `Refusal`s applies. The `Refusal` gives a true reason, and names the right sources and dates. Of several faults, it's the first in the order that's given above that table.
- The package's own code never panics, and always ends.

For any text (proved_text.stet, and the claims in formats/):
- If it isn't blank, the files' times never change the timestamp, the record or the refusal.
- Each line that's recognized as an entry's heading gives one entry, in the text's order, unless it's before `%changelog` in RPM or between fences in Markdown. Recognizing a heading, reading its version and date, and telling where a fence opens and closes are only tested.
- No entry is hidden by a block of code that opened in a list's item. Telling whether a block is in an item is only tested.
- An RPM or Markdown entry is read from its own line alone. A Debian entry's date is the next trailer, unless another heading comes first. Any other trailer is an entry with no version.
- If it resolves with no old history named, it gets the same timestamp with any name.
- If the version isn't found and an entry that remains has none, there's no timestamp, and the first such entry is named unless the entries' dates have a fault.
- The tag never decides for a version that a line names. If that version has no entry there's no timestamp, and the first such line is given unless an earlier refusal applies. Telling whether a line names a version is only tested.
- Unless it's refused for one of those two reasons, for an unclosed fence or for having no entries, a text gives just what `resolve` gives for its entries. The one difference is that an empty version or name matches no entry when old history is looked for.

For lookups that ask the outside world, and so may fail or answer differently each time (proved_lookups.stet):
- Each is asked at most once, and the files only if there are no entries and no tag. For `resolve_text`, the text has to be blank.
- A lookup's failure reaches the caller.
- Otherwise the result or the refusal of `resolve` depends only on the version, the current time, the offset, the name for old history and the answers, and all the rules above hold of it.

The compiler checks that the lookups can't write, and that the package uses no port.

### Where the proofs stop
- **At your lookups.** Stet proves a function that takes closures only for those that it's passed, which is why `stet prove` says that the claims in `resolve` and `resolve_text` hold "only for the closures and arguments that this program passes". The three files above pass lookups that stand for any answer, and one type of failure, with any version and time. Your own closures and failure types aren't part of that proof. To have it checked on them, put a claim on your function that calls `resolve`. Nothing says that a lookup's answers are true to your files, or that it returns without a panic.
- **At the tables.** The proofs take each abbreviation's offset, which of them had another before 1970, the weekdays' names and which words can't begin an author as given. Whether an abbreviation has a meaning that the tz database, git and PostgreSQL all lack is a judgment, which nothing checks.
- **At a line that's in none of the forms.** It's proved to be refused, as `:unknown_form` or `:missing_zone`, but not which. The exception is an entry that begins with a day, when you state an offset, since the words after the day may be taken for its author.
- **At the values.** No proof covers the text that a `Resolution` or a refusal prints.

## What's only tested
- The abbreviations' offsets. `Z`, `z` and `UT` are UTC, and each of the others has to be in the tz database, with no other offset from 1970 on. None may have another in git or PostgreSQL (dates/other_meanings.txt).
- Which abbreviations had another offset before 1970, against the tz database.
- The weekdays' names.
- Telling an author after a Unix date from a second zone, or a word such as `PM`.
- Telling an author after a day from a time or a zone.
- The shapes of headings and fences, line endings and the byte order mark. formats/round_trip.tests writes changelogs in each format, with and without flaws, and reads them back. formats/fences.tests does the same with blocks of code in lists, formats/line_ends.tests compares the answers for LF, CRLF and CR, and formats/debian.tests puts comments in a Debian changelog.
- Which lines name a version.
- That blank text is never refused for its format, and reading and printing an `Offset`.
- That with no offset a day alone is reported as `:missing_zone`, and any other line in none of the forms as `:unknown_form`. An abbreviation that isn't listed can't be told from an author's name there, or after a Unix date.
- The wording of every message (messages.tests).
- Which file is named if several are the newest.
- That each lookup is still declared `readonly`, so that one which writes a file doesn't compile (test/readonly.sh).
- The demo.
