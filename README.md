# sourcedate

A Stet package that derives a release's fixed build timestamp, for `SOURCE_DATE_EPOCH`, from its changelog, its tag and its files' times. It reads no file and no clock itself. Add it to a program with `stet add PATH/TO/THIS/FOLDER acme/sourcedate`, under any scope you like.

```stet
import acme/sourcedate { Entry }

fn main() {
  resolution = sourcedate.resolve(
    "1.1",
    Clock.now(),
    entries: () => [
      Entry { version: "1.1", date_line: " -- Ann <ann@example.org>  Mon, 02 Nov 2026 09:30:00 +0100" },
      Entry { version: "1.0", date_line: "2026-06-01T12:00:00Z" },
    ],
    tag_date: () => "2026-11-02 10:00:00 +0100",
    files: () => [],
  )

  Console.print("SOURCE_DATE_EPOCH={resolution.seconds}")  // 1793608200
}
```

## The lookups
Each is a `readonly fn`, so it may read files but can't change them. Nor can it start a program, so ask git for the tag's date before you call `resolve`. Each is asked at most once, and its own failure passes through to you. The version's entry decides, and failing that the tag. File times only decide if there's no tag and the changelog has no entries at all.

| Lookup | What it returns |
|-|-|
| `entries` | An `Entry { version, date_line }` for each changelog entry, newest first. Leave out an "Unreleased" section. Versions are matched exactly, so `v1.1` isn't `1.1`. |
| `tag_date` | The date of the release's tag as text, or `none` if there's no tag. |
| `files` | A `FileTime { path, modified }` for each tracked file, of which the newest decides. It's only asked if there are no entries and no tag. File times differ between checkouts, so return `[]` to rule them out. |

The result has the `seconds`, the entry, tag or file that it was `decided_by`, and a `set_aside` list that says what became of the other two sources. It prints as one line, for a build's log. Give it to `Log.line`, which escapes any line break in a version or a path.

## Refusals
`resolve` fails with a `Refusal`, which prints as a message. It checks the changelog from the top, then whether it's in the future, then the version's entry, and then the tag. A date before 1970 is reported last.

| Case | When |
|-|-|
| `:unreadable(origin, problem)` | An entry's or the tag's date has a `:missing_zone`, an `:ambiguous_zone` or an `:unknown_zone`, or is in an `:unknown_form`, or there's `:no_such_date`. |
| `:out_of_order(above, below)` | An entry is dated later than the one above it. |
| `:in_future(dated)` | Any entry, the tag, or the file that would decide is later than the current time. |
| `:repeated_version(first, second)` | The version has more than one entry. |
| `:later_than_tag(entry, tag)` | The version's entry is dated after its tag. |
| `:unlisted_version(version, top)` | The changelog has entries, but none for the version, and there's no tag. `top` is its top entry. |
| `:no_source` | There are no entries, no tag and no files. |
| `:before_1970(dated)` | The entry, tag or file that would decide is before 1970-01-01T00:00:00Z. Zero is a good timestamp, and a date that doesn't decide may be earlier. |

## Date lines
| Form | Examples |
|-|-|
| ISO 8601 | `2027-01-07T09:30:00+01:00`, `2027-01-07 09:30:00 +0100` |
| Mail | `Thu, 07 Jan 2027 09:30:00 +0100`, `7 January 2027 09:30 CET` |
| git | `Thu Jan 7 09:30:00 2027 +0100` |
| Unix `date`, which an author may follow | `Thu Jan  7 08:30:00 UTC 2027 - Ann <ann@example.org>` |

A date may come after Debian's ` -- Name <address>`, RPM's `*`, git's `Date:` or a Markdown heading's `## [1.2.0] -`. Seconds are optional, and may have a fraction after a point or a comma. There's no 12-hour clock.

A zone is an offset (`+01`, `+0100`, `+01:00`) or an abbreviation with one meaning, such as `Z`, `UTC`, `GMT`, `CET` or `JST`. `EST`, `CST`, `PST`, `IST` and `BST` each have several, and dates/zones.stet has both lists. `HST`, `NZST`, `WEST` and `WET` once had other offsets, so they're ambiguous in a date before 1970. A day alone, such as `2027-01-07`, has no zone and is refused.

## Demo
demo/main.stet has lookups that read a Debian changelog and real files' times.

    stet build demo/main.stet -o tmp/demo
    tmp/demo 1.1-1 demo/changelog --tag-date 2026-11-02T10:00:00+01:00

## What's proved
For any answers that the lookups give, and with dates cut to whole seconds (proved.stet, and the claims beside the code):
- The timestamp is never negative, and never later than the current time or the tag. Two builders whose clocks differ never get different timestamps or records.
- If the changelog has any entries, the files' times never change the timestamp, the record or the refusal.
- An entry or a tag in the future gives no timestamp, and nor does a file in the future when files are asked for.
- If the changelog's dates contradict its order there's no timestamp, and the first contradiction is reported, unless an unreadable date comes before it.
- A date line is accepted exactly when it's in one of the forms, with a real day, time and zone. It then has one reading, and gives that instant. A date and time in one of the forms that has no zone, or one of the 22 ambiguous abbreviations, is refused for that reason. A line is only told that its zone is unknown or ambiguous, or that there's no such date, if its day and time are spelled as a form has them. No abbreviation is accepted but the 28 that are listed, and the months' names are those in Stet's std.
- The timestamp is the date of the source that the record names, a source only decides if those before it have no date, and the record of the others is true.
- A release is only refused if one of the cases in the table of refusals applies. The `Refusal` gives a true reason, and names the right sources and dates. Of several faults, it's the first in the order that's given above that table.
- The package's own code never panics, and always ends.

For lookups that ask the outside world, and so may fail or answer differently each time (proved_lookups.stet):
- Each is asked at most once, and the files only if there are no entries and no tag.
- A lookup's failure reaches the caller.
- Otherwise the result or the refusal depends only on the version, the current time and the answers, and all the rules above hold of it.

The compiler checks that the lookups can't write, and that the package uses no port.

### Where the proofs stop
- **At your lookups.** Stet proves a function that takes closures only for those that it's passed, which is why `stet prove` says that the claims in `resolve` hold "only for the closures and arguments that this program passes". The two files above pass lookups that stand for any answer, and one type of failure, with any version and time. Your own closures and failure types aren't part of that proof. To have it checked on them, put a claim on your function that calls `resolve`. Nothing says that a lookup's answers are true to your files, or that it returns without a panic.
- **At the tables.** The proofs take each abbreviation's offset, which of them had another before 1970, the weekdays' names and which words can't begin an author as given. Whether an abbreviation has a meaning that the tz database, git and PostgreSQL all lack is a judgment, which nothing checks.
- **At a line that's in none of the forms.** It's proved to be refused, as `:unknown_form` or `:missing_zone`, but not which.
- **At the values.** No proof covers the text that a `Resolution` or a `Refusal` prints.

## What's only tested
- The abbreviations' offsets. `Z`, `z` and `UT` are UTC, and each of the others has to be in the tz database, with no other offset from 1970 on. None may have another in git or PostgreSQL (dates/other_meanings.txt).
- Which abbreviations had another offset before 1970, against the tz database.
- The weekdays' names.
- Telling an author after a Unix date from a second zone, or a word such as `PM`.
- That a day alone is reported as `:missing_zone`, and any other line in none of the forms as `:unknown_form`. An abbreviation that isn't listed can't be told from an author's name there, or after a Unix date.
- The wording of every message (tests/messages.tests).
- Which file is named if several are the newest, and which two entries if a version has more than two.
- That each lookup is still declared `readonly`, so that one which writes a file doesn't compile (test/readonly.sh).
- The demo.
