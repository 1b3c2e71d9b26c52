# Notes

## Open questions
None.

## Rules that must always hold
1. My timestamp is never later than the current time that I supplied.
2. A date in the future is refused. It's never clamped, and never passed over for another source.
3. A date means just what it says. If its zone is missing or has several meanings, it's refused. The one exception is an entry that's a day alone, which is that whole day at the offset that I state, if I state one.
4. If my changelog's dates contradict its order, I get the first contradiction and no timestamp. They only contradict it where it can't be true.
5. My timestamp is the date of the source that the record names, and an entry that decides is my version's and isn't later than its tag.
6. The same answers from the lookup give me the same result, and the lookup can't change my sources.
7. A refusal gives a true reason, and names the right sources and dates. So does the message in my log.
8. If my changelog has any entries, my files' times never change my answer.
9. My timestamp is never negative.
10. If none of my entries is a day alone, the offset that I state never changes my answer.
11. Reading my changelog never loses an entry, or gives one another's version or date.
12. If my changelog's text isn't blank, my files' times never change my answer.

## Other rules
- An entry that's dated after its tag is refused, even by a second. A tag may be any amount later than its entry.
- One unreadable, future or misplaced date, anywhere in the changelog, blocks every version.
- A day alone is in the future, later than its tag or before 1970 if its first second is. That second is its timestamp, and the one that a refusal gives.
- Text that isn't blank but has no entry is refused, even with a tag. So is a Markdown fence that's never closed.
- If the version isn't found in a text, and an entry there has no version, the release is refused even with a tag. An entry that the caller makes may have an empty version, which is matched like any other.
- Fractions of a second are dropped before times are compared.
- `23:59:60` and `24:00:00` are refused, as no such time.
- Entries with the same date are in order.
- If several files are the newest, the first is named. If a version has more than two entries, its first and last are named.
- A weekday has to be a weekday's name, but isn't compared with the date. Real changelogs get it wrong, and it changes no timestamp.
- What follows a Unix date's year is skipped as its author, unless the first word is an offset, a listed abbreviation, `AM`, `PM` or `DST`. Then the line is refused, even if its two zones agree. An offset or an abbreviation counts in round or square brackets too, or before a comma.
- A year has four digits, and an hour has two.
- `-0000` is UTC, as RFC 5322 says.
- `EST`, `PST` and the like are refused even in a mail date, where RFC 5322 gives them a meaning, since the writer may have meant another.
