# Notes

## Open questions
- **May a damaged Debian heading be read more strictly than the demo did?** The demo skipped it, so an entry with no trailer above it got the wrong date, and one that also lacked its own trailer was lost. That breaks rule 11, so a line with no indent and no `#` that has a digit and then `urgency=` now starts an entry with no version. A heading that's indented, or that has lost its `urgency=` too, is still skipped as the entry's text. The alternative is to refuse every line with no indent that isn't a heading, which would also refuse the old notes at the end of many real changelogs.

## Rules that must always hold
1. My timestamp is never later than the current time that I supplied.
2. A date in the future is refused. It's never clamped, and never passed over for another source.
3. A date means just what it says. If its zone is missing or has several meanings, it's refused. The one exception is an entry that's a day alone, which is that whole day at the offset that I state, if I state one.
4. If my changelog's dates contradict its order, I get the first contradiction and no timestamp. They only contradict it where it can't be true.
5. My timestamp is the date of the source that the record names, and an entry that decides is my version's and isn't later than its tag.
6. The same answers from the lookup give me the same result, and the lookup can't change my sources.
7. A refusal gives a true reason, and names the right sources and dates. So does the message in my log.
8. If my changelog has any entries, my files' times never change my answer.
9. My timestamp is never negative.
10. If none of my entries is a day alone, the offset that I state never changes my answer.
11. Reading my changelog never loses an entry, or gives one another's version or date.
12. If my changelog's text isn't blank, my files' times never change my answer.

## Other rules
- An entry that's dated after its tag is refused, even by a second. A tag may be any amount later than its entry.
- One unreadable, future or misplaced date, anywhere in the changelog, blocks every version.
- An entry that the caller makes may have an empty version, which is matched like any other. An entry with no version in a text never matches.
- In a date line, a day alone may be followed by an author who has an address. After RPM's `*` the author needs none, but the line is refused if it has a time, if the author starts with a digit or a zone, or if a zone follows a number.
- The last word of an RPM line isn't its version if it's part of the date, as the year is when there's no author.
- `%changelog` only counts on a line of its own, in lower case and with no indent. If there are several, the first counts.
- A Markdown link may be `(address)` or `[reference]`, directly after the version's bracket. A version whose bracket isn't closed counts as no version.
- Fences follow CommonMark. One may be indented by up to three columns, have more than three backticks, and name a language. It's closed by a line of at least as many backticks and nothing else. One that starts a list's item has to be closed before the next line with no indent.
- Fractions of a second are dropped before times are compared.
- `23:59:60` and `24:00:00` are refused, as no such time.
- Entries with the same date are in order.
- If several files are the newest, the first is named. If a version has more than two entries, its first and last are named.
- A weekday has to be a weekday's name, but isn't compared with the date. Real changelogs get it wrong, and it changes no timestamp.
- What follows a Unix date's year is skipped as its author, unless the first word is an offset, a listed abbreviation, `AM`, `PM` or `DST`. Then the line is refused, even if its two zones agree. An offset or an abbreviation counts in round or square brackets too, or before a comma.
- A year has four digits, and an hour has two.
- `-0000` is UTC, as RFC 5322 says.
- `EST`, `PST` and the like are refused even in a mail date, where RFC 5322 gives them a meaning, since the writer may have meant another.
