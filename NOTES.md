# Notes

## Rules that must always hold
1. My timestamp is never negative, and never later than the current time that I supplied.
2. A date in the future is refused. It's never clamped, and never passed over for another source. That holds in old history too, if the date can be read.
3. A date means just what it says. If its zone is missing or has several meanings, it's refused. The one exception is an entry that's a day alone, which is that whole day at the offset that I state, if I state one. If no entry is a day alone, that offset never changes my answer. An entry that's left out as old history doesn't block me if its date can't be read.
4. If my changelog's dates contradict its order, I get the first contradiction and no timestamp. They only contradict it where it can't be true. Entries that are left out as old history don't count.
5. My timestamp is the date of the source that the record names, and an entry that decides is my version's and isn't later than its tag.
6. The same answers from the lookup give me the same result, and the lookup can't change my sources.
7. A refusal gives a true reason, and names the right sources and dates. So does the message in my log.
8. If my changelog has any entries, even if all are left out, or its text isn't blank, my files' times never change my answer.
9. Reading my changelog never loses an entry, or gives one another's version or date. The limits are a heading that's too damaged to recognize or in another shape, and a block of code that's left open outside a list. README.md describes them. A block in a list's item never hides an entry that comes after the item.
10. Entries are only left out if I name a version that has an entry. Then its top entry and all below it are, unless the version that I'm building is among them. The record names the first, and if none is left out, my answer is the same as with no name. If my release resolves with no name, it gets the same timestamp with any.
11. The tag never decides for a version that a line of my changelog's text names.
12. My answer is the same whether my lines end in LF, CRLF or CR.

## Other rules
- An entry that the caller makes may have an empty version, which is matched like any other. An entry with no version in a text never matches, as the release's version or as the start of old history.
- In a date line, a day alone may be followed by an author who has an address. After RPM's `*` the author needs none, but the line is refused if it has a time, if the author starts with a digit or a zone, or if a zone follows a number.
- The last word of an RPM line isn't its version if it's part of the date, as the year is when there's no author.
- `%changelog` only counts on a line of its own, in lower case and with no indent. If there are several, the first counts.
- A Markdown link may be `(address)` or `[reference]`, directly after the version's bracket. A version whose bracket isn't closed counts as no version.
- Fractions of a second are dropped before times are compared.
- `23:59:60` and `24:00:00` are refused, as no such time.
- If several files are the newest, the first is named. If a version has more than two entries, its first and last are named.
- A weekday has to be a weekday's name, but isn't compared with the date. Real changelogs get it wrong, and it changes no timestamp.
- A year has four digits, and an hour has two.
- `-0000` is UTC, as RFC 5322 says.
- `EST`, `PST` and the like are refused even in a mail date, where RFC 5322 gives them a meaning, since the writer may have meant another.
