# Reviews

## 2027-01-07, at 6c4f575
I found two bugs, both in Markdown fences inside a list's item. Each loses an entry without warning.

### What I tried
- 6,000 generated changelogs in the three formats against a model written in Python, with ties, days alone, offsets, tags, CRLF, flawed entries and names for old history. All agreed.
- 575 real Debian changelogs against `dpkg-parsechangelog`, with and without old history. No timestamp was wrong, and the only refusals were for order.
- About 70 hand-written headings and fences, with rustdoc as the judge of CommonMark, and the same changelog twice in one text.
- A caller that adds the package, with dates at the calendar's edges. Files that are tied, linked, missing, in the future or before 1970.
- A million entries in each format, a million ties, and lines of 5 to 10 MB. Each took under a second.

### Bugs
Save each input as CHANGELOG.md, build the demo as README.md says, and run:

    tmp/demo 1.1 CHANGELOG.md --format markdown --offset +00:00 --tag-date 2027-01-06T00:00:00Z

**1. A fence that's left open in a list's item hides the entries below it, up to the end of the next block of code.**

````markdown
## [Unreleased]
- Build with:
  ```sh
  make
## [1.1] - 2026-11-02
- Test with:
  ```sh
  make test
  ```
## [1.0] - 2026-06-01
````

- **Right answer:** a refusal for the fence on line 3, or else 1793577600 from 1.1's entry. NOTES.md says that reading never loses an entry (rule 11) and that fences follow CommonMark, where this block ends with its item and all three headings are headings. The same slip is refused if the fence starts the item's own line.
- **It did:** exit 0 with `1799193600, from the tag; the changelog has no entry for this version`. With no tag it refuses, and names 1.0 as the top entry.
- The hidden entry escapes the other rules too. Dated 2062-11-02, it still gives the tag's date (rule 2). Dated 2025-11-02, which contradicts 1.0, version 1.0 still resolves (rule 4).

**2. A block that's properly closed does the same, if it opens four columns in and closes further left.**

````markdown
## [1.2] - 2027-01-05
- Build with:
    ```sh
    make
  ```
## [1.1] - 2026-11-02
```sh
make test
```
## [1.0] - 2026-06-01
````

- **Right answer:** 1793577600 from 1.1's entry, by the same rules. This is valid CommonMark with both blocks closed, since an indent in an item counts from the item's text.
- **It did:** exit 0 with `1799193600, from the tag; the changelog has no entry for this version`, and the hidden entry escapes rules 2 and 4 as above. Given only the first five lines, version 1.2 is refused with `the fence on line 5 of the changelog is never closed`, though that line closes one.
- An entry is also lost after a block that quotes a line of three backticks, if a later block follows. I saw it with that line indented by a tab, and by four spaces in a block that's indented by two. In CommonMark neither closes the block.

### For the owner to decide
I saw each of these. They follow README.md, NOTES.md or a ticket, or need unusual input, but they could hurt a user.
1. **Should the tag decide when the release's heading is there, but isn't read as its entry?** For version 1.2, `### [1.2](link) (2027-01-05)`, `## Version 1.2 - …`, `## v1.2 - …`, `## **1.2** - …` and an indented `## 1.2 - …` each give the tag's date, and the record says that there's no entry. So does RPM's `… - 1.2 - 1` for `1.2-1`. The tag isn't compared with any entry then, so one from 2020 is accepted for a release after 2026's.
2. **Should a forgotten closing fence outside a list be refused?** If a later block follows, its end closes the first, and the entries between are lost. CommonMark reads it that way too, but rule 11 says that no entry is lost.
3. **Should `~~~` blocks and HTML comments be skipped?** A sample or a commented-out draft `## 1.2 - 2027-01-05` in one decides the timestamp. A line of backticks in a `~~~` block hides the entries down to the end of the next block.
4. **Should old history hide a release's own entry that has no version?** With `* Mon Jun 01 2026 Ann` left out, rebuilding that release gives the tag's date. With no name it's refused.
5. **Should the release's entry be compared with the first one that's left out?** With `## 1.2 - 2026-01-05` (a slip for 2027) above `## 1.1 - 2026-11-02`, and old history from 1.1, the mistyped year is stamped. A user who always names the previous release has no check on order.
6. **Should a future date in old history block a release?** This is NOTES.md's open question. Today `2062-11-02` does at a stated offset, but `2062-11-02 09:00 EST` doesn't, since it can't be read. Rule 2 doesn't mention that.
7. **Should a Debian entry with no trailer take the date of one whose heading is indented?** It does, and resolves with that wrong date. The last ticket accepts this.
8. **Should a second zone in odd punctuation be refused?** `09:30:00 UTC 2027 (PM) Ann` and `09:30:00 UTC 2027 EST. Ann` are read as 09:30 UTC. An earlier ticket accepts this.
9. **Should lines that end in a lone CR be refused?** Such an RPM text is one entry. If it ends with the heading of 1.1-1, that version gets the top entry's date, against rule 11.

## 2027-01-07, at 1c62e25
I found four small bugs. Three refuse a good changelog, and one gives a misleading reason. None gives a wrong timestamp. The code hasn't changed since the review above, so its two bugs are still open, and are worse than these.

### What I tried
- 455,240 dates that GNU `date` printed from known instants, in 599 zones and 19 layouts, including 12-hour clocks and two zones. Each gave its instant or was refused.
- 36 real changelogs with `## ` headings. None gave a wrong date or fell back on the tag. 28 were refused, most of them Node.js's, whose headings have another shape.
- About 90 hand-written inputs: Debian comments and trailers, RPM authors and versions, Markdown links, invisible characters and control characters.
- A changelog in each format cut short at every byte, and one read from a pipe.
- README.md's two programs, and a caller that proves a claim of its own about `resolve`.
- A `resolve` inside a lookup, tags as git prints them, files within a second of now, and clocks just before 1970 and after 9999.
- A million files, and a million entries with the version and the name for old history each varied. Each call took under half a second.

### Bugs
Save each input as `log`, and build the demo as README.md says.

**1. An RPM version such as `1:17-1` is taken for a time, and blocks every release.**

    * Tue Jan 05 2027 Ann Lee <ann@example.org> - 1:18-1
    * Mon Nov 02 2026 Ann Lee <ann@example.org> [1:17-1]

- **Run:** `tmp/demo 1:18-1 log --format rpm --offset +00:00`
- **Right answer:** 1799107200, as it gives with `[1:7-1]`. Entry 2 has a day, an author and no version, and by NOTES.md such a line is only refused for a time, a zone or an author that starts with a digit.
- **It did:** exit 1 with `can't use the date of changelog entry 2 (): it isn't in a known form`. So it does for `-1:17-1` and `- 1:17-1 (rebuild)`.
- An entry that the caller makes is refused even in the usual spelling. At +00:00, `resolve` fails with `:unknown_form` for the date line `* Tue Jan 05 2027 Ann Lee <ann@example.org> - 1:17-1`, though it gives 1799107200 with `1:1.7-1` or `1:170-1`.

**2. A comment in a Debian changelog is taken for an entry, and blocks every release.** Put this line above the text of demo/changelog:

    # (c) 2026 Ann Lee; see debian/copyright

- **Run:** `tmp/demo 1.1-1 log`
- **Right answer:** 1793608200, as `dpkg-parsechangelog` gives with no warning. The line isn't a heading of README.md's shape, or a damaged one, which has `urgency=` and doesn't start with `#`.
- **It did:** exit 1 with `can't use the date of changelog entry 1 (c): it isn't in a known form`. So it does with the comment in `/* */`, or at the end of the file, as entry 3. With a comma for the semicolon it resolves.

**3. A Markdown heading loses its date if its link has a title with round brackets, or a tab after it.**

    ## [1.2](https://example.org/1.2 "One (final) fix") - 2027-01-05

- **Run:** `tmp/demo 1.2 log --format markdown --offset +00:00`
- **Right answer:** 1799107200. README.md says that a link may follow the version, and this is a valid one.
- **It did:** exit 1 with `can't use the date of changelog entry 1 (1.2): it isn't in a known form`. So it does for a plain link with a tab before the dash, though a tab there is accepted with no link.

**4. A misspelled day is blamed on its zone, even when the offset is stated.**

    ## 1.2 - 5th January 2027

- **Run:** `tmp/demo 1.2 log --format markdown --offset +00:00`
- **Right answer:** a refusal as `:unknown_form`, which README.md gives for a line that's in none of the forms and isn't a day alone. A day needs no zone here, and `5 January 2027` would resolve, so the user is sent to mend the wrong thing.
- **It did:** exit 1 with `can't use the date of changelog entry 1 (1.2): it has no time zone`. `Mid January 2027` gets the same, with or without an offset.

### For the owner to decide
I saw each of these. They follow README.md, NOTES.md or a ticket, or need unusual input. In the first four, the release's entry is in the text, but the tag decides and the record says that there's no entry, as in question 1 above.
1. **Should `# ` headings be read in Markdown?** Some generators write `# [1.1.0](link) (2026-11-02)` for a minor release and `## ` for a patch. Then patches get their entry's date, and minor releases their tag's.
2. **Should a byte order mark be ignored at the start of any line?** If a script puts a new entry in front of a file that starts with one, the heading after the mark is lost, in Markdown and in RPM. So is a heading with a tab or a no-break space after its `##`. All of them look like good headings in an editor.
3. **Should any last word that starts with a digit be an RPM version?** `… - 1.1-1 (bug 1234)` has the version `1234)`, and `… Ann 123@qq.com` has `123@qq.com`. So building 1.1-1 isn't refused, as it is when an entry has no version.
4. **Should RPM entries above the first `%changelog` line be refused?** They're skipped, as when a new entry is put at the top of a file that begins with that line.
5. **Should a day be refused if a zone is among its author's words?** `* Tue Jan 05 2027 Ann <a@x> +0900 - 1.2`, `2027-01-05 IDT <a@x>` and `## [1.2] - 2027-01-05 @ 9pm Tokyo` are each a day alone at the stated offset.
6. **Should an author's initial count as a zone?** `2027-01-05  Ann Z Lee  <ann@example.org>` is refused as in no known form, though NOTES.md lets an author with an address follow a day. `Jay Z` is accepted after RPM's `*`.
7. **Should a tag's date be refused if it has several lines?** If the first is a Unix date, the rest is skipped as its author, even a date in 2062. Two ISO dates are refused.
