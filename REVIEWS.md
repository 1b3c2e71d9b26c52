# Reviews

## 2027-01-07, at 6c4f575
I found two bugs, both in Markdown fences inside a list's item. Each loses an entry without warning.

### What I tried
- 6,000 generated changelogs in the three formats against a model written in Python, with ties, days alone, offsets, tags, CRLF, flawed entries and names for old history. All agreed.
- 575 real Debian changelogs against `dpkg-parsechangelog`, with and without old history. No timestamp was wrong, and the only refusals were for order.
- About 70 hand-written headings and fences, with rustdoc as the judge of CommonMark, and the same changelog twice in one text.
- A caller that adds the package, with dates at the calendar's edges. Files that are tied, linked, missing, in the future or before 1970.
- A million entries in each format, a million ties, and lines of 5 to 10 MB. Each took under a second.

### Bugs
Save each input as CHANGELOG.md, build the demo as README.md says, and run:

    tmp/demo 1.1 CHANGELOG.md --format markdown --offset +00:00 --tag-date 2027-01-06T00:00:00Z

**1. A fence that's left open in a list's item hides the entries below it, up to the end of the next block of code.**

````markdown
## [Unreleased]
- Build with:
  ```sh
  make
## [1.1] - 2026-11-02
- Test with:
  ```sh
  make test
  ```
## [1.0] - 2026-06-01
````

- **Right answer:** a refusal for the fence on line 3, or else 1793577600 from 1.1's entry. NOTES.md says that reading never loses an entry (rule 11) and that fences follow CommonMark, where this block ends with its item and all three headings are headings. The same slip is refused if the fence starts the item's own line.
- **It did:** exit 0 with `1799193600, from the tag; the changelog has no entry for this version`. With no tag it refuses, and names 1.0 as the top entry.
- The hidden entry escapes the other rules too. Dated 2062-11-02, it still gives the tag's date (rule 2). Dated 2025-11-02, which contradicts 1.0, version 1.0 still resolves (rule 4).

**2. A block that's properly closed does the same, if it opens four columns in and closes further left.**

````markdown
## [1.2] - 2027-01-05
- Build with:
    ```sh
    make
  ```
## [1.1] - 2026-11-02
```sh
make test
```
## [1.0] - 2026-06-01
````

- **Right answer:** 1793577600 from 1.1's entry, by the same rules. This is valid CommonMark with both blocks closed, since an indent in an item counts from the item's text.
- **It did:** exit 0 with `1799193600, from the tag; the changelog has no entry for this version`, and the hidden entry escapes rules 2 and 4 as above. Given only the first five lines, version 1.2 is refused with `the fence on line 5 of the changelog is never closed`, though that line closes one.
- An entry is also lost after a block that quotes a line of three backticks, if a later block follows. I saw it with that line indented by a tab, and by four spaces in a block that's indented by two. In CommonMark neither closes the block.

### For the owner to decide
I saw each of these. They follow README.md, NOTES.md or a ticket, or need unusual input, but they could hurt a user.
1. **Should the tag decide when the release's heading is there, but isn't read as its entry?** For version 1.2, `### [1.2](link) (2027-01-05)`, `## Version 1.2 - …`, `## v1.2 - …`, `## **1.2** - …` and an indented `## 1.2 - …` each give the tag's date, and the record says that there's no entry. So does RPM's `… - 1.2 - 1` for `1.2-1`. The tag isn't compared with any entry then, so one from 2020 is accepted for a release after 2026's.
2. **Should a forgotten closing fence outside a list be refused?** If a later block follows, its end closes the first, and the entries between are lost. CommonMark reads it that way too, but rule 11 says that no entry is lost.
3. **Should `~~~` blocks and HTML comments be skipped?** A sample or a commented-out draft `## 1.2 - 2027-01-05` in one decides the timestamp. A line of backticks in a `~~~` block hides the entries down to the end of the next block.
4. **Should old history hide a release's own entry that has no version?** With `* Mon Jun 01 2026 Ann` left out, rebuilding that release gives the tag's date. With no name it's refused.
5. **Should the release's entry be compared with the first one that's left out?** With `## 1.2 - 2026-01-05` (a slip for 2027) above `## 1.1 - 2026-11-02`, and old history from 1.1, the mistyped year is stamped. A user who always names the previous release has no check on order.
6. **Should a future date in old history block a release?** This is NOTES.md's open question. Today `2062-11-02` does at a stated offset, but `2062-11-02 09:00 EST` doesn't, since it can't be read. Rule 2 doesn't mention that.
7. **Should a Debian entry with no trailer take the date of one whose heading is indented?** It does, and resolves with that wrong date. The last ticket accepts this.
8. **Should a second zone in odd punctuation be refused?** `09:30:00 UTC 2027 (PM) Ann` and `09:30:00 UTC 2027 EST. Ann` are read as 09:30 UTC. An earlier ticket accepts this.
9. **Should lines that end in a lone CR be refused?** Such an RPM text is one entry. If it ends with the heading of 1.1-1, that version gets the top entry's date, against rule 11.
