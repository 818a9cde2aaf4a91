# Reviews

## 2027-01-08, of 55fe701
I found two bugs. Neither is in the shortened range ends. `book`, `textbook` and `verses` below are the outlines in tests/outlines.tests.

### Bugs
**1. A repeated chapter with no comma gives another part, with no flag.**
- Input: `book().expand("Chapter 3 Section 3.2")`, with no contents, or with contents that have both 3.2 and 3.3.2.
- Right: 3.2, as `Chapter 3, Section 3.2` gives, or at least a flag or a refusal. The "Section 3.2" fits two levels, and NOTES.md's rule 2 says "I never get a guess without being told". The comma can be left out elsewhere: `Chapter 3 Section 2` is 3.2.
- Got: 3.3.2, unflagged. `Chapter 3 Sections 3.1 and 3.2` likewise begins with an unflagged 3.3.1. `Chapter 3 Section 4.2` is an unflagged 3.4.2, though it's flagged with a comma. If the contents have 3.2 but no 3.3.2, the first text is refused as not in the contents.

**2. A space before the comma adds a whole chapter.**
- Input: `book().expand("Chapter 3 , Section 2")`, with a plain or a non-breaking space.
- Right: 3.2 alone. NOTES.md says that a comma and the next level's label go on with the same path. `Chapter 3, Section 2` and `Chapter 3 , Section 3.2` both give just 3.2.
- Got: 3 and 3.2, unflagged. In `textbook`, `Part II , Chapter 3` likewise gives all of Part II, and then its Chapter 3.

### For the owner to decide
These follow the ticket or NOTES.md, but could hurt a user.
- **The open question also touches ends that are written in full.** In `book` with no contents, `3.12.1–3.13` and `3.12.1–4.2` used to end at 3.13 and 4.2, unflagged. Now they're flagged, and the `path` is 3.13.13 or 3.14.2, which is what `paths_of` goes by. Should a full path that runs forward win, or at least be the likeliest?
- **A backward range can turn into a forward one, unflagged.** In `book`, `3.10.1–3.9` used to be refused, and now ends at 3.13.9.
- **A shallower end isn't shortened, so it can be taken for a chapter.** In `verses`, `3:16b–8` runs to chapter 8, unflagged. With 30 verses to a chapter and two halves to a verse, it expands to 329 parts. `3:16–8` ends at 3:18, flagged, and so does `3:16b–18`. Should it be flagged too?
- **At the search's limit, a good choice is called a bad one.** In `verses`, take `1:500, 51, v. 500, 52, v. 500` and so on up to 150, which is 1,256 bytes. Choosing 1:500 for the last item fails with `:bad_choice`. It's accepted if the hundred numbers before it are chosen too. Should giving up have an error of its own?

### What I tried
All of it went through a caller that isn't committed.
- About 200 citations by hand, in the styles of statutes, contracts, books and verses: the edges of shortening, and shortening with hyphens, skips, labels, repeats and contents.
- 6.7 million random lists on random outlines of two to five levels, with and without optional levels and contents, and 1.1 million readings of them with choices. No choice changed a citation that had neither a flag nor the mark. None of 155,000 shortened ends was read otherwise with its number written out, unless that text was flagged.
- 1.7 million lists of paths through `compress`. It never failed with `:no_clear_spelling`, or without an optional level. With contents, each path that it named was written like another part.
- Large input. Lists of 2 MB take 2 to 8 s, and time grows in step with size. Long runs of spaces, zeros or prose, contents of 200,000 parts and a range of a million paths take about a second or less. Compressing 30,000 paths at a level that lists 60,000 numerals takes 4 s.
- slow/importer.sh passes. I didn't run the gate.
