# Reviews

## 2027-01-08, of 55fe701
I found two bugs. Neither is in the shortened range ends. `book`, `textbook` and `verses` below are the outlines in tests/outlines.tests.

### Bugs
**1. A repeated chapter with no comma gives another part, with no flag.**
- Input: `book().expand("Chapter 3 Section 3.2")`, with no contents, or with contents that have both 3.2 and 3.3.2.
- Right: 3.2, as `Chapter 3, Section 3.2` gives, or at least a flag or a refusal. The "Section 3.2" fits two levels, and NOTES.md's rule 2 says "I never get a guess without being told". The comma can be left out elsewhere: `Chapter 3 Section 2` is 3.2.
- Got: 3.3.2, unflagged. `Chapter 3 Sections 3.1 and 3.2` likewise begins with an unflagged 3.3.1. `Chapter 3 Section 4.2` is an unflagged 3.4.2, though it's flagged with a comma. If the contents have 3.2 but no 3.3.2, the first text is refused as not in the contents.

**2. A space before the comma adds a whole chapter.**
- Input: `book().expand("Chapter 3 , Section 2")`, with a plain or a non-breaking space.
- Right: 3.2 alone. NOTES.md says that a comma and the next level's label go on with the same path. `Chapter 3, Section 2` and `Chapter 3 , Section 3.2` both give just 3.2.
- Got: 3 and 3.2, unflagged. In `textbook`, `Part II , Chapter 3` likewise gives all of Part II, and then its Chapter 3.

### For the owner to decide
These follow the ticket or NOTES.md, but could hurt a user.
- **The open question also touches ends that are written in full.** In `book` with no contents, `3.12.1–3.13` and `3.12.1–4.2` used to end at 3.13 and 4.2, unflagged. Now they're flagged, and the `path` is 3.13.13 or 3.14.2, which is what `paths_of` goes by. Should a full path that runs forward win, or at least be the likeliest?
- **A backward range can turn into a forward one, unflagged.** In `book`, `3.10.1–3.9` used to be refused, and now ends at 3.13.9.
- **A shallower end isn't shortened, so it can be taken for a chapter.** In `verses`, `3:16b–8` runs to chapter 8, unflagged. With 30 verses to a chapter and two halves to a verse, it expands to 329 parts. `3:16–8` ends at 3:18, flagged, and so does `3:16b–18`. Should it be flagged too?
- **At the search's limit, a good choice is called a bad one.** In `verses`, take `1:500, 51, v. 500, 52, v. 500` and so on up to 150, which is 1,256 bytes. Choosing 1:500 for the last item fails with `:bad_choice`. It's accepted if the hundred numbers before it are chosen too. Should giving up have an error of its own?

### What I tried
All of it went through a caller that isn't committed.
- About 200 citations by hand, in the styles of statutes, contracts, books and verses: the edges of shortening, and shortening with hyphens, skips, labels, repeats and contents.
- 6.7 million random lists on random outlines of two to five levels, with and without optional levels and contents, and 1.1 million readings of them with choices. No choice changed a citation that had neither a flag nor the mark. None of 155,000 shortened ends was read otherwise with its number written out, unless that text was flagged.
- 1.7 million lists of paths through `compress`. It never failed with `:no_clear_spelling`, or without an optional level. With contents, each path that it named was written like another part.
- Large input. Lists of 2 MB take 2 to 8 s, and time grows in step with size. Long runs of spaces, zeros or prose, contents of 200,000 parts and a range of a million paths take about a second or less. Compressing 30,000 paths at a level that lists 60,000 numerals takes 4 s.
- slow/importer.sh passes. I didn't run the gate.

## 2027-01-08, a second review, of 2b36c13
I found two more bugs. The code hasn't changed since the review above, so its two are still open. `book`, `code` and `deed` are the outlines in tests/outlines.tests.

### Bugs
**1. A labeled level lasts past another label, and hides a reading.**
- Input: three levels, with no contents. They're digits written with the label Article, optional digits written with the label Section, and small letters in parentheses with the label "paragraph". Expand `Article 7, Section 2 and paragraph 8(a)`.
- Right: a flag on "paragraph 8(a)", which fits both Article 8(a) and Article 7, Section 8(a). It's flagged between those two after `Article 7, Section 2(b)`. README.md says that a labeled level only "lasts until another label", and NOTES.md's rule 2 says "I never get a guess without being told".
- Got: Article 7, Section 8(a), unflagged. Choosing Article 8(a) at byte 25 fails with `:bad_choice`. If the contents have Article 8(a) and not the other, the text is refused as not in the contents.
- It doesn't take an optional level. Make `book`'s first level `:labeled`, and `Chapter 3 and Section 2.1` gives an unflagged 2.1, or is refused if the contents have only 3.2.1. In `book` itself, that item is flagged between 3.2.1 and 2.1, and those contents settle it.

**2. `compress` fails on the spec's own range, where letters are optional.**
- Input: `deed([1, 2])` with no contents, and `compress([[4, 2, 1], [4, 2, 2], [4, 2, 3]])`.
- Right: `4.2(a)–(c)`, which the same outline expands to just those paths, unflagged. README.md says that `compress` lets "a range" tell apart parts that are written alike, and NOTES.md says that it makes a range of three or more parts in a row.
- Got: `:written_alike([4, 2, 3])`. The paths of `4.2(a)–(d)`, `4.2(a)–(i)` and `7(a)–(c)` fail too, though those of `4.2(a)–(e)` compress to that text.
- With no optional level, such a run is just left long. Where paths look like (a)(i), the paths of `(a)–(c)` become `(a), (b); (c)`, and those of `(a)–(m)` become 13 items. A test in tests/compress.tests expects `(1); (2); (3)` because "no spelling of its end is clear", but `(1)–(1000)` expands there unflagged.

### For the owner to decide
These follow README.md or NOTES.md, but could hurt a user.
- **Repeating a label makes a plain list doubtful.** In `book`, `3.2 and 3.5` is clear, but `expand` refuses `Section 3.2 and Section 3.5` as ambiguous, and its likeliest reading is 3.3.5. That can also hide a slip with no flag. The backward `Section 3.2 to Section 3.1` ends at 3.3.1, and `Section 3.1, Section 6.2` gives 3.6.2 if the contents have that and no 6.2. Without the labels, both are refused. Should a label stop plain numbers from going deeper?
- **A semicolon sends an item to the top level, unflagged.** Where paths look like II.A, `II.A; B; C; D` ends with parts 100 and 500. Where they look like (a)(i), `(a)(i); (ii); (iii); (iv); and (v)` ends with the letter v, and `(a)(iv); (v)` is refused even if the contents have only the numeral. It also beats a labeled level, so `Title 26, §§ 501; 502; 503` ends with Titles 502 and 503. Should these be flagged?
- **A labeled level can swallow the next top-level number.** With Title and § both written with their labels, `Title 42, § 1983 and 28, § 1331` is §§ 1983, 28 and 1331 of Title 42, unflagged.
- **A comma within a number splits it.** In `code`, `§§ 1,200–1,205` expands to 1, 200, 201 and 205, unflagged.
- **An en dash within a part's number can make a shortened range.** Where paths look like 2000e-2(a), and the two middle levels are optional, `§ 2000e–2(a)` is the range from 2000e to 2002(a), unflagged. Statutes are often typeset that way.

### What I tried
All of it went through a caller that isn't committed. I left shortened ends and long inputs mostly to the review above.
- About 200 citations by hand, in outlines of up to twelve levels that mix labeled, optional, hyphenated and attached ones.
- 285,000 pairs of items written from known paths, to see whether those paths could be chosen. That found bug 1.
- 74,000 runs of siblings, comparing `compress` with the range written by hand. It wrote out or refused about 330 that have a clear range, as in bug 2.
- 720,000 lists through `compress`, mostly with labels that are spelled like numerals, or with odd listed numerals. None failed with `:no_clear_spelling`, or without an optional level.
- 158,000 lists, each read again with other spaces and links, with a final full stop, with contents, after another citation, and with its own readings and each alternative chosen. No unmarked citation moved, and no alternative was called a bad choice. Only two changes mattered. A citation in front can change which flagged reading is the likeliest. A space before brackets makes a numeral into a label that's spelled like it, as NOTES.md says.
- 80,000 choices in one list take 1.5 s, and repeats through twelve levels take no time. README.md's three programs print what it says, and the demo works. I didn't run the gate.
