# Notes

## Open questions
None.

## Rules that must always hold
1. An item inherits only the levels above the one it states, and takes them from the item just before it. It inherits a skip like a number, and never drops a number.
2. A marker that fits two levels is flagged. I never get a guess without being told.
3. With a table of contents, a range gives me exactly the parts that exist in it, in order. It leaves nothing out and covers nothing twice: each part in it that has no subparts is listed, or lies in one listed part.
4. Compressed text always reads back as the same paths, in the same order, with nothing flagged, also where a part is followed by its own subpart. If two parts are written alike and no such text is found, compressing fails and names the path. It never crashes.
5. A span points at the very text that its path was read from.
6. No text crashes the parser, and none is skipped: what can't be read is refused, with its place.
7. A choice is never overruled or ignored.
8. A citation with neither a flag nor the mark has the same path, whichever readings I choose for the flagged items before it, so long as the text can still be read.
9. No path that I'm given, even as an alternative, ends in a skip or skips a level that isn't optional.
10. The rules for skips change nothing in an outline that has no optional level.
11. A range that's read with a shortened end covers just the parts that it would with that number written out.
12. The rules for shortened ends change nothing in a text with no dash, hyphen or word for a range.
13. Spaces before or after a comma never change a list's paths, flags or marks, or whether it's refused.

## Other rules
- The whole text has to be a list. References aren't picked out of prose. A blank text is an empty list, and a list may end with a full stop.
- Case matters in numerals, but not in labels or linking words. Leading zeros don't matter, and nor does whether a hyphen is plain, typeset (U+2010) or non-breaking (U+2011).
- Digits count from 0, letters stop at z, and roman numerals stop at 3999 and have to be in their standard spelling.
- The 7 in "4.2(a)–(c), (f) and 7" is read as 7 and flagged with 4.7, unless a table of contents has only one of the two.
- Where paths look like 4.2(a) and no level is optional, 7(a) is refused at the start of a list, and after 4.2 it means 4.7(a).
- A label belongs to one level. In front of several markers it may name any of their levels, as in "paragraph 4.2(a)", but not one that they skip. It can stand in for brackets, as in "paragraph c".
- A comma and the next level's label go on with the same path, so "Chapter 3, Section 2" is one part. They may pass over optional levels. But where the label's markers can also begin at a higher level, and don't repeat the part, as in "Chapter 3, Section 4.2", the comma can end the item. If both fit, the item is flagged.
- A repeat doesn't settle the level of its first half. In "3.1, 2, Subsection 3.2.1" the second citation is 3.2.1, flagged with chapter 2.
- If the markers can repeat more or less of the part, as in "3.3, clause 3.3.1", plain numbers repeat the whole path. Where no such rule settles it, the citation is flagged.
- Where a label's markers repeat only the end of a part, and could also be a different full path, the first citation is flagged between the part and the joined path. That full path only counts if it could follow the part, and is in the table of contents if there is one.
- Plain numbers go as deep as the last one that's written, counting the skips above it. So a skip on the way to brackets, as in "4.2, 3(a)" where 4.2.1 is optional, doesn't take them deeper.
- Plain numbers go deeper if one of them is at a level that the item before them skips. Passing over that level, as that item does, isn't going deeper.
- A label's markers count as a full path whatever comes after them, be it brackets, another label, or a hyphen that would then be a dash. So where paths look like 1.2.3-4, "3.1 and Section 3.2-3" ends with a range, as it does with no label. The contents have no say in that.
- A repeat's halves may have a comma, spaces or nothing between them, but no "and". A repeat never turns a hyphen that can separate two levels into a dash.
- Markers aren't a repeat if another label comes next, with no comma, and couldn't follow one. Where an item is below a subsection, "Chapter 3 Section 3.2 item 5" is 3.3.2.5.
- A label that's spelled like a numeral needs a space after it: "v. 2" has a label, and "v.2" is a path.
- Where a hyphen can separate two levels, it does, and isn't a range's dash. It can't if what follows isn't the rest of a path, as in "1.2-1.5" where paths look like 1.2-3. Nor can it if a semicolon, a labeled level or the rule that plain numbers don't go deeper prefers a level where it's no separator.
- So the "5-9" in "2-1, 5-9" is the part 5-9, unflagged. The range from 2-5 to 2-9 needs another dash, or spaces. So does the range from 5 to 7, where paths look like 1.2-3 and the second level is optional.
- A range is refused if its ends are the same part, or one holds the other, since that's most likely a slip.
- A label of any level in front of a range's end keeps it from being shortened.
- A second half repeats a shortened end's whole number, as in "110–12, Section 112.3", and counts toward its depth.
- An end that would be too large for an Int isn't shortened.
- If the end of a range in digits is flagged, the likeliest reading is the one at its start's depth, so "3:1–4" ends at 3:4.
- A list is refused at the furthest item that any choice among its flagged readings reaches. The search gives up after 10,000 steps plus one for each byte, so a list with more readings than that may be refused although one would work. A comma and any spaces around it count as two bytes.
- A flagged item with no choice gives way to a later choice, and stays flagged. Choosing 3:7 in "3:1, 5, 7" makes the 5 a verse. That search has the same limit.
- A bad choice is refused with the span of the item that it falls in. If it's outside every item, or two choices at one byte differ, the span may be an empty one at that character or at the text's end. The same choice twice counts once.
- A table of contents is sorted by number, whatever order it's given in. A level that runs 4, 4A, 5 lists its markers in that order.
- A range lists the parts at the depth of its deeper end, and any shallower part in between that has no subparts. An end's depth counts its skips, and where parts skip the level at that depth, the first ones below it are listed. So it never holds both a part and its parent.
- With a table of contents, a part that it lacks is refused, even as a range's end.
- Compressing makes a range of three or more parts in a row, with both ends at one depth. It doesn't drop a separator where a level above has the same kind of numeral, so it writes "4.2–4.5" and not "4.2–5". It writes a run out part by part if its end could also be read as a shortened one that runs forward.
- Where two parts are written alike, compressing lets a range's end settle its start, as in "4.2(i)–(iii)", or else tries a label, as in "paragraph 4.2(i)". If only a parent is written like another part, it may drop a comma within the path, as in "4.2 item 5". If none of those settles a range's start, it tries a longer end. It doesn't try a range of two parts. Parts that differ only in leading zeros count as written alike.
- A caller can prove `claim never panics` and `claim terminates`. Its own `must not panic` or `must terminate` line needn't pass.
