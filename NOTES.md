# Notes
README.md explains the terms, and gives the main rules.

## Rules that must always hold
1. An item inherits only the levels above the one it states, and takes them from the item just before it. It inherits a skip like a number, and never drops a number.
2. A marker that fits two levels is flagged. I never get a guess without being told.
3. With a table of contents, a range gives me exactly the parts that exist in it, in order. It leaves nothing out and covers nothing twice: each part in it that has no subparts is listed, or lies in one listed part.
4. Compressed text always reads back as the same paths, in the same order, with nothing flagged, also where a part is followed by its own subpart. If two parts are written alike and no such text is found, compressing fails and names the path. It never crashes.
5. A span points at the very text that its path was read from.
6. No text crashes the parser, and none is skipped: what can't be read is refused, with its place.
7. A choice is never overruled or ignored.
8. A citation with neither a flag nor the mark has the same path, whichever readings I choose for the flagged items before it, so long as the text can still be read.
9. No path that I'm given, even as an alternative, ends in a skip or skips a level that isn't optional.
10. A range that's read with a shortened end covers just the parts that it would with that number written out.
11. Spaces before or after a comma never change a list's paths, flags or marks, or whether it's refused.
12. My own program can prove that its calls of this package never panic and always end, with no extra option, proof step or saved proof.

## Other rules
### Spelling
- The whole text has to be a list, so references aren't picked out of prose. A blank text is an empty list, and a list may end with a full stop.
- Case matters in numerals, but not in labels or linking words. Leading zeros don't matter. Digits count from 0, letters stop at z, and roman numerals stop at 3999 and need their standard spelling.
- A label belongs to one level. In front of several markers it may name any of their levels that they don't skip, as in "paragraph 4.2(a)". It can stand in for brackets, as in "paragraph c". One that's spelled like a numeral needs a space after it: "v. 2" has a label, and "v.2" is a path.

### Which level an item is at
- **Going deeper.** Plain numbers go deeper if one of them is at a level that the previous path lacks or skips, so "4.2(a), 4.3" ends with 4.3. Passing over a level doesn't count, even on the way to brackets. A label lets them go deeper, as in "Chapter 3 and Section 2", unless its markers can be a full path, as in "Section 3.2 and Section 3.5". Neither the contents nor what follows the markers has a say in that, be it brackets, a label or a hyphen that would then be a dash.
- **Hyphens.** A hyphen may be plain, U+2010 or U+2011. It separates two levels where it can, so the "5-9" in "2-1, 5-9" is a part, and a range there needs another dash or spaces. That holds across a skip, and in a repeat. It's a dash if what follows isn't the rest of a path, as in "1.2-1.5" where paths look like 1.2-3, or if a semicolon, a labeled level or the rule on going deeper prefers a level where it's no separator.
- **Commas.** A comma and the next level's label go on with the same path, so "Chapter 3, Section 2" is one part. If the label's markers can also begin at a higher level, and don't repeat the part, the comma can end the item too. So "Chapter 3, Section 4.2" is flagged between 3 and 3.4.2. With no comma, it's 3.4.2.
- **Repeats.** A second half has a deeper level's label, and markers that repeat the end of the part and then go deeper. Only a comma, spaces or nothing may come before it. The citation spans both halves, and inherits what the first does.
  - A repeat doesn't settle its first half's level, so "3.1, 2, Subsection 3.2.1" has 3.2.1, flagged with chapter 2.
  - If the markers can repeat more or less of the part, as in "3.3, clause 3.3.1", plain numbers repeat the whole path. Where no such rule settles it, the citation is flagged.
  - After a comma, markers that repeat only the end of the part may be a different full path, if that could follow the part and the contents don't lack it. "3.2, clause 2.1.5" is then flagged between 3.2 and 3.2.1.5. With no comma, the halves are never two items.
  - Markers aren't a repeat if another label comes next, with no comma, and couldn't follow one. Where an item is below a subsection, "Chapter 3 Section 3.2 item 5" is 3.3.2.5.
- **Skips.** The first and last levels can't be optional, nor one whose skip would run two markers together. Markers may pass over optional levels, and so may a comma and a label. It takes brackets or a label to begin where the previous path has no number, so "7(a), 8" never means 7.8. Even a full path is flagged if it fits in two ways, as the 7(a) in "4.2, 7(a)" is with 4.7(a). With no optional level, that item means 4.7(a), and is refused at the start of a list.

### Ranges
- A range is refused if its ends are the same part, or one holds the other, since that's most likely a slip.
- An end's depth counts its skips. Where parts skip the level at a range's depth, the first ones below it are listed, so "6.2–7.1" might be 6.2, 7(a), 7(b) and 7.1. 7(a) and 7.1 aren't siblings.
- A table of contents is sorted by number, whatever order it's given in. A level that runs 4, 4A, 5 lists its markers in that order.
- **Shortened ends.** The end's first marker takes the digits that it lacks from the front of the start's number at that level, as in "1961(b)–64(b)". The end's leading zeros count and the start's don't. Nothing is carried, so "1998–02" is refused.
  - An end isn't shortened after brackets or any level's label, at a level that lists its own numerals, or if it would be too large for an Int.
  - Its path has the whole number, and later items follow from that. Its span is what's written, and the digits don't count in `inherited`. It's flagged if it also fits another level, as "3:12–5" is between 3:15 and chapter 5.
  - A second half repeats the whole number, as in "110–12, Section 112.3", and counts toward the end's depth.

### Guesses, marks and choices
- **The likeliest reading** of a range's end in digits is at its start's depth, so "3:1–4" ends at 3:4. In a step forward, a skip counts as the number before 0, but a step down into the previous part passes over skips. Of two equal steps, the one that keeps the depth wins, then the one that begins higher, and then the one that skips later.
- A guess gives way, and stays flagged, if a later item or choice can't follow it. Choosing 3:7 in "3:1, 5, 7" makes the 5 a verse. A list is refused at the furthest item that any readings reach. In that search's limit, a comma and any spaces around it count as two bytes.
- **The mark** goes on each citation after a flagged or marked one, unless it's chosen or stands alone. It stands alone if it's a full path, no path before it could give its markers another reading that the contents allow, and no reading of the item before it could run on into it. So "; 7" and "Chapter 7" end the doubt. A range's end in plain digits doesn't stand alone if the flagged and marked citations just before it have a longer number, at its level or anywhere in their text, unless the contents have none so long at that level. So the 7:2 in "3:11, 12–7:2" is marked.
- A chosen citation has its own reading's span. A bad choice is refused with the span of the item that it falls in. If it's outside every item, or two choices at one byte differ, the span may be an empty one at that character or at the text's end. The same choice twice counts once.

### Compressing
- Three or more parts in a row make a range, with both ends at one depth, and two never do. An end is clear if only one of its readings runs forward, counting shortened ones. If no end is clear, the run is written out.
- A separator isn't dropped where a level above has the same kind of numeral, so it writes "4.2–4.5" and not "4.2–5".
- Where two parts are written alike, even but for leading zeros, it lets a range's end settle its start, as in "4.2(i)–(iii)", or else tries a label, as in "paragraph 4.2(i)". If only a parent is written like another part, it may drop a comma within the path, as in "4.2 item 5". If none of those settles a range's start, it tries a longer end.
