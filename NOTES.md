# Notes

## Open questions
- **Is the 7 in "4.2(a)–(c), (f) and 7" section 7, or 4.7?** It fits both levels, so it's read as 7 and flagged with 4.7. A table of contents that has only one of the two settles it, and then nothing is flagged.
- **Which parts does a range list, when parts have parts of their own?** Those at the depth of its deeper end, and any shallower part in between that has no subparts. So the list covers the range's text once, and never holds both a part and its parent.
- **May a path skip a level, as 7(a) does in a document that also has 4.2(a)?** The spec speaks of full paths, so it may not. 7(a) is refused at the start of a list, and after 4.2 it means 4.7(a).
- **Can a document's order differ from its numbering?** It's taken not to, so a table of contents is sorted by number. A level that runs 4, 4A, 5 lists its markers in that order.

## Rules that must always hold
1. An item inherits only the levels above the one it states, and takes them from the item just before it.
2. A marker that fits two levels is flagged. I never get a guess without being told.
3. With a table of contents, a range gives me exactly the parts that exist in it, in order.
4. Compressed text always reads back as the same paths, in the same order, with nothing flagged.
5. A span points at the very text that its path was read from.
6. No text crashes the parser, and none is skipped: what can't be read is refused, with its place.
