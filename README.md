# sectionrefs
A Stet package that expands references such as `4.2(a)–(c), (f) and 7` into full paths, and compresses paths back into shorthand.

Add it to a project with `stet add DIR docs/sectionrefs`, where DIR is this folder. demo/main.stet is a small program to start from, and `stet build demo/main.stet -o tmp/demo` builds it.

```stet
import docs/sectionrefs { Level, Outline }

fn main() {
  outline = Outline([
    Level { style: :decimal, labels: ["Section", "Sections", "§"] },
    Level { style: :decimal, notation: :dot },
    Level { style: :lower_letter, notation: :parentheses },
  ])

  // A path is a number for each level, so 4.2(c) is [4, 2, 3]. The 7 here fits two levels.
  text = "4.2(a)–(c), (f) and 7"
  seven = outline.parse(text)[2].first
  Console.print("{seven.path} or {seven.alternatives}")  // [7] or [[4, 7]]

  // This document has no 4.7, which settles it.
  lease = outline.with_contents(outline.expand("4.1; 4.2(a)–(f); 4.3; 5–7"))
  paths = lease.expand(text)
  Console.print(paths.map(path => lease.format(path)).join(" "))  // 4.2(a) 4.2(b) 4.2(c) 4.2(f) 7
  Console.print(lease.compress(paths))  // 4.2(a)–(c), (f) and 7
}
```

| Call | What it returns |
|-|-|
| `Outline(levels)` | An outline with those levels, from the top down. |
| `with_contents(paths)` | The outline with a table of contents. Each path implies its parents. |
| `parse(text)` | A `Reference` for each part or range. Each of its ends has a full `path`, a `span` in bytes, the count of levels that it `inherited`, `alternatives` if it's flagged, and the mark `rests_on_guess`. |
| `parse_with(text, choices)` | The same, with your readings for some citations. |
| `expand(text)` | Every path that the text names. It fails on a flagged marker. |
| `paths_of(references)` | The same for what `parse` or `parse_with` returned, going by each `path` even if it's flagged. |
| `compress(paths)` | Shorthand that the same outline expands to those paths, in that order. With optional levels it can fail, as described below. |
| `format(path)` | One path in full. |

Text is refused with a `TextError`, which has the problem and its span. Bad levels get a `LevelError`, and bad paths a `PathError`.

## Levels
- **`style`** is `:decimal`, `:two_digits`, `:lower_letter`, `:upper_letter`, `:lower_roman`, `:upper_roman`, or your own numerals in order, as in `:listed(["4", "4A", "5"])`.
- **`notation`** is `:dot` (the default), `:colon`, `:hyphen`, `:slash`, `:attached` as in 16b, `:parentheses`, `:square_brackets`, or `:labeled` as in "Article IV, Section 2".
- **`labels`** are the words or signs that name the level. List plurals too. A labeled level is written with the first.
- **`is_optional`** lets a path skip the level. The first and the last can't be optional, and levels are refused if a skip would run two markers together.

## How a list is read
Items are joined by a comma, a semicolon, "and", "or" or "&", and a range by a dash, "to" or "through". Spaces around a comma never matter. An item takes the levels above its first marker from the item before it.

A part, a comma and a deeper level's label make one citation if the label's markers repeat the end of the part's path and then go deeper. So `Chapter 3, Section 3.2` is just 3.2, and `Chapter 3, Sections 3.1–3.4` is four sections. Its span covers both halves, and it inherits what its first half does. If the markers repeat only the end of the part, and could also be a different full path, the first citation is flagged between the part and the joined path. So `3.2, clause 2.1.5` begins with 3.2 or 3.2.1.5, unless the table of contents lacks 2.1.5 or 3.2.1.5.

The comma may be left out, as in `Chapter 3 Section 3.2`, and then the halves are never two items. Markers that don't repeat the part go on with its path, so `Chapter 3 Section 4.2` is 3.4.2.

A marker that fits two levels is flagged, as the (i) in `(h), (i)` is. The reading that's the shortest step forward becomes its `path`, and later items follow from that. If one of them couldn't, as in `3:1, 5, 30` where there's no chapter 30, the `path` is a reading that lets the list be read. These settle a marker, so that it isn't flagged:
- A label, as in `4.2, § 7`. If a path ends at a labeled level, that level lasts until another label, as in `Chapter 3, Sections 2 and 7`. It doesn't settle an item that begins with another level's label, so where sections are optional, `Article 7, Section 2 and paragraph 8(a)` is flagged with Article 8(a).
- A semicolon, after which whatever can be a full path is one, as in `4.2; 7`.
- Plain numbers don't go deeper by inheriting, so `3, 5` doesn't mean 3.5, and `4.2, 4.3` doesn't mean 4.4.3. Going on into a level that the previous path skips counts as going deeper, so nor does `4.2(a), 4.3`. The same goes after a label, if its markers can be a full path. So `Section 3.2 and Section 3.5` ends with 3.5, while `Chapter 3 and Section 2` ends with 3.2. A comma and a label can still go on with the path before them, so `Chapter 3, Section 4.2` begins with 3 or 3.4.2.
- A hyphen that can separate two levels does, so `2-01, 2-09` has no range in it.
- A range has to run forward, so `4.2–4` ends at 4.4.
- The table of contents has only one of the parts.

A range expands at the depth of its deeper end, and keeps any shallower part that has no subparts. So `4.2(f)–4.4(a)` might be 4.2(f), 4.3 and 4.4(a). Without a table of contents any range can be parsed, but only a range of siblings expands. `expand` and `paths_of` fail beyond a million paths, unless you pass another `max_paths`, even for text that `compress` wrote.

## A range's end without its first digits
`§§ 1961–68` is the eight sections from 1961 to 1968. An end may be shortened if it's at least as deep as the start, and begins with plain digits, with no label or brackets. Where that first marker has fewer digits than the start's number at the same level, it takes the missing ones from the front of that number.

```stet
import docs/sectionrefs { Level, Outline }

fn main() {
  code = Outline([Level { style: :decimal, labels: ["§", "§§"] }])
  sections = code.expand("§§ 1961–68")
  Console.print("{sections.size}")  // 8
  Console.print(code.compress(sections))  // 1961–1968
}
```

- The end's digits count as they're written, so `101–05` and `101–5` both end at 105. The start's leading zeros don't count.
- Deeper markers are taken as written, as in `1961(b)–64(b)`. `1961(b)–64` is refused, since its end is shallower.
- Nothing is carried, so `1998–02` would end at 1902, and is refused.
- It works at any level in digits, but not at one that lists its own numerals.
- The end's `path` has the whole number, and later items follow from that. Its `span` is just what's written, and the digits don't count in `inherited`.
- An end that also fits another level is flagged, even if that's a higher one. `3:12–5` ends at 3:15, flagged with chapter 5.
- `compress` writes every number whole.

## Skipping a level
A contract with both 4.2(a) and 7(a) has an optional second level. A path has the entry `skipped`, which is -1, for each level that it skips. It never ends in one. The parent of 7(a) is 7, and it sorts after 7 and before 7.0.

```stet
import docs/sectionrefs { Level, Outline, skipped }

fn main() {
  contract = Outline([
    Level { style: :decimal, labels: ["Section"] },
    Level { style: :decimal, is_optional: true },
    Level { style: :lower_letter, notation: :parentheses },
  ])

  Console.print(contract.format([7, skipped, 1]))  // 7(a)
  Console.print("{contract.expand("Section 7(a), (b)")[1] == [7, skipped, 2]}")  // true
}
```

- Markers may pass over optional levels, and so may a comma and a label, as in `Part II, Section 3`.
- A skip is inherited like a number, and counts in `inherited`. No number is dropped, so `4.2(a), (b)` never means 4(b).
- Brackets or a label may begin below the previous path, as in `7, (a)`. Those skips don't count in `inherited`. An item with neither doesn't begin at a skipped level, so `7(a), 8` never means 7.8.
- Whatever fits in two ways is flagged, even a full path. The 7(a) in `4.2, 7(a)` is flagged with 4.7(a).
- In finding the shortest step forward, a skip counts as the number before 0, so 7.1 is two steps after 7(a). But a step down into the previous part passes over skips, so 7(a) is one step after 7, as 7.1 is. If two steps are equal, the one that keeps the previous depth wins. If the same markers still tie, the reading that begins at the higher level does, and then the one that skips later.
- A range's depth counts the skips in its ends. Where parts skip the level at that depth, the first ones below it are listed, so `6.2–7.1` might be 6.2, 7(a), 7(b) and 7.1. 7(a) and 7.1 aren't siblings, so it takes a table of contents to expand `7(a)–7.1`.

**Two parts can be written alike, and then `compress` can fail.** If letters are optional above roman numerals, 4.2(i) is both the ninth letter and the first numeral, and 4.2(c) is both the third and the hundredth. `compress` lets the table of contents, a range or a label tell them apart, and otherwise fails with `:written_alike(path)`. A range's end is clear enough if only one of its readings runs forward from its start, so it writes `4.2(a)–(c)`, though it fails on that third letter by itself. `format` still writes such a path, but that text is flagged when it's read.

Each optional level that looks like its neighbors can double an item's readings. With ten of them between dots, one item can have hundreds, and with sixteen it can take seconds to read.

## Correcting a guess
In `4.2(h), (i), (ii), 5.1` the (i) is flagged, the (ii) is marked with `rests_on_guess`, and 5.1 is neither. **A citation is marked if the one before it is flagged or marked, unless it's chosen or stands alone.** It stands alone if it's a full path, no path before it could give its markers another reading, and no reading of the item before it could run on into it. So `; 7` and `Chapter 7` end the doubt, but the 7 in `3:1, 5, 7` is marked, unless the table of contents has no verse 7 at all.

For shortening, only the numbers in the list count, and not every path that could come before. A range's end in plain digits doesn't stand alone if the flagged and marked citations just before it have a longer number, at its level or anywhere in their text. So the 7:2 in `3:11, 12–7:2` is marked, since it could be 17:2, unless the table of contents has no chapter with two digits.

A `Choice` is the byte where a citation starts, and one of its readings. `parse_with` gives that citation the path, with its own span and no flag, and reads the later items from it.

```stet fragment
choice = Choice { start: seven.span.start, path: seven.alternatives[0] }
paths = outline.paths_of(outline.parse_with(text, [choice]))  // The last is 4.7.
```

A choice is never overruled, so the text is refused if the rest can't follow it. A choice where no citation starts, or of a path that isn't a reading there, is refused with `:bad_choice`.

## Limits
- **After a semicolon, whatever can be a full path is one,** so `II.A; B; C` ends with part 100, unflagged. That holds even after a labeled level, so `Title 26, §§ 501; 502` ends with Title 502.
- **A labeled level takes a bare number that was meant for the top level.** `Title 42, § 1983 and 28, § 1331` is three sections of Title 42, unflagged.
- **A comma within a number splits it,** so `§ 1,200` is sections 1 and 200. **An en dash within a part's number makes a range,** so `§ 2000e–2(a)` runs from 2000e to 2002(a), and isn't the part 2000e-2(a).
- **A shallower end isn't shortened,** so `3:16b–8` runs to chapter 8, unflagged. **An end that was meant in full can be,** so `3.12.1–3.13` ends at 3.13.13, flagged with 3.13, and the slip `3.10.1–3.9` ends at 3.13.9, unflagged.
- **When the search gives up, a good choice can be called a bad one.** In `1:500, 51, v. 500, 52, v. 500` and so on up to 150, choosing 1:500 for the last item fails with `:bad_choice`, unless you choose the items before it too.

## What's proved
**No call panics or runs forever,** whatever the levels, paths and text. That doesn't cover running out of memory. Your own function can rely on it with `claim never panics` and `claim terminates`, but a `must not panic` or `must terminate` line in your program doesn't follow this package's proofs, and reports its calls. After changing this package's claims, run slow/importer.sh, which checks that the two claims still prove for an importer.

**For any text that `parse` or `parse_with` accepts** (src/rules.stet has the exact terms):
- An item inherits just the levels above the one that it states, from the citation before it, and `inherited` counts them. If that citation ends higher up, the levels in between are skipped, and aren't counted.
- Every path fits the levels, and is in the table of contents if there is one. A range runs forward.
- No path or alternative ends in a skip, or skips a level that isn't optional.
- Only the first number of a range's end can gain digits. It gains them from the start just when the terms for shortening are met, unless that makes it too large for an Int.
- A citation's span is the item that it was read from, and a reference's span runs over both its ends.
- No text is skipped. There are only spaces before the first span, a comma, a dash or the like between each two, and spaces or a full stop after the last.
- Each reading that's found for an item is its `path` or one of its `alternatives`, unless a choice or a rule under "How a list is read" settles it. Each alternative is such a reading. These all follow from the previous citation's `path`, and not from its alternatives.
- Two halves that are found to repeat, as in `Chapter 3, Section 3.2`, are only kept apart if the second could be another full path.
- A citation is only marked if the one before it is flagged or marked. There, one that inherits a level or has a flag is always marked, unless it's chosen.
- A chosen citation has no flag and no mark. With no choices, `parse_with` returns what `parse` does.

When either refuses a text, the error's span is within it and splits no character.

**These rules start from the readings that were found, and finding them is mostly just tested.** So it isn't proved that a good text is accepted, that a citation is the part that its writer meant, or that every doubtful item is flagged. These jobs are only tested:
- Recognizing numerals, labels, spaces, and the signs and words between items. It's proved that an item's first marker is tried at every level.
- Finding every way that an item could skip levels.
- Deciding whether a hyphen or a comma ends an item.
- Finding a repeated half, with or without a comma, and the path and span that the two halves make.
- Deciding whether an item can follow the path before it, whether plain numbers go deeper, and whether a semicolon or a labeled level settles it. For a single marker, such as the 7 in `4.2, 7`, it's proved that these keep every level at which the previous path has a number, if no semicolon, labeled level or hyphen applies. It's also proved that a labeled level rules out none of the readings that are found for an item with another level's label.

**For expanding:**
- A table of contents holds exactly the given paths and their parents.
- `paths_of` returns each reference's parts in turn, and nothing else, and `expand` returns the same for what `parse` read. A single part gives itself alone. With a table of contents, a range gives exactly the parts that it has between the two ends, at the depth described above, in order and with no overlap. Without one, it gives each sibling from the first to the last. That depends only on the ends' paths, and not on how they were written.
- With a table of contents, each part in a range that has no subparts is listed, or lies in just one listed part, and no listed part holds anything outside the range.
- No path that they return ends in a skip, or skips a level that isn't optional.
- `paths_of` fails just when an end isn't a part, a range doesn't run forward or needs a table of contents, or there are more than `max_paths`. For a text that parses, `expand` fails just for those or for a flag.

## What's checked on every call
`parse_with` checks its answer against your choices, so it never returns a list unless a citation starts at each chosen byte, with the chosen path.

`compress` expands its own text before returning it, so it never returns text that reads back as other paths, or with a flag. It isn't proved to find a text. If it finds none, it fails with `:written_alike`, which is proved to name one of your paths, or with `:no_clear_spelling`, which no input is known to cause.

## What's only tested
The random tests use outlines of up to eight levels, with and without optional ones, with up to three labels each and numbers up to each style's limit.
- The jobs of finding readings that are listed above, and that `parse` accepts a text if some choice of readings gets through it. These are compared with a slow search for every reading, on short random lists. On a long list the parser's own search has a limit, which NOTES.md gives.
- That spaces around a comma never change a list's paths, flags or marks, or whether it's refused.
- That a text with a shortened end expands as the text with that number written out does.
- That `parse_with` accepts any choices that some way through the list has, which is compared with the same search.
- That no earlier choice changes a citation with neither a flag nor the mark, and that one which stands alone isn't marked. The first is tried with every choice of readings on short random lists.
- That `compress` only fails on good paths where two parts are written alike.
- Which flagged reading is the likeliest, and which problem and piece of text an error names.
- Which levels are refused, what `format` writes, and how short compressed text is.
