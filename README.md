# sectionrefs
Manuals, contracts and reading lists cite their parts in shorthand, such as `4.2(a)–(c), (f) and 7`. This Stet package expands such a list into the full path of each part, and compresses paths back into shorthand. Where a text could mean two things, it tells you.

## Getting started
Run `stet add DIR docs/sectionrefs` in your project, where DIR is this folder. Then save this program as src/main.stet, and start it with `stet run`.

```stet
import docs/sectionrefs { Level, Outline }

fn main() {
  // An outline describes a document's levels, from the top down.
  outline = Outline([
    Level { style: :decimal, labels: ["Section", "Sections", "§"] },
    Level { style: :decimal, notation: :dot },
    Level { style: :lower_letter, notation: :parentheses },
  ])

  // A path has a number for each level, so 4.2(c) is [4, 2, 3].
  paths = outline.expand("Section 4.2(a)–(c) and (f)")
  Console.print("{paths}")  // [[4, 2, 1], [4, 2, 2], [4, 2, 3], [4, 2, 6]]
  Console.print(outline.format(paths[3]))  // 4.2(f)
  Console.print(outline.compress(paths))  // 4.2(a)–(c) and (f)

  // With a table of contents, a range has just the parts that exist, and can cross parents.
  lease = outline.with_contents(outline.expand("4.1; 4.2(a)–(f); 4.3; 5.1; 5.2; 7"))
  Console.print("{lease.expand("4.3–5.2")}")  // [[4, 3], [5, 1], [5, 2]]
}
```

`with_contents` returns a new outline, with that table of contents in place of any earlier one. The table needn't list a path's parents, and a text that cites a part it lacks is refused. A refused text gets a `TextError`, which gives the problem and its span in bytes. Bad levels get a `LevelError`, and bad paths get a `PathError`. demo/main.stet is a larger example, which `stet run demo/main.stet` runs in this folder.

## Describing the levels
- **`style`** is `:decimal`, `:two_digits`, `:lower_letter`, `:upper_letter`, `:lower_roman`, `:upper_roman`, or your own numerals in order, as in `:listed(["4", "4A", "5"])`.
- **`notation`** is `:dot` (the default), `:colon`, `:hyphen`, `:slash`, `:attached` as in 16b, `:parentheses`, `:square_brackets`, or `:labeled` as in "Article IV, Section 2".
- **`labels`** are the words or signs that name the level, including their plurals. A *labeled level*, which is one whose notation is `:labeled`, is written with the first of them.
- **`is_optional`** lets a path skip the level, as 7(a) does in a contract that also has 4.2(a).

## When a text could mean two things
A list is made of *items*, such as `4.2(a)` and `(f)`, and each numeral in an item is a *marker*. An item inherits the levels above its first marker from the item before it. Each path that an item could mean is a *reading* of it. An item with several readings is *flagged*, as the 7 in `4.2, 7` is, since it could be 7 or 4.7.

`expand` refuses a flagged item. `parse` accepts it, and returns a `Reference` for each part or range. That holds a `Citation`, or one for each end of a range, with these fields:
- `path` is the likeliest reading, which is usually the shortest step forward, and `alternatives` has any others.
- `span` is where the item is in the text, and `inherited` is how many levels it took from the item before it.
- `rests_on_guess` is *the mark*. It says that this path might change if an earlier flagged item meant something else. In `4.2(h), (i), (ii), 5.1` the (i) is flagged, the (ii) is marked, and 5.1 is neither.

To correct a guess, give `parse_with` a `Choice`, which is the byte where a citation starts and one of its readings. That citation loses its flag, and later items follow from it. `paths_of` expands what either call returns, going by each `path` even if it's flagged.

```stet
import docs/sectionrefs { Choice, Level, Outline }

fn main() {
  outline = Outline([Level { style: :decimal }, Level { style: :decimal }])
  text = "4.2 and 7"
  seven = outline.parse(text)[1].first
  Console.print("{seven.path} or {seven.alternatives}")  // [7] or [[4, 7]]

  choice = Choice { start: seven.span.start, path: seven.alternatives[0] }
  Console.print("{outline.paths_of(outline.parse_with(text, [choice]))}")  // [[4, 2], [4, 7]]
}
```

A choice is never overruled, so the text is refused if the rest can't follow it. A choice where no citation starts, or of a path that isn't a reading there, is refused with `:bad_choice`.

## How a list is read
Items are joined by a comma, a semicolon, "and", "or" or "&". A range's ends are joined by a dash, "to" or "through". These rules *settle* an item, which means that they leave it one reading, so that it isn't flagged:
- A label names its level, as in `4.2, § 7`. A labeled level lasts until another label, as in `Chapter 3, Sections 2 and 7`.
- After a semicolon, whatever can be a full path is one, as in `4.2; 7`.
- Plain numbers don't go deeper by inheriting, so `3, 5` doesn't mean 3.5, and `4.2, 4.3` doesn't mean 4.4.3.
- A hyphen that can separate two levels does, so `2-01, 2-09` has no range in it.
- A range has to run forward, so `4.2–4` ends at 4.4.
- A table of contents rules out the parts that it lacks.

**A part may be repeated on the way to its subpart.** `Chapter 3, Section 3.2` is the one citation 3.2, with or without the comma. We call "Chapter 3" its first *half*, and "Section 3.2" its second.

**A range expands at the depth of its deeper end,** and keeps any shallower part that has no subparts. So `4.2(f)–4.4(a)` might be 4.2(f), 4.3 and 4.4(a).

**A range's end may be *shortened*,** which means that it leaves out its first digits. `§§ 1961–68` is the eight sections from 1961 to 1968. The end has to be at least as deep as the start, and begin with plain digits. `compress` writes every number whole.

**A path has the entry `skipped` for each level that it skips,** so 7(a) is `[7, skipped, 1]`. That constant is -1. The parent of 7(a) is 7, and it sorts after 7 and before 7.0. A skip is inherited like a number, so `7(a), (b)` ends with 7(b).

NOTES.md has the finer points of each rule.

## Limits
- **A letter that's also a roman numeral is flagged.** In a contract whose paths look like 4.2(a)(iv), `expand` refuses `4.2(a), (b) and (c)`, since (c) could be the hundredth numeral of 4.2(b). You can give it a table of contents, have the last level list just its own numerals (i to xxxix, say), or choose the reading with `parse_with`.
- **Without a table of contents, only a range of siblings expands,** though any range can be parsed.
- **`expand` and `paths_of` fail beyond a million paths,** even for text that `compress` wrote, unless you pass another `max_paths`.
- **Optional levels can make two parts look alike, and then `compress` can fail.** If letters are optional above roman numerals, 4.2(i) is both the ninth letter and the first numeral. Unless the table of contents, a range or a label tells them apart, it fails with `:written_alike`. `format` still writes such a path, but that text is flagged when it's read.
- **Each optional level that looks like its neighbors can double an item's readings.** With ten of them between dots, one item can have hundreds, and with sixteen it can take seconds to read.
- **A semicolon can send an item to the top level, unflagged.** `II.A; B; C` ends with part 100, and `Title 26, §§ 501; 502` ends with Title 502.
- **A labeled level takes a bare number that was meant for the top level.** `Title 42, § 1983 and 28, § 1331` is three sections of Title 42, unflagged.
- **A comma within a number splits it,** so `§ 1,200` is sections 1 and 200.
- **An en dash within a part's number makes a range,** so `§ 2000e–2(a)` runs from 2000e to 2002(a), and isn't the part 2000e-2(a).
- **A shallower end isn't shortened,** so `3:16b–8` runs to chapter 8, unflagged.
- **An end that was meant in full can be read as shortened.** `3.12.1–3.13` ends at 3.13.13, flagged with 3.13, and the slip `3.10.1–3.9` ends at 3.13.9, unflagged.
- **The search for a way through a list's readings can give up,** after 10,000 steps plus one for each byte. A good text or choice may then be refused. In `1:500, 51, v. 500, 52, v. 500` and so on up to 150, choosing 1:500 for the last item fails with `:bad_choice`, unless you choose the items before it too.

## What's proved
**No call panics or runs forever,** whatever the levels, paths and text. That doesn't cover running out of memory. Your own function can rely on it with `claim never panics` and `claim terminates`, but a `must not panic` or `must terminate` line in your program will still report this package's calls.

**These hold for any text that `parse` or `parse_with` accepts.** They start from the readings that were found, and finding those is mostly just tested. src/rules.stet has the exact terms.
- An item inherits just the levels above the one that it states, from the citation before it, and `inherited` counts them. If that citation ends higher up, the levels in between are skipped, and aren't counted.
- Every path fits the levels, and is in the table of contents if there is one. No path or alternative ends in a skip, or skips a level that isn't optional.
- A range runs forward. Only the first number of its end can gain digits, and it does just when the rule for shortened ends says so.
- A citation's span is the item that it was read from, and a reference's span runs over both its ends. No text is left out but spaces, the signs and words between items, and a final full stop.
- An item's first marker is tried at every level. Each reading that's found after the previous citation's `path` is the item's `path` or an alternative, unless a choice or a rule above rules it out. Each alternative is such a reading.
- If a single marker, such as the 7 in `4.2, 7`, is found at a level where the previous path has a number, only a semicolon, a labeled level, a hyphen, a range or the table of contents can rule that reading out. A labeled level rules out no reading of an item that begins with another level's label.
- Two halves that are found to repeat are only kept apart if the second could be another full path.
- A citation is only marked if the one before it is flagged or marked. There, one that inherits a level or has a flag is always marked, unless it's chosen.
- A chosen citation has no flag and no mark. With no choices, `parse_with` returns what `parse` does.

When either call refuses a text, the error's span is within that text and splits no character.

**These hold for expanding.**
- A table of contents holds exactly the given paths and their parents.
- `paths_of` returns each reference's parts in turn and nothing else, and `expand` does the same for what `parse` read. A single part gives itself alone. No path ends in a skip, or skips a level that isn't optional.
- With a table of contents, a range gives exactly the parts between its ends at the depth described above, in order. It leaves nothing out, covers nothing twice, and takes in nothing from outside. Without one, it gives each sibling from the first to the last.
- `paths_of` fails just when an end isn't a part, a range doesn't run forward or needs a table of contents, or there are more than `max_paths`. For a text that parses, `expand` fails just for those or for a flag.

**Two more rules are checked on every call.** `parse_with` never returns a list unless a citation starts at each chosen byte, with the chosen path. `compress` expands its own text, so it never returns one that reads back as other paths, or with a flag. If it fails with `:written_alike`, it's proved to name one of your paths.

## What's only tested
It isn't proved that a good text is accepted, that a citation is the part that its writer meant, or that every doubtful item is flagged. Random tests try outlines of up to eight levels, and compare short lists with a slow search for every reading. Only tests show that:
- Numerals, labels, spaces, and the signs and words between items are recognized.
- Every way that an item could skip levels is found.
- A hyphen or a comma ends an item where it should, and repeated halves are found and given the right path and span.
- The rules that settle an item, or say whether it can follow the path before it, decide as described.
- A text is accepted, with or without choices, if some way through its readings works.
- Spaces around a comma never change a list's paths, flags or marks, or whether it's refused.
- A text with a shortened end expands as the text with that number written out does.
- No earlier choice changes a citation that has neither a flag nor the mark, and no citation is marked without need.
- The likeliest reading comes first, and an error names the right problem and piece of text.
- `compress` writes short text, and only fails on good paths where two parts are written alike. Its error `:no_clear_spelling` would mean a bug.
- The right levels are refused, and `format` writes a path as its levels say.

## For maintainers
.ci/run proves the claims and runs the tests. An importer proves the claims again, without this package's saved proofs, and can fail where this package passes. So after your last change to the code, a claim or a proof step, including any by `stet prove --prune`, also run slow/importer.sh. It proves and runs several new programs, reusing no earlier results, and takes about ten minutes. `slow/importer.sh every_call` checks just the one that makes every public call.
