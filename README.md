# sectionrefs
A Stet package that expands references such as `4.2(a)–(c), (f) and 7` into full paths, and compresses paths back into shorthand.

Add it to a project with `stet add DIR docs/sectionrefs`, where DIR is this folder. demo/main.stet is a small program to start from, and `stet build demo/main.stet -o tmp/demo` builds it.

```stet
import docs/sectionrefs { Level, Outline }

fn main() {
  outline = Outline([
    Level { style: :decimal, labels: ["Section", "Sections", "§"] },
    Level { style: :decimal, notation: :dot },
    Level { style: :lower_letter, notation: :parentheses },
  ])

  // A path is a number for each level, so 4.2(c) is [4, 2, 3]. The 7 here fits two levels.
  text = "4.2(a)–(c), (f) and 7"
  seven = outline.parse(text)[2].first
  Console.print("{seven.path} or {seven.alternatives}")  // [7] or [[4, 7]]

  // This document has no 4.7, which settles it.
  lease = outline.with_contents(outline.expand("4.1; 4.2(a)–(f); 4.3; 5–7"))
  paths = lease.expand(text)
  Console.print(paths.map(path => lease.format(path)).join(" "))  // 4.2(a) 4.2(b) 4.2(c) 4.2(f) 7
  Console.print(lease.compress(paths))  // 4.2(a)–(c), (f) and 7
}
```

| Call | What it returns |
|-|-|
| `Outline(levels)` | An outline with those levels, from the top down. |
| `with_contents(paths)` | The outline with a table of contents. Each path implies its parents. |
| `parse(text)` | A `Reference` for each part or range. Each of its ends has a full `path`, a `span` in bytes, the count of levels that it `inherited`, and `alternatives` if it's flagged. |
| `expand(text)` | Every path that the text names. It fails on a flagged marker. |
| `paths_of(references)` | The same for what `parse` returned, going by each `path` even if it's flagged. |
| `compress(paths)` | Shorthand that the same outline expands to those paths, in that order. |
| `format(path)` | One path in full. |

Text is refused with a `TextError`, which has the problem and its span. Bad levels get a `LevelError`, and bad paths a `PathError`.

## Levels
- **`style`** is `:decimal`, `:two_digits`, `:lower_letter`, `:upper_letter`, `:lower_roman`, `:upper_roman`, or your own numerals in order, as in `:listed(["4", "4A", "5"])`.
- **`notation`** is `:dot` (the default), `:colon`, `:hyphen`, `:slash`, `:attached` as in 16b, `:parentheses`, `:square_brackets`, or `:labeled` as in "Article IV, Section 2".
- **`labels`** are the words or signs that name the level. List plurals too. A labeled level is written with the first.

## How a list is read
Items are joined by a comma, a semicolon, "and", "or" or "&", and a range by a dash, "to" or "through". An item takes the levels above its first marker from the item before it.

A marker that fits two levels is flagged, as the (i) in `(h), (i)` is. The reading that's the shortest step forward becomes its `path`, and later items follow from that. These settle a marker, so that it isn't flagged:
- A label, as in `4.2, § 7`. A labeled level lasts until another label, as in `Chapter 3, Sections 2 and 7`.
- A semicolon, after which whatever can be a full path is one, as in `4.2; 7`.
- Plain numbers don't go deeper by inheriting, so `3, 5` doesn't mean 3.5, and `4.2, 4.3` doesn't mean 4.4.3.
- A hyphen that can separate two levels does, so `2-01, 2-09` has no range in it.
- A range has to run forward, so `4.2–4` ends at 4.4.
- The table of contents has only one of the parts.

A range expands at the depth of its deeper end, and keeps any shallower part that has no subparts. So `4.2(f)–4.4(a)` might be 4.2(f), 4.3 and 4.4(a). Without a table of contents any range can be parsed, but only a range of siblings expands. `expand` and `paths_of` fail beyond a million paths, unless you pass another `max_paths`.

## What's proved
- Each path that `parse` returns takes its first `inherited` levels from the one just before it, and has at least one level below those. A range's end is a later part than its start.
- When one of an item's readings is picked, all the others are flagged, and `expand` never answers for a text that has a flag. Finding the readings, and ruling some out, is only tested.
- A table of contents holds exactly the given paths and their parents. The parts that are added for a range are exactly the ones that it has between the two ends, at the depth described above, in order and with no overlap.

That compressed text reads back as the same paths is checked on every call, and `compress` would fail with `:no_clear_spelling` sooner than return other text. It's also tested on random outlines.

The rest is only tested: numerals and labels, which level an item states, spans, ranges with no table of contents, joining a list's parts together, and that no input causes a panic.
