// Finds the other readings that a citation's own markers could have after some other path. It tries
// a few sample paths, which stand for all.

part of sectionrefs

// Whether some previous path would give the text's first item a reading besides that full path.
fn Outline.could_be_other_than(self, path: [Int], text: Str, link: Link) -> Bool {
  scanned = @possible_items(text)
  if not scanned.any(item => @is_rival(item, path)) { return false }

  // Whether a word is a label only depends on the path before it if an item is open.
  must_rescan = scanned.any(item => item.is_open())

  for sample in @sample_paths(text, scanned) {
    for depth in reverse 1..=sample.size {
      context = Context { link, previous: sample[..depth] }
      items = if must_rescan {
        @whole_items(@scan_after(text, context.previous), text, context)
      } else {
        @whole_items(scanned, text, context)
      }

      if @apply_conventions(items, context).any(item => @is_rival(item, path)) { return true }
    }
  }

  false
}

fn Outline.is_rival(self, item: Item, path: [Int]) -> Bool {
  (item.level > 0 or item.numbers != path) and @may_end_a_part(item)
}

// The ways to read the text's first item when the path before it isn't known. Only an item that
// isn't open is then sure to reach a link.
fn Outline.possible_items(self, text: Str) -> List<Item> {
  claim every item in result { item.fits(@scheme, text) }

  @scan(text, item => not item.is_open())
}

// Stands for any number that the text doesn't repeat. It's no numeral's, and isn't a skip.
const other_number = skipped - 1

// These paths and their parents stand for all that could come before the text. Apart from its
// depth, all that matters about such a path is which second halves repeat it, and whether it
// skips a level of an item in which a hyphen would be a separator. Any other skip only takes
// readings away.
fn Outline.sample_paths(self, text: Str, scanned: [Item]) -> List<SectionPath> {
  proved require every item in scanned { item.fits(@scheme, text) }

  unrepeated = List.filled(@scheme.levels.size, other_number)
  var samples: List<SectionPath> = [unrepeated]
  var hyphenated = Set.of(@optional_hyphen_levels(scanned))
  for start in @half_starts(text, scanned) {
    halves = syntax.scan_labeled_items(@scheme, text[start..])
    for half in halves {
      samples.push(path_after(unrepeated, half) + unrepeated[half.level + half.numbers.size..])
    }

    hyphenated.extend(@optional_hyphen_levels(halves))
  }

  for level in hyphenated {
    samples += samples.map(sample => List.filled_by(sample.size, index => if index == level {
      skipped
    } else {
      sample[index]
    }))
  }

  samples
}

// The optional levels at which a skip would count against an item that goes past a hyphen where
// another one ends.
fn Outline.optional_hyphen_levels(self, items: [Item]) -> List<Size> {
  proved require every item in items { @has_levels_for(item) }

  shortest =
    items.filter(item => item.ending is :hyphen).map(item => item.size).min() else return []
  var levels = List<Size>()
  for item in items {
    if item.size <= shortest or not @drops_separator(item) { continue }
    for index, entry in item.numbers {
      level = item.level + index
      if entry != skipped and @scheme.levels[level].is_optional { levels.push_unique(level) }
    }
  }

  levels
}

// Each byte where a later half of one of the items could begin.
fn Outline.half_starts(self, text: Str, items: [Item]) -> List<Size> {
  proved require every item in items { item.fits(@scheme, text) }
  claim every start in result { text.is_boundary(start) }

  var starts = List<Size>()
  @add_half_starts(edit starts, text, 0, items)

  // This visits the starts that it adds too. There's at most one for each byte.
  for index in 0..text.size {
    // Only an importer's proofs need this, as slow/importer.sh shows.
    invariant every start in starts { text.is_boundary(start) }

    start = starts.get(index) else break
    @add_half_starts(edit starts, text, start, syntax.scan_labeled_items(@scheme, text[start..]))
  }

  starts
}

// The items begin at the byte `at`.
fn Outline.add_half_starts(self, edit starts: List<Size>, text: Str, at: Size, items: [Item]) {
  proved require text.is_boundary(at) and every item in items { item.fits(@scheme, text[at..]) }
  claim every start in starts { (old starts).has(start) or text.is_boundary(start) }

  for item in items {
    rest = text[at..][item.size..]
    if syntax.has_label_from(@scheme, rest, item.level + item.numbers.size) {
      starts.push_unique(text.size - syntax.skip_comma(rest).size)
    }
  }
}

fn Outline.may_end_a_part(self, item: Item) -> Bool {
  if @table_of_contents is some(known) { known.has_ending(item.level, item.numbers) } else { true }
}
