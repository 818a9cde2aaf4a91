// Decides where an item ends. The scanner offers a reading for each place where the markers could
// stop, and five steps take those to whole items:
//
// 1. A word that works as a label isn't read as a numeral (`scan`).
// 2. An open item is dropped unless later halves take it to a link (`without_stranded`).
// 3. An item doesn't stop at a hyphen that separates two levels (`without_false_dashes`).
// 4. It doesn't stop at a comma within its path, or run on into a repeat (`without_false_ends`).
// 5. A first half is joined to the halves that repeat it (`join_repeats`).
//
// A range's end gets any missing digits after step 1, since its second half repeats the whole
// number.

part of sectionrefs

// Takes step 1 for the item that the text begins with.
fn Outline.scan_after(self, text: Str, previous: [Int]) -> List<Item> {
  claim every item in result { item.fits(@scheme, text) }
  claim every item in result { item.has_leading_number(@scheme, text) }

  // These are the scanner's items, and no others. Only a label that's found can rule any out.
  spec labeled = syntax.scan_labeled_items(@scheme, text)
  spec unlabeled = syntax.scan_unlabeled_items(@scheme, text)

  claim result == unlabeled + labeled or (result == labeled and labeled.size >= 1)
  claim if labeled.any(item => not item.is_open()) { result == labeled }

  @scan(text, item => @reaches_link(item, text, previous))
}

// A word that works as a label is one, so "X-ref 1" isn't the start of a range from X. `works` says
// whether an item with that label is known to reach a link.
fn Outline.scan(self, text: Str, works: fn(Item) -> Bool) -> List<Item> {
  labeled = syntax.scan_labeled_items(@scheme, text)
  if labeled.any(works) { labeled } else { syntax.scan_unlabeled_items(@scheme, text) + labeled }
}

// Takes steps 2 to 5.
fn Outline.whole_items(self, scanned: [Item], text: Str, context: Context) -> List<Item> {
  proved require every item in scanned { item.fits(@scheme, text) }
  claim every whole in result {
    whole.fits(@scheme, text) and any item in scanned { @grows_into(item, whole, text) }
  }

  claim every item in scanned {
    any whole in result { @grows_into(item, whole, text) }
      or item.is_open()
      or gives_way(item, scanned)
      or @runs_into_repeat(item, scanned, text)
  }

  claim every item in result { @is_whole(item, text, context.previous) }

  items = @provisional_items(scanned, text, context)
  ended = @without_false_ends(items, text, context.previous)

  // The longer item that one gives way to in step 4 is a scanned one too.
  prove every item in items {
    if gives_way(item, items) { gives_way(item, scanned) }
  }

  prove every item in scanned {
    ended.has(item)
      or item.is_open()
      or gives_way(item, scanned)
      or @runs_into_repeat(item, scanned, text)
  }

  @join_repeats(ended, text, context.previous)
}

// Takes steps 2 and 3, which never ask about the next item.
fn Outline.provisional_items(self, scanned: [Item], text: Str, context: Context) -> List<Item> {
  proved require every item in scanned { item.fits(@scheme, text) }
  claim every item in result { scanned.has(item) }
  claim every item in scanned {
    result.has(item) or item.is_open() or gives_way(item, scanned)
  }

  @without_false_dashes(@without_stranded(scanned, text, context.previous), context)
}

// An open item only counts if it's a first half.
fn Outline.without_stranded(self, items: [Item], text: Str, previous: [Int]) -> List<Item> {
  proved require every item in items { item.fits(@scheme, text) }
  claim every item in result { items.has(item) }
  claim every item in items { result.has(item) or item.is_open() }

  items.filter(item => @reaches_link(item, text, previous))
}

// An item can't stop at a hyphen that the conventions take for a separator.
fn Outline.without_false_dashes(self, take items: List<Item>, context: Context) -> List<Item> {
  proved require every item in items { @has_levels_for(item) }
  claim result.is_empty() == (old items).is_empty()
  claim every item in result { (old items).has(item) }
  claim every item in old items { result.has(item) or gives_way(item, old items) }

  if not items.any(stops_at_separator) { return items }

  complete = @apply_conventions(items.filter(item => not item.could_go_on), context)
  items.filter(
    item => not (stops_at_separator(item) and complete.any(other => other.size > item.size))
  )
}

fn stops_at_separator(item: Item) -> Bool { item.could_go_on and item.ending is :hyphen }

// An item can't stop at a comma that belongs to a longer one, or run on into a repeat.
fn Outline.without_false_ends(self, items: [Item], text: Str, previous: [Int]) -> List<Item> {
  proved require every item in items { item.fits(@scheme, text) }
  claim result.is_empty() == items.is_empty()
  claim every item in result { items.has(item) }
  claim every item in items {
    result.has(item) or gives_way(item, items) or @runs_into_repeat(item, items, text)
  }

  first_halves = @first_halves(items, text, previous)
  kept = items.filter(item => {
    if misses_repeat(item, first_halves) { return false }
    first_halves.has(item) or not goes_past_comma(item, items) or @is_restated(item, text, previous)
  })

  prove if first_halves.min_by(item => item.size) is some(shortest) { kept.has(shortest) }
  prove if first_halves.is_empty() and items.max_by(item => item.size) is some(longest) {
    kept.has(longest)
  }

  kept
}

fn goes_past_comma(item: Item, others: [Item]) -> Bool {
  item.could_go_on and item.ending is not :hyphen and others.any(other => other.goes_on_from(item))
}

// Whether the item takes repeated markers for new ones, as 3.3.2 does in "Chapter 3, Section 3.2".
fn misses_repeat(item: Item, first_halves: [Item]) -> Bool {
  first_halves.any(first => item.goes_on_from(first))
}

// Whether the next item can state one of this one's levels again, as in "Chapter 3, Section 4.2".
// If it can't, as in "Chapter 3, Section 2", the two are one path.
fn Outline.is_restated(self, item: Item, text: Str, previous: [Int]) -> Bool {
  require @has_levels_for(item) and text.is_boundary(item.size)

  @items_after(item, text, previous).any(next => next.level < item.level + item.numbers.size)
}

// The ways to read the next item, if this one ends where it does. Steps 4 and 5 are left out, since
// they call this, and each item would then depend on all the rest of the list.
fn Outline.items_after(self, item: Item, text: Str, previous: [Int]) -> List<Item> {
  require @has_levels_for(item) and text.is_boundary(item.size)

  if not @can_follow(item, previous) { return [] }
  (link, rest) = syntax.scan_link(text[item.size..]) else return []
  context = Context { link, previous: path_after(previous, item) }
  scanned = @scan_after(rest, context.previous)
  @apply_conventions(@provisional_items(scanned, rest, context), context)
}

// The reasons that the claims above allow for dropping an item.

spec fn gives_way(item: Item, others: [Item]) -> Bool {
  item.could_go_on and any other in others { other.size > item.size }
}

spec fn Outline.runs_into_repeat(self, item: Item, others: [Item], text: Str) -> Bool {
  any first in others {
    first.level == item.level and first.size < item.size and @precedes_deeper_label(first, text)
  }
}
