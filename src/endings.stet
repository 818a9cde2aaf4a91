// Decides where an item ends.

part of sectionrefs

// The scanned items that end where an item can, each with its second halves.
fn Outline.whole_items(self, scanned: [Item], text: Str, context: Context) -> List<Item> {
  proved require every item in scanned { item.fits(@scheme, text) }
  claim every whole in result {
    whole.fits(@scheme, text) and any item in scanned { @grows_into(item, whole, text) }
  }

  claim every item in scanned {
    any whole in result { @grows_into(item, whole, text) }
      or may_come_to_nothing(item, scanned)
      or gives_way(item, scanned)
      or @runs_into_repeat(item, scanned, text)
  }

  claim every item in result { @is_whole(item, text, context.previous) }

  // Open items are rare, and the rest needn't be copied.
  items = if scanned.any(item => item.is_open()) {
    @without_false_ends(@able_to_end(scanned, text, context.previous), text, context)
  } else {
    @without_false_ends(scanned, text, context)
  }

  @join_repeats(items, text, context.previous)
}

// An open item only counts if it's a first half. If one with a label is, that word is a label.
fn Outline.able_to_end(self, scanned: [Item], text: Str, previous: [Int]) -> List<Item> {
  proved require every item in scanned { item.fits(@scheme, text) }
  claim every item in result { scanned.has(item) }
  claim every item in scanned { result.has(item) or may_come_to_nothing(item, scanned) }

  items = scanned.filter(item => not item.is_open() or @can_end(item, text, previous))
  if not items.any(item => item.is_open() and item.label is not none) { return items }
  items.filter(item => item.label is not none)
}

spec fn may_come_to_nothing(item: Item, others: [Item]) -> Bool {
  item.is_open()
    or (item.label is none and any other in others { other.is_open() and other.label is not none })
}

// An item can't stop at a hyphen or a comma that belongs to a longer one, or run on into a repeat.
fn Outline.without_false_ends(self, scanned: [Item], text: Str, context: Context) -> List<Item> {
  proved require every item in scanned { item.fits(@scheme, text) }
  claim result.is_empty() == scanned.is_empty()
  claim every item in result { scanned.has(item) }
  claim every item in scanned {
    result.has(item) or gives_way(item, scanned) or @runs_into_repeat(item, scanned, text)
  }

  items = @without_false_dashes(scanned, context)
  first_halves = @first_halves(items, text, context.previous)
  ended = items.filter(
    item => first_halves.has(item)
      or not goes_past_comma(item, items)
      or @is_restated(item, text, context.previous)
  )
  kept = ended.filter(item => not misses_repeat(item, first_halves))

  prove if scanned.max_by(item => item.size) is some(longest) { items.has(longest) }
  prove every item in items {
    if misses_repeat(item, first_halves) { @runs_into_repeat(item, scanned, text) }
  }

  prove every item in items {
    if gives_way(item, items) { gives_way(item, scanned) }
  }

  prove every item in items { ended.has(item) or gives_way(item, items) }
  prove if first_halves.min_by(item => item.size) is some(shortest) { kept.has(shortest) }
  prove if items.max_by(item => item.size) is some(longest) { ended.has(longest) }
  kept
}

spec fn gives_way(item: Item, others: [Item]) -> Bool {
  item.could_go_on and any other in others { other.size > item.size }
}

spec fn Outline.runs_into_repeat(self, item: Item, others: [Item], text: Str) -> Bool {
  any first in others {
    first.level == item.level and first.size < item.size and @precedes_deeper_label(first, text)
  }
}

// An item can't stop early at a hyphen that the conventions take for a separator.
fn Outline.without_false_dashes(self, items: [Item], context: Context) -> List<Item> {
  proved require every item in items { @has_levels_for(item) }
  claim every item in result { items.has(item) }
  claim every item in items { result.has(item) or gives_way(item, items) }

  if not items.any(item => item.could_go_on and item.ending is :hyphen) { return copy items }

  whole = @apply_conventions(items.filter(item => not item.could_go_on), context)
  items.filter(
    item => not (item.could_go_on
      and item.ending is :hyphen
      and whole.any(other => other.size > item.size))
  )
}

fn goes_past_comma(item: Item, others: [Item]) -> Bool {
  item.could_go_on and item.ending is not :hyphen and others.any(other => other.goes_on_from(item))
}

// Whether the next item can state one of this one's levels again, as in "Chapter 3, Section 4.2".
// If it can't, as in "Chapter 3, Section 2", the two are one path.
fn Outline.is_restated(self, item: Item, text: Str, previous: [Int]) -> Bool {
  require @has_levels_for(item) and text.is_boundary(item.size)

  @items_after(item, text, previous).any(next => next.level < item.level + item.numbers.size)
}

// The ways to read the next item, if this one ends where it does.
fn Outline.items_after(self, item: Item, text: Str, previous: [Int]) -> List<Item> {
  require @has_levels_for(item) and text.is_boundary(item.size)

  if not @can_follow(item, previous) { return [] }
  (link, rest) = syntax.scan_link(text[item.size..]) else return []
  context = Context { link, previous: path_after(previous, item) }
  items = @able_to_end(syntax.scan_items(@scheme, rest), rest, context.previous)
  @apply_conventions(@without_false_dashes(items, context), context)
}
