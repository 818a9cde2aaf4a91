// Finds the paths that one item could mean, given the item before it.

part of sectionrefs

// What came before an item: a path, and the link after it.
data Context { link: Link, previous: SectionPath }

// The byte where an item begins, and what came before it.
data Position { start: Size, context: Context }

spec fn Outline.can_read_at(self, text: Str, position: Position) -> Bool {
  text.is_boundary(position.start) and @can_precede(position.context.previous)
}

// The citation names one of the outline's parts, and runs from `start` to a link or the end.
spec fn Outline.is_cited_at(self, text: Str, start: Size, citation: Citation) -> Bool {
  @has_part(citation.path)
    and start == citation.span.start
    and start < citation.span.end
    and citation.span.is_in(text)
    and syntax.is_item_end(text[citation.span.end..])
}

// Every path that the next item could mean. There's at least one.
fn Outline.readings(self, text: Str, position: Position) -> List<Citation> fails TextError {
  proved require @can_read_at(text, position)
  claim if fails TextError(error) { error.span.is_in(text) }
  claim if succeeds { result.size >= 1 }
  claim if succeeds {
    every reading in result { @is_reading_at(text, position, reading) }
  }

  claim every other: Citation {
    if @is_reading_at(text, position, other) {
      succeeds
        and any reading in result { reading.path == other.path and reading.span == other.span }
    }
  }

  rest = text[position.start..]
  items = @items_at(rest, position.context)
  if items.is_empty() {
    size = syntax.unreadable_size(rest)
    fail TextError {
      problem: if size == 0 { :missing_item } else { :unreadable },
      span: position.span(size),
    }
  }

  var meant = @apply_conventions(items, position.context)

  // Joining leaves no item open, but that isn't proved, and an open one would skip the text after
  // it.
  meant.retain(item => not item.is_open())
  if meant.is_empty() {
    fail TextError { problem: :nothing_to_inherit, span: position.span(items[0].size) }
  }

  readings = meant.map(item => @complete(item, position))
  prove every item in meant {
    any reading in readings { reading.completes(item, position) }
  }

  // The contents come last, so that they can't overrule what the text says.
  existing = readings.filter(reading => @may_exist(reading.path))

  // Without this step, it takes the prover's longer search to show that no reading is lost.
  prove every other: Citation {
    if @is_reading_at(text, position, other) {
      any reading in readings { reading.path == other.path and reading.span == other.span }
    }
  }

  if existing.is_empty() {
    fail TextError { problem: :no_such_part, span: readings[0].span }
  }

  existing
}

// The items that the text may begin with.
fn Outline.items_at(self, text: Str, context: Context) -> List<Item> {
  spec written = syntax.scan_items(@scheme, text)

  claim every whole in result {
    whole.fits(@scheme, text) and any item in written { @is_read_as(item, whole, text, context) }
  }

  claim every item in written {
    any whole in result { @is_read_as(item, whole, text, context) }
      or may_come_to_nothing(item, written)
      or gives_way(item, written)
      or @runs_into_repeat(item, written, text)
  }

  claim every item in result {
    @is_whole(item, text, context.previous) or runs_backward(item, context)
  }

  // Nothing but a range's end is shortened.
  claim if context.link is not :range { result == @whole_items(written, text, context) }

  scanned = syntax.scan_items(@scheme, text)
  digits = end_digits(text, context.link)
  start = context.previous
  if not scanned.any(item => @lacks_digits(item, digits, start)) {
    return @whole_items(scanned, text, context)
  }

  // A second half repeats the whole number, and an end's depth isn't known until that's joined on.
  lengthened = scanned.map(item => @lengthened(item, digits, start))
  prove every i in 0..scanned.size {
    if may_come_to_nothing(lengthened[i], lengthened) { may_come_to_nothing(scanned[i], scanned) }
  }

  wholes = @whole_items(lengthened, text, context)
  items = wholes.map(item => @as_written_if_shallow(item, digits, start))

  prove every i in 0..scanned.size {
    every k in 0..wholes.size {
      if @grows_into(lengthened[i], wholes[k], text) {
        @is_read_as(scanned[i], items[k], text, context)
          and (items[k] == wholes[k] or runs_backward(items[k], context))
      }
    }
  } by {
    shortening_reads_item(self, scanned[i], wholes[k], text, context)
  }

  items
}

// The scanned items that end where an item can, each with its second halves.
fn Outline.whole_items(self, scanned: [Item], text: Str, context: Context) -> List<Item> {
  proved require every item in scanned { item.fits(@scheme, text) }
  claim every whole in result {
    whole.fits(@scheme, text) and any item in scanned { @grows_into(item, whole, text) }
  }

  claim every item in scanned {
    any whole in result { @grows_into(item, whole, text) }
      or may_come_to_nothing(item, scanned)
      or gives_way(item, scanned)
      or @runs_into_repeat(item, scanned, text)
  }

  claim every item in result { @is_whole(item, text, context.previous) }

  // Open items are rare, and the rest needn't be copied.
  items = if scanned.any(item => item.is_open()) {
    @without_false_ends(@able_to_end(scanned, text, context.previous), text, context)
  } else {
    @without_false_ends(scanned, text, context)
  }

  @join_repeats(items, text, context.previous)
}

// An open item only counts if it's a first half. If one with a label is, that word is a label.
fn Outline.able_to_end(self, scanned: [Item], text: Str, previous: [Int]) -> List<Item> {
  proved require every item in scanned { item.fits(@scheme, text) }
  claim every item in result { scanned.has(item) }
  claim every item in scanned { result.has(item) or may_come_to_nothing(item, scanned) }

  items = scanned.filter(item => not item.is_open() or @can_end(item, text, previous))
  if not items.any(item => item.is_open() and item.label is not none) { return items }
  items.filter(item => item.label is not none)
}

spec fn may_come_to_nothing(item: Item, others: [Item]) -> Bool {
  item.is_open()
    or (item.label is none and any other in others { other.is_open() and other.label is not none })
}

// An item can't stop at a hyphen or a comma that belongs to a longer one, or run on into a repeat.
fn Outline.without_false_ends(self, scanned: [Item], text: Str, context: Context) -> List<Item> {
  proved require every item in scanned { item.fits(@scheme, text) }
  claim result.is_empty() == scanned.is_empty()
  claim every item in result { scanned.has(item) }
  claim every item in scanned {
    result.has(item) or gives_way(item, scanned) or @runs_into_repeat(item, scanned, text)
  }

  items = @without_false_dashes(scanned, context)
  first_halves = @first_halves(items, text, context.previous)
  ended = items.filter(
    item => first_halves.has(item)
      or not goes_past_comma(item, items)
      or @is_restated(item, text, context.previous)
  )
  kept = ended.filter(item => not misses_repeat(item, first_halves))

  prove if scanned.max_by(item => item.size) is some(longest) { items.has(longest) }
  prove every item in items {
    if misses_repeat(item, first_halves) { @runs_into_repeat(item, scanned, text) }
  }

  prove every item in items {
    if gives_way(item, items) { gives_way(item, scanned) }
  }

  prove every item in items { ended.has(item) or gives_way(item, items) }
  prove if first_halves.min_by(item => item.size) is some(shortest) { kept.has(shortest) }
  prove if items.max_by(item => item.size) is some(longest) { ended.has(longest) }
  kept
}

spec fn gives_way(item: Item, others: [Item]) -> Bool {
  item.could_go_on and any other in others { other.size > item.size }
}

spec fn Outline.runs_into_repeat(self, item: Item, others: [Item], text: Str) -> Bool {
  any first in others {
    first.level == item.level and first.size < item.size and @precedes_deeper_label(first, text)
  }
}

// An item can't stop early at a hyphen that the conventions take for a separator.
fn Outline.without_false_dashes(self, items: [Item], context: Context) -> List<Item> {
  proved require every item in items { @has_levels_for(item) }
  claim every item in result { items.has(item) }
  claim every item in items { result.has(item) or gives_way(item, items) }

  if not items.any(item => item.could_go_on and item.ending is :hyphen) { return copy items }

  whole = @apply_conventions(items.filter(item => not item.could_go_on), context)
  items.filter(item => not (item.could_go_on and is_cut_short(item, whole)))
}

fn goes_past_comma(item: Item, others: [Item]) -> Bool {
  item.could_go_on and item.ending is not :hyphen and others.any(other => other.goes_on_from(item))
}

// Whether the next item can state one of this one's levels again, as in "Chapter 3, Section 4.2".
// If it can't, as in "Chapter 3, Section 2", the two are one path.
fn Outline.is_restated(self, item: Item, text: Str, previous: [Int]) -> Bool {
  require @has_levels_for(item) and text.is_boundary(item.size)

  @items_after(item, text, previous).any(next => next.level < item.level + item.numbers.size)
}

// The ways to read the next item, if this one ends where it does.
fn Outline.items_after(self, item: Item, text: Str, previous: [Int]) -> List<Item> {
  require @has_levels_for(item) and text.is_boundary(item.size)

  if not @can_follow(item, previous) { return [] }
  (link, rest) = syntax.scan_link(text[item.size..]) else return []
  context = Context { link, previous: path_after(previous, item) }
  items = @able_to_end(syntax.scan_items(@scheme, rest), rest, context.previous)
  @apply_conventions(@without_false_dashes(items, context), context)
}

// The items that can follow the previous path, without those that a convention rules out.
fn Outline.apply_conventions(self, items: [Item], context: Context) -> List<Item> {
  proved require every item in items { @has_levels_for(item) }
  claim every item in result { items.has(item) and @may_be_meant(item, items, context) }
  claim every item in items {
    if @may_be_meant(item, items, context) { result.has(item) }
  }

  claim if any item in items { @can_follow(item, context.previous) } { result.size >= 1 }

  // No convention may guess the level of a lone marker in a plain list.
  claim every item in items {
    if @is_lone_marker(item, context) { result.has(item) }
  }

  // After another level's label, only a semicolon, a hyphen or going deeper rules a reading out.
  claim if context.link is not :semicolon and names_other_level(items, context.previous) {
    every item in items {
      result.has(item)
        or not @can_follow(item, context.previous)
        or item.ending is :hyphen
        or @deepens_unmarked(item, context.previous, has_full_path(items))
    }
  }

  possible = @able_to_follow(items, context.previous)
  may_be_full = has_full_path(items)
  best = possible.min_by(item => @doubt(item, context, may_be_full)) else return []
  least_doubt = @doubt(best, context, may_be_full)
  plausible = possible.filter(item => @doubt(item, context, may_be_full) == least_doubt)
  prove every item in possible { least_doubt <= @doubt(item, context, may_be_full) }
  prove items.has(best) and @can_follow(best, context.previous)
  prove every item in items {
    plausible.has(item)
      == (@can_follow(item, context.previous) and @doubt(item, context, may_be_full) <= least_doubt)
  }

  prove every item in items {
    not @may_be_meant(item, items, context) or plausible.has(item)
  }

  prove every item in plausible { items.has(item) }
  prove every item in plausible {
    not (@may_be_meant(item, items, context) and is_cut_short(item, plausible))
  }

  prove plausible.max_by(item => item.size) is some(longest)
    and not is_cut_short(longest, plausible)
  plausible.filter(item => not is_cut_short(item, plausible))
}

fn has_full_path(items: [Item]) -> Bool { items.any(item => item.level == 0) }

// Ranks an item by two conventions, of which the first counts for more. `may_be_full` is whether
// its text can also be read as a full path.
fn Outline.doubt(self, item: Item, context: Context, may_be_full: Bool) -> (Bool, Bool) {
  require @has_levels_for(item)

  (@deepens_unmarked(item, context.previous, may_be_full), not @is_settled(item, context))
}

fn Outline.has_levels_for(self, item: Item) -> Bool {
  item.level + item.numbers.size <= @scheme.levels.size
}

fn Position.span(self, size: Size) -> Span {
  require @start + size <= Size.largest()

  Span { start: @start, end: @start + size }
}

fn Outline.complete(self, item: Item, position: Position) -> Citation {
  proved require position.start + item.size <= Size.largest()
  claim result.completes(item, position)
  claim if @can_precede(position.context.previous)
      and @scheme.has_numbers(item.level, item.numbers) {
    if @can_follow(item, position.context.previous) { @scheme.can_write(result.path) }
  }

  Citation {
    path: path_after(position.context.previous, item),
    inherited: min(item.level, position.context.previous.size),
    span: position.span(item.size),
  }
}

fn path_after(previous: [Int], item: Item) -> SectionPath {
  paths.joined_at(previous, item.level, item.numbers)
}

// The previous path has to have each level that the item leaves out, unless it's optional. It takes
// a label or brackets to begin where that path has no number, so "3, 5" never means 3.5, and
// "7(a), 8" never means 7.8.
fn Outline.can_follow(self, item: Item, previous: [Int]) -> Bool {
  require @has_levels_for(item)

  if @drops_separator(item) {
    return item.level < previous.size and previous[item.level] != skipped
  }

  every index in previous.size..item.level { @scheme.levels[index].is_optional }
}

fn Outline.able_to_follow(self, items: [Item], previous: [Int]) -> List<Item> {
  proved require every item in items { @has_levels_for(item) }

  items.filter(item => @can_follow(item, previous))
}

// Whether nothing marks the level that the item begins at, as when 4.7 is shortened to 7.
fn Outline.drops_separator(self, item: Item) -> Bool {
  require @has_levels_for(item)

  item.level > 0 and not item.has_own_label() and not @scheme.levels[item.level].has_brackets()
}

// A label doesn't mark a plain number's level if it could as well name a later marker of a full
// path, as in "Section 3.5".
fn Outline.is_unmarked(self, item: Item, may_be_full: Bool) -> Bool {
  require @has_levels_for(item)

  @drops_separator(item)
    or (may_be_full and item.level > 0 and not @scheme.levels[item.level].has_brackets())
}

// Whether this reading takes a plain dotted number deeper than the previous path, as it would if
// "4.2, 4.3" meant 4.4.3, or into a level that that path skips. A second half's numbers are marked
// by what it repeats.
fn Outline.deepens_unmarked(self, item: Item, previous: [Int], may_be_full: Bool) -> Bool {
  require @has_levels_for(item)

  if not @is_unmarked(item, may_be_full) { return false }
  for index in 0..item.numbers.size - item.joined {
    if item.numbers[index] == skipped { continue }
    if index > 0 and not @scheme.levels[item.level + index].has_separator() { break }
    if item.level + index >= previous.size or previous[item.level + index] == skipped {
      return true
    }
  }

  false
}

// Whether a convention puts this reading beyond doubt. After a semicolon, what can be a full path
// is one, as in "3:16; 7". Otherwise a level that's written with its label lasts until another
// label, as in "Chapter 3, Sections 2 and 7".
fn Outline.is_settled(self, item: Item, context: Context) -> Bool {
  require @has_levels_for(item)

  if context.link is :semicolon { return item.level == 0 }
  if item.label is some(named) and named != item.level { return false }
  item.level == context.previous.size - 1 and @scheme.levels[item.level].is_labeled()
}

// Whether this reading stops at a hyphen that another takes as a separator, as it would if
// "2-01, 2-09" ended with the range from 2-02 to 2-09.
fn is_cut_short(item: Item, others: [Item]) -> Bool {
  item.ending is :hyphen and others.any(other => other.size > item.size)
}
