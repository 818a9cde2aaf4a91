// Finds the paths that one item could mean, given the item before it.

part of sectionrefs

// The byte where an item begins, and what came before it.
data Position { start: Size, context: Context }

spec fn Outline.can_read_at(self, text: Str, position: Position) -> Bool {
  text.is_boundary(position.start) and @can_precede(position.context.previous)
}

// The citation names one of the outline's parts, and runs from `start` to a link or the end.
spec fn Outline.is_cited_at(self, text: Str, start: Size, citation: Citation) -> Bool {
  @has_part(citation.path)
    and start == citation.span.start
    and start < citation.span.end
    and citation.span.is_in(text)
    and syntax.is_item_end(text[citation.span.end..])
}

// Every path that the next item could mean. There's at least one.
fn Outline.readings(self, text: Str, position: Position) -> List<Citation> fails TextError {
  proved require @can_read_at(text, position)
  claim if fails TextError(error) { error.span.is_in(text) }
  claim if succeeds { result.size >= 1 }
  claim if succeeds {
    every reading in result { @is_reading_at(text, position, reading) }
  }

  claim every other: Citation {
    if @is_reading_at(text, position, other) {
      succeeds
        and any reading in result { reading.path == other.path and reading.span == other.span }
    }
  }

  rest = text[position.start..]
  items = @items_at(rest, position.context)
  if items.is_empty() {
    size = syntax.unreadable_size(rest)
    fail TextError {
      problem: if size == 0 { :missing_item } else { :unreadable },
      span: position.span(size),
    }
  }

  meant = @meant_items(items, position.context)
  if meant.is_empty() {
    fail TextError { problem: :nothing_to_inherit, span: position.span(items[0].size) }
  }

  readings = meant.map(item => @complete(item, position))
  prove every item in meant {
    any reading in readings { reading.completes(item, position) }
  }

  // The contents come last, so that they can't overrule what the text says.
  existing = readings.filter(reading => @may_exist(reading.path))

  // Without this step, it takes the prover's longer search to show that no reading is lost.
  prove every other: Citation {
    if @is_reading_at(text, position, other) {
      any reading in readings { reading.path == other.path and reading.span == other.span }
    }
  }

  if existing.is_empty() {
    fail TextError { problem: :no_such_part, span: readings[0].span }
  }

  existing
}

// The whole items that the conventions leave.
fn Outline.meant_items(self, items: [Item], context: Context) -> List<Item> {
  proved require every item in items { @has_levels_for(item) }
  claim every item in result {
    items.has(item)
      and @may_be_meant(item, items, context)
      and @can_follow(item, context.previous)
      and not item.is_open()
  }

  claim every item in items {
    result.has(item) or not @may_be_meant(item, items, context) or item.is_open()
  }

  var meant = @apply_conventions(items, context)

  // This drops nothing, since `whole_items` leaves no item open, but the proofs need it. Proving
  // that with a recursive spec function for `reaches_link` worked here, and broke slow/importer.sh.
  meant.retain(item => not item.is_open())
  meant
}

// The items that the text may begin with.
fn Outline.items_at(self, text: Str, context: Context) -> List<Item> {
  spec written = @scan_after(text, context.previous)

  claim @are_wholes_of(result, written, text, context)
  claim every item in result {
    @is_whole(item, text, context.previous) or runs_backward(item, context)
  }

  // Nothing but a range's end is shortened.
  claim if context.link is not :range { result == @whole_items(written, text, context) }

  scanned = @scan_after(text, context.previous)
  start = context.previous
  missing = missing_place(text, context.link)
  if missing is some(place) and scanned.any(item => @lacks_digits(item, place, start)) {
    return @whole_short_ends(scanned, text, context, place)
  }

  wholes = @whole_items(scanned, text, context)
  prove every item in scanned {
    every whole in wholes {
      if @grows_into(item, whole, text) { @is_read_as(item, whole, text, context) }
    }
  } by {
    full_number_reads_item(self, item, whole, text, context)
  }

  wholes
}

// Each whole item comes from a scanned one, and no scanned one is lost without a reason.
spec fn Outline.are_wholes_of(
  self,
  wholes: [Item],
  scanned: [Item],
  text: Str,
  context: Context,
) -> Bool {
  every whole in wholes {
    whole.fits(@scheme, text) and any item in scanned { @is_read_as(item, whole, text, context) }
  }
    and every item in scanned {
      any whole in wholes { @is_read_as(item, whole, text, context) }
        or item.is_open()
        or gives_way(item, scanned)
        or @runs_into_repeat(item, scanned, text)
    }
}

fn Outline.has_levels_for(self, item: Item) -> Bool {
  item.level + item.numbers.size <= @scheme.levels.size
}

fn Position.span(self, size: Size) -> Span {
  require @start + size <= Size.largest()

  Span { start: @start, end: @start + size }
}

fn Outline.complete(self, item: Item, position: Position) -> Citation {
  proved require position.start + item.size <= Size.largest()
  claim result.completes(item, position)
  claim if @can_precede(position.context.previous)
      and @scheme.has_numbers(item.level, item.numbers) {
    if @can_follow(item, position.context.previous) { @scheme.can_write(result.path) }
  }

  Citation {
    path: path_after(position.context.previous, item),
    inherited: min(item.level, position.context.previous.size),
    span: position.span(item.size),
  }
}

fn path_after(previous: [Int], item: Item) -> SectionPath {
  paths.joined_at(previous, item.level, item.numbers)
}
