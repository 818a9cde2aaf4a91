// Reads a list of items, each in the context of the one before it.

part of sectionrefs

// Byte offsets in the text that was parsed, so that `text[start..end]` is what it covers.
pub data Span { start: Size, end: Size } where start <= end

// One part that a text names.
pub data Citation {
  path: SectionPath,
  // How many of the path's first levels come from the citation before it.
  inherited: Size,
  span: Span,
  // The other paths that the same text could mean. If there are any, `path` is only the likeliest.
  alternatives: List<SectionPath> = [],
}

// The path takes its first levels from `previous`, and has at least one of its own below them.
spec fn Citation.inherits_from(self, previous: [Int]) -> Bool {
  @inherited < @path.size
    and @inherited <= previous.size
    and @path[..@inherited] == previous[..@inherited]
}

// One entry in a list: a single part, or a range if it has a `last`.
pub data Reference { first: Citation, last: Citation?, span: Span }

// The citation that the next reference inherits from.
fn Reference.end(self) -> read Citation {
  if @last is some(last) { last } else { @first }
}

// A range's end inherits from its start, and is a later part.
spec fn Reference.inherits_from(self, previous: [Int]) -> Bool {
  @first.inherits_from(previous)
    and if @last is some(last) { last.ends_range_from(@first) } else { true }
}

spec fn Citation.ends_range_from(self, first: Citation) -> Bool {
  @inherits_from(first.path) and paths.comes_before(first.path, @path)
}

pub type Problem =
  | unreadable
  | missing_item
  | nothing_to_inherit
  | backward_range
  | chained_range
  | no_such_part
  // Only expanding fails with the rest.
  | ambiguous(List<SectionPath>)
  | needs_contents
  | too_many_paths(Size)

pub data TextError { problem: Problem, span: Span }

pub TextError is Shown {
  fn text(self) -> Text {
    reason = match @problem {
      :unreadable => "this doesn't fit the outline's levels"
      :missing_item => "an item is missing here"
      :nothing_to_inherit => "this leaves out levels that it can't take from the item before it"
      :backward_range => "this range's end isn't a later part than its start"
      :chained_range => "this range has more than two ends"
      :no_such_part => "this isn't in the table of contents"
      :ambiguous(readings) => "this could mean any of the paths {readings}"
      :needs_contents => "this range crosses parents, so expanding it takes a table of contents"
      :too_many_paths(limit) => "this takes the list past max_paths, which is {limit}"
    }

    "bytes {@span.start} to {@span.end}: {reason}"
  }
}

// Where an item begins, and what came before it.
data Context { start: Size, link: Link, previous: SectionPath }

spec fn Outline.can_read_at(self, text: Str, context: Context) -> Bool {
  text.is_boundary(context.start) and @can_precede(context.previous)
}

// The citation names one of the outline's parts, and covers some whole characters from `start` on.
spec fn Outline.is_cited_at(self, text: Str, start: Size, citation: Citation) -> Bool {
  @has_part(citation.path)
    and start == citation.span.start
    and start < citation.span.end
    and text.is_boundary(citation.span.end)
}

// Reads a list such as "4.2(a)–(c), (f) and 7". A blank text is an empty list.
//
// Where a marker fits two levels, this flags its citation with `alternatives`, and reads what
// follows in the light of the likeliest.
pub fn Outline.parse(self, text: Str) -> List<Reference> fails TextError {
  claim if succeeds { each_inherits_from_the_last(result) }

  var references = List<Reference>()
  var next = first_context(text)
  while next is some(context) {
    invariant if next is some(coming) {
      coming.previous == path_before(references, references.size) and @can_read_at(text, coming)
    }

    decreases if next is some(coming) { text.size + 1 - coming.start } else { 0 }

    reference = @read_reference(text, context)
    next = context_after(text, reference.end())
    if next?.link == :range {
      fail TextError { problem: :chained_range, span: reference.span }
    }

    references.push(reference)
  }

  references
}

spec fn each_inherits_from_the_last(references: [Reference]) -> Bool {
  every i in 0..references.size { references[i].inherits_from(path_before(references, i)) }
}

spec fn path_before(references: [Reference], index: Int) -> [Int] {
  if references.get(index - 1) is some(before) { before.end().path } else { [] }
}

fn Outline.read_reference(self, text: Str, context: Context) -> Reference fails TextError {
  proved require @can_read_at(text, context)
  claim if succeeds { result.inherits_from(context.previous) }
  claim if succeeds { context.start <= result.end().span.start }
  claim if succeeds { @is_cited_at(text, result.end().span.start, result.end()) }

  first = likeliest(@starts(text, context), start => distance(context.previous, start.path))
  last = @read_range_end(text, first)
  span = Span { start: first.span.start, end: last?.span.end else first.span.end }
  Reference { first, last, span }
}

// Every path that a reference could begin with. A range's end can settle its start: in
// "(h), (i)–(iii)", (i) has to be a roman numeral.
fn Outline.starts(self, text: Str, context: Context) -> List<Citation> fails TextError {
  proved require @can_read_at(text, context)
  claim if succeeds { result.size >= 1 }
  claim if succeeds {
    every start in result {
      start.inherits_from(context.previous) and @is_cited_at(text, context.start, start)
    }
  }

  prefer(@readings(text, context), start => @can_finish(text, start))
}

fn Outline.can_finish(self, text: Str, first: Citation) -> Bool {
  proved require @is_cited_at(text, first.span.start, first)

  _ = @read_range_end(text, first) catch _ { return false }
  true
}

// Returns none if `first` doesn't start a range.
fn Outline.read_range_end(self, text: Str, first: Citation) -> Citation? fails TextError {
  proved require @is_cited_at(text, first.span.start, first)
  claim if succeeds and result is some(last) {
    last.ends_range_from(first)
      and first.span.end < last.span.start
      and @is_cited_at(text, last.span.start, last)
  }

  context = try context_after(text, first)
  if context.link is not :range { return none }

  readings = @readings(text, context)
  ends = readings.filter(end => paths.comes_before(first.path, end.path))
  if ends.is_empty() {
    span = Span { start: first.span.start, end: readings[0].span.end }
    fail TextError { problem: :backward_range, span }
  }

  // A range in digits tends to stay at its depth, however long it is, as "3:1–14" does.
  stays_level = @scheme.levels[first.path.size - 1].style.uses_digits()
  likeliest(
    ends,
    end => (stays_level and end.path.size != first.path.size, distance(first.path, end.path)),
  )
}

fn first_context(text: Str) -> Context? {
  rest = words.skip_spaces(text)
  if rest.is_empty() { return none }
  Context { start: text.size - rest.size, link: :semicolon, previous: [] }
}

fn context_after(text: Str, citation: Citation) -> Context? {
  proved require text.is_boundary(citation.span.end)
  claim if result is some(next) {
    next.previous == citation.path
      and citation.span.end < next.start
      and text.is_boundary(next.start)
  }

  (link, rest) = try syntax.scan_link(text[citation.span.end..])
  Context { start: text.size - rest.size, link, previous: citation.path }
}

// Every path that the next item could mean. There's at least one.
fn Outline.readings(self, text: Str, context: Context) -> List<Citation> fails TextError {
  proved require @can_read_at(text, context)
  claim if succeeds { result.size >= 1 }
  claim if succeeds {
    every reading in result {
      reading.inherits_from(context.previous) and @is_cited_at(text, context.start, reading)
    }
  }

  rest = text[context.start..]
  items = syntax.scan_items(@scheme, rest)
  if items.is_empty() {
    size = syntax.unreadable_size(rest)
    fail TextError {
      problem: if size == 0 { :missing_item } else { :unreadable },
      span: context.span(size),
    }
  }

  meant = @apply_conventions(items, context)
  if meant.is_empty() {
    fail TextError { problem: :nothing_to_inherit, span: context.span(items[0].size) }
  }

  readings = meant.map(item => @complete(item, context))

  // The contents come last, so that they can't overrule what the text says.
  existing = readings.filter(reading => @may_exist(reading.path))
  if existing.is_empty() {
    fail TextError { problem: :no_such_part, span: readings[0].span }
  }

  existing
}

// The items that can follow the previous path, without those that a convention rules out.
fn Outline.apply_conventions(self, items: [Item], context: Context) -> List<Item> {
  proved require every item in items { @has_levels_for(item) }
  claim every item in result { items.has(item) and @can_follow(item, context.previous) }

  possible = items.filter(item => @can_follow(item, context.previous))
  plausible = prefer(possible, item => not @deepens_unmarked(item, context.previous))
  settled = prefer(plausible, item => @is_settled(item, context))
  prefer(settled, item => not is_cut_short(item, settled))
}

fn Outline.has_levels_for(self, item: Item) -> Bool {
  item.level + item.numbers.size <= @scheme.levels.size
}

// The choices that pass a test, or all of them if none does.
fn prefer<T: Copy>(choices: [T], is_preferred: fn(T) -> Bool) -> List<T> {
  preferred = choices.filter(is_preferred)
  if preferred.is_empty() { choices.list() } else { preferred }
}

fn Context.span(self, size: Size) -> Span {
  require @start + size <= Size.largest()

  Span { start: @start, end: @start + size }
}

fn Outline.complete(self, item: Item, context: Context) -> Citation {
  require item.level <= context.previous.size and context.start + item.size <= Size.largest()

  // Nothing is inherited at or below the level that the item states.
  claim result.inherits_from(context.previous) and result.inherited == item.level
  claim result.path[item.level..] == item.numbers
  claim result.span.start == context.start and result.span.end == context.start + item.size
  claim if @can_precede(context.previous) and @scheme.has_numbers(item.level, item.numbers) {
    @scheme.can_write(result.path)
  }

  Citation {
    path: context.previous[..item.level] + item.numbers,
    inherited: item.level,
    span: context.span(item.size),
  }
}

// The previous path has to have each level that the item leaves out. It takes a label or brackets
// to begin below that path, so "3, 5" never means 3.5.
fn Outline.can_follow(self, item: Item, previous: [Int]) -> Bool {
  require @has_levels_for(item)

  item.level < previous.size or (item.level == previous.size and not @drops_separator(item))
}

// Whether nothing marks the level that the item begins at, as when 4.7 is shortened to 7.
fn Outline.drops_separator(self, item: Item) -> Bool {
  require @has_levels_for(item)

  item.level > 0 and not item.has_label and not @scheme.levels[item.level].has_brackets()
}

// Whether this reading takes a plain dotted number deeper than the previous path, as it would if
// "4.2, 4.3" meant 4.4.3.
fn Outline.deepens_unmarked(self, item: Item, previous: [Int]) -> Bool {
  require @has_levels_for(item)

  below = @scheme.levels[item.level + 1..item.level + item.numbers.size]
  dotted = below.find_where(level => not level.has_separator()) else below.size
  @drops_separator(item) and item.level + 1 + dotted > previous.size
}

// Whether a convention puts this reading beyond doubt. After a semicolon, what can be a full path
// is one, as in "3:16; 7". Otherwise a level that's written with its label lasts until another
// label, as in "Chapter 3, Sections 2 and 7".
fn Outline.is_settled(self, item: Item, context: Context) -> Bool {
  require @has_levels_for(item)

  if context.link is :semicolon { return item.level == 0 }
  item.level == context.previous.size - 1 and @scheme.levels[item.level].is_labeled()
}

// Whether this reading stops at a hyphen that another takes as a separator, as it would if
// "2-01, 2-09" ended with the range from 2-02 to 2-09.
fn is_cut_short(item: Item, others: [Item]) -> Bool {
  item.ends_at_hyphen and others.any(other => other.size > item.size)
}

// Picks the reading with the lowest rank, and flags it with all the others.
fn likeliest<Rank: Ordered>(readings: [Citation], rank: fn(Citation) -> Rank) -> Citation {
  proved require readings.size >= 1
  claim any reading in readings {
    reading.path == result.path
      and reading.inherited == result.inherited
      and reading.span == result.span
  }

  claim every reading in readings {
    reading.path == result.path or result.alternatives.has(reading.path)
  }

  claim every path in result.alternatives {
    path != result.path and readings.any(reading => reading.path == path)
  }

  best = readings.min_by(rank) else panic("an item with no readings is refused")
  Citation {
    ..best,
    alternatives: readings.map(reading => reading.path).filter(path => path != best.path),
  }
}

// Lists mostly move forward, in short steps, at one depth. This ranks a path by those, in that
// order.
fn distance(previous: [Int], path: [Int]) -> (Bool, i128, Bool) {
  common = path.common_prefix(previous).size
  step = if common == path.size { 0 } else { i128(path[common]) - (previous.get(common) else 0) }
  (step <= 0, step.abs(), path.size != previous.size)
}
