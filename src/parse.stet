// Reads a list of items, each in the context of the one before it.

part of sectionrefs

// Byte offsets in the text that was parsed, so that `text[start..end]` is what it covers.
pub data Span { start: Size, end: Size } where start <= end

// One part that a text names.
pub data Citation {
  path: SectionPath,
  // How many of the path's first levels come from the citation before it.
  inherited: Size,
  span: Span,
  // The other paths that the item could mean, given the `path` of the citation before it. If there
  // are any, `path` is only the likeliest, and they may end elsewhere than its span does.
  alternatives: List<SectionPath> = [],
  // Whether another reading of an earlier flagged item might give this one another path.
  rests_on_guess: Bool = false,
}

// One entry in a list: a single part, or a range if it has a `last`.
pub data Reference { first: Citation, last: Citation?, span: Span }

// The citation that the next reference inherits from.
fn Reference.end(self) -> read Citation {
  if @last is some(last) { last } else { @first }
}

pub type Problem =
  | unreadable
  | missing_item
  | nothing_to_inherit
  | backward_range
  | chained_range
  | no_such_part
  // No citation starts where `parse_with` was given a choice, or that path isn't one of its
  // readings.
  | bad_choice
  // Only expanding fails with the rest.
  | ambiguous(List<SectionPath>)
  | needs_contents
  | too_many_paths(Size)

pub data TextError { problem: Problem, span: Span }

pub TextError is Shown {
  fn text(self) -> Text {
    reason = match @problem {
      :unreadable => "this doesn't fit the outline's levels"
      :missing_item => "an item is missing here"
      :nothing_to_inherit => "this leaves out levels that it can't take from the item before it"
      :backward_range => "this range's end isn't a later part than its start"
      :chained_range => "this range has more than two ends"
      :no_such_part => "this isn't in the table of contents"
      :bad_choice => "a choice here isn't a reading of a citation that starts at its byte"
      :ambiguous(readings) => "this could mean any of the paths {readings}"
      :needs_contents => "this range crosses parents, so expanding it takes a table of contents"
      :too_many_paths(limit) => "this takes the list past max_paths, which is {limit}"
    }

    "bytes {@span.start} to {@span.end}: {reason}"
  }
}

// Reads a list such as "4.2(a)–(c), (f) and 7". A blank text is an empty list.
//
// Where a marker fits two levels, this flags its citation with `alternatives`, and reads what
// follows in the light of the likeliest, with `rests_on_guess` set. It passes over a reading that
// leaves a later item unreadable.
pub fn Outline.parse(self, text: Str) -> List<Reference> fails TextError {
  claim if succeeds { @is_list_of(text, result, no_choices) }
  claim if succeeds { has_due_marks(result, no_choices) }
  claim if succeeds { @has_sound_skips(result) } by {
    list_has_sound_skips(self, text, result, no_choices)
  }

  claim if fails TextError(error) { error.span.is_in(text) }

  var references = @read_list(text, Route()) catch _ {
    @read_list(text, @longest_route(text, no_choices))
  }

  @mark_list(text, edit references, no_choices)
  references
}

fn Outline.read_list(self, text: Str, route: Route) -> List<Reference> fails TextError {
  claim if succeeds { @is_list_of(text, result, no_choices) }
  claim if succeeds {
    every reference in result { reference.is_in(text) }
  }

  claim if fails TextError(error) { error.span.is_in(text) }

  var references = List<Reference>()
  var next = first_position(text)
  while next is some(position) {
    invariant if next is some(coming) {
      @can_read_at(text, coming) and coming.context.link is not :range
    }

    invariant if references.last() is some(last) {
      @is_cited_at(text, last.end().span.start, last.end())
        and last.span.end == last.end().span.end
        and next == position_after(text, last.end())
    } else {
      next == first_position(text)
    }

    invariant every i in 0..references.size {
      @is_read_after(text, references.get(i - 1), references[i])
    }

    invariant every reference in references { reference.is_in(text) }
    decreases if next is some(coming) { text.size + 1 - coming.start } else { 0 }

    reference = @read_reference(text, position, route)

    // Without these steps, this takes the prover's longer search, which an importer doesn't run.
    proof {
      before = references.get(references.size - 1)
      prove reference.first.span.start == position.start
      prove position_of(text, before, reference.first) is some(own) and identical(own, position)
      prove @is_read_after(text, before, reference)
    }

    next = position_after(text, reference.end())
    if next?.context.link == :range {
      fail TextError { problem: :chained_range, span: reference.span }
    }

    references.push(reference)
  }

  references
}

// What `is_list_of` says of each reference, when there are no choices.
spec fn Outline.is_read_after(self, text: Str, before: Reference?, reference: Reference) -> Bool {
  opaque

  position_of(text, before, reference.first) is some(own)
    and @is_reference_at(text, own, reference, no_choices)
}

fn Outline.read_reference(self, text: Str, position: Position, route: Route) -> Reference
    fails TextError {
  proved require @can_read_at(text, position)
  claim if fails TextError(error) { error.span.is_in(text) }
  claim if succeeds { @is_reference_at(text, position, result, no_choices) }
  claim if succeeds { result.is_in(text) }
  claim if succeeds { position.start <= result.end().span.start }
  claim if succeeds { @is_cited_at(text, result.end().span.start, result.end()) }

  first = @likeliest(@starts(text, position), position.context, route)
  last = @read_range_end(text, first, route)
  span = Span { start: first.span.start, end: last?.span.end else first.span.end }
  Reference { first, last, span }
}

// Every path that a reference could begin with. A range's end can settle its start: in
// "(h), (i)–(iii)", (i) has to be a roman numeral.
fn Outline.starts(self, text: Str, position: Position) -> List<Citation> fails TextError {
  proved require @can_read_at(text, position)
  claim if fails TextError(error) { error.span.is_in(text) }
  claim if succeeds { result.size >= 1 }
  claim if succeeds {
    every start in result { @is_reading_at(text, position, start) }
  }

  claim every other: Citation {
    if succeeds and @is_reading_at(text, position, other) {
      result.any(start => start.path == other.path) or @is_dead_end(text, other)
    }
  }

  readings = @readings(text, position)
  starts = readings.filter(start => @is_viable_start(text, start))
  prove every reading in readings { starts.has(reading) or not @is_viable_start(text, reading) }
  prove every reading in readings { starts.has(reading) or @is_dead_end(text, reading) }
  prove every reading in readings {
    every other: Citation {
      if reading.path == other.path and reading.span == other.span and @is_dead_end(text, reading) {
        @is_dead_end(text, other)
      }
    }
  }

  // If none is viable, reading the range's end will say why.
  if starts.is_empty() { readings } else { starts }
}

// Whether the citation starts no range, or starts one whose end can be read.
fn Outline.is_viable_start(self, text: Str, first: Citation) -> Bool {
  proved require @is_cited_at(text, first.span.start, first)
  claim result or @is_dead_end(text, first)

  _ = @read_range_end(text, first, Route()) catch _ { return false }
  true
}

// Returns none if `first` doesn't start a range.
fn Outline.read_range_end(self, text: Str, first: Citation, route: Route) -> Citation?
    fails TextError {
  proved require @is_cited_at(text, first.span.start, first)
  claim if fails TextError(error) { error.span.is_in(text) }
  claim if fails { @is_dead_end(text, first) }
  claim if succeeds and result is some(last) {
    @is_range_end(text, first, last) and @flags_other_ends(text, first, last)
  }

  position = try position_after(text, first)
  if position.context.link is not :range { return none }

  readings = @readings(text, position)
  ends = readings.filter(end => paths.comes_before(first.path, end.path))
  prove every end in ends { @is_range_end(text, first, end) }

  prove every other: Citation {
    if @is_range_end(text, first, other) {
      any end in ends { end.path == other.path }
    }
  }

  if ends.is_empty() {
    span = Span { start: first.span.start, end: readings[0].span.end }
    fail TextError { problem: :backward_range, span }
  }

  last = @likeliest(ends, position.context, route)
  prove every end in ends {
    if last.is_same_reading(end) { @is_range_end(text, first, last) }
  } by {
    flag_keeps_reading(self, text, position, end, last)
  }

  last
}

spec fn Citation.is_same_reading(self, other: Citation) -> Bool {
  @path == other.path and @inherited == other.inherited and @span == other.span
}

proof fn flag_keeps_reading(
  outline: Outline,
  text: Str,
  position: Position,
  plain: Citation,
  flagged: Citation,
) {
  require text.size <= Size.max_items()
  claim if flagged.is_same_reading(plain) and outline.is_reading_at(text, position, plain) {
    outline.is_reading_at(text, position, flagged)
  }
}

fn first_position(text: Str) -> Position? {
  rest = words.skip_spaces(text)
  if rest.is_empty() { return none }
  Position { start: text.size - rest.size, context: Context { link: :semicolon, previous: [] } }
}

fn position_after(text: Str, citation: Citation) -> Position? {
  proved require text.is_boundary(citation.span.end)
  claim if result is some(next) {
    next.context.previous == citation.path
      and citation.span.end < next.start
      and text.is_boundary(next.start)
  }

  (link, rest) = try syntax.scan_link(text[citation.span.end..])
  Position { start: text.size - rest.size, context: Context { link, previous: citation.path } }
}

// Picks the route's reading, or else the one with the lowest rank, and flags it with all the
// others.
fn Outline.likeliest(self, readings: [Citation], context: Context, route: Route) -> Citation {
  proved require readings.size >= 1
  claim any reading in readings {
    reading.path == result.path
      and reading.inherited == result.inherited
      and reading.span == result.span
  }

  claim every reading in readings {
    reading.path == result.path or result.alternatives.has(reading.path)
  }

  claim every path in result.alternatives {
    path != result.path and readings.any(reading => reading.path == path)
  }

  best = readings.min_by(reading => (not route.has(reading), @rank(context, reading.path)))
    else panic("an item with no readings is refused")
  var alternatives = List<SectionPath>()
  for reading in readings {
    if reading.path != best.path { alternatives.push_unique(reading.path) }
  }

  Citation { ..best, alternatives }
}

// A range in digits tends to stay at its depth, however long it is, as "3:1–14" does.
fn Outline.rank(self, context: Context, path: [Int]) -> (Bool, (Bool, i128, Bool)) {
  depth = context.previous.size
  stays_level = context.link is :range
    and @scheme.levels.get(depth - 1) is some(level)
    and level.style.uses_digits()
  (stays_level and path.size != depth, distance(context.previous, path))
}

// Lists mostly move forward, in short steps, at one depth. This ranks a path by those, in that
// order.
fn distance(previous: [Int], path: [Int]) -> (Bool, i128, Bool) {
  common = path.common_prefix(previous).size
  step = if common < min(path.size, previous.size) {
    i128(path[common]) - previous[common]
  } else {
    // A step down passes over skips, so 7(a) is as near to 7 as 7.1 is.
    i128(path[common..].first_where(entry => entry != skipped) else 0)
  }

  (step <= 0, step.abs(), path.size != previous.size)
}
