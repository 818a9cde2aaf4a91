// What the claims of `parse` mean. They take the scanner's word for what an item, a link and a
// space are.

part of sectionrefs

// The references account for the whole text. There are only spaces before the first, a link between
// each two, and perhaps a full stop after the last. Only a blank text has none.
spec fn Outline.is_list_of(self, text: Str, references: [Reference], chosen: ChosenPaths) -> Bool {
  last = references.last() else return words.skip_spaces(text).is_empty()
  ends_list(text, last.span.end) and every i in 0..references.size {
    position_of(text, references.get(i - 1), references[i].first) is some(position)
      and @is_reference_at(text, position, references[i], chosen)
  }
}

// Each end is a reading of its text, and is flagged with the others unless it was chosen. The span
// covers both.
spec fn Outline.is_reference_at(
  self,
  text: Str,
  position: Position,
  reference: Reference,
  chosen: ChosenPaths,
) -> Bool {
  opaque

  first = reference.first
  if not @is_start_at(text, position, first, chosen) { return false }
  last = reference.last else return reference.span == first.span

  reference.span.start == first.span.start
    and reference.span.end == last.span.end
    and @is_end_after(text, first, last, chosen)
}

spec fn Outline.is_start_at(
  self,
  text: Str,
  position: Position,
  first: Citation,
  chosen: ChosenPaths,
) -> Bool {
  @is_reading_at(text, position, first)
    and (chosen.has(first.span.start) or @flags_other_starts(text, position, first))
}

spec fn Outline.is_end_after(
  self,
  text: Str,
  first: Citation,
  last: Citation,
  chosen: ChosenPaths,
) -> Bool {
  @is_range_end(text, first, last)
    and (chosen.has(last.span.start) or @flags_other_ends(text, first, last))
}

// Every reading is the path or one of its alternatives, unless it begins a range that has no end.
// Every alternative is another reading.
spec fn Outline.flags_other_starts(self, text: Str, position: Position, first: Citation) -> Bool {
  every other: Citation {
    if @is_reading_at(text, position, other) {
      first.may_mean(other.path) or @is_dead_end(text, other)
    }
  }
    and every path in first.alternatives {
      path != first.path
        and any other: Citation { @is_reading_at(text, position, other) and other.path == path }
    }
}

spec fn Outline.flags_other_ends(self, text: Str, first: Citation, last: Citation) -> Bool {
  every other: Citation {
    if @is_range_end(text, first, other) { last.may_mean(other.path) }
  }
    and every path in last.alternatives {
      path != last.path
        and any other: Citation { @is_range_end(text, first, other) and other.path == path }
    }
}

// No reading, even an alternative, has a skip where it mustn't.
spec fn Outline.has_sound_skips(self, references: [Reference]) -> Bool {
  every reference in references {
    @is_soundly_cited(reference.first) and @is_soundly_cited(reference.last else reference.first)
  }
}

spec fn Outline.is_soundly_cited(self, citation: Citation) -> Bool {
  @scheme.skips_only_optional(citation.path)
    and every path in citation.alternatives { @scheme.skips_only_optional(path) }
}

spec fn has_due_marks(references: [Reference], chosen: ChosenPaths) -> Bool {
  every i in 0..references.size {
    references[i].has_due_marks(ends_certain(references.get(i - 1)), chosen)
  }
}

spec fn Reference.has_due_marks(self, follows_certain: Bool, chosen: ChosenPaths) -> Bool {
  @first.has_due_mark(follows_certain, chosen)
    and if @last is some(last) { last.has_due_mark(@first.is_certain(), chosen) } else { true }
}

// Only what follows a flag or a mark is marked, and it has to be if it inherits or is flagged too.
spec fn Citation.has_due_mark(self, follows_certain: Bool, chosen: ChosenPaths) -> Bool {
  if chosen.has(@span.start) { return @is_certain() }
  if follows_certain { return not @rests_on_guess }
  @rests_on_guess or (@inherited == 0 and @alternatives.size == 0)
}

spec fn Citation.is_certain(self) -> Bool { @alternatives.size == 0 and not @rests_on_guess }

spec fn ends_certain(before: Reference?) -> Bool {
  reference = before else return true
  (reference.last else reference.first).is_certain()
}

// One of the list's citations starts at the choice's byte, and has its path.
spec fn has_choice(references: [Reference], choice: Choice) -> Bool {
  any reference in references {
    reference.first.meets(choice) or (reference.last else reference.first).meets(choice)
  }
}

spec fn Citation.meets(self, choice: Choice) -> Bool {
  @span.start == choice.start and @path == choice.path
}

spec fn Citation.may_mean(self, path: SectionPath) -> Bool {
  path == @path or @alternatives.has(path)
}

// A range's end comes after a dash, inherits from its start, and is a later part.
spec fn Outline.is_range_end(self, text: Str, first: Citation, last: Citation) -> Bool {
  paths.comes_before(first.path, last.path)
    and position_between(text, first, last) is some(position)
    and position.context.link is :range
    and @is_reading_at(text, position, last)
}

spec fn Outline.is_dead_end(self, text: Str, first: Citation) -> Bool {
  text.is_boundary(first.span.end)
    and syntax.scan_link(text[first.span.end..]) is some((:range, _))
    and every last: Citation { not @is_range_end(text, first, last) }
}

// The citation is one of the outline's parts, and a reading of the very text that its span covers.
spec fn Outline.is_reading_at(self, text: Str, position: Position, citation: Citation) -> Bool {
  opaque

  if not @is_cited_at(text, position.start, citation) { return false }
  items = @items_at(text[position.start..], position.context)
  any item in items {
    citation.completes(item, position) and @may_be_meant(item, items, position.context)
  }
}

spec fn Outline.may_be_meant(self, item: Item, items: [Item], context: Context) -> Bool {
  opaque

  @has_levels_for(item)
    and @can_follow(item, context.previous)
    and every rival in items { not @overrules(rival, item, items, context) }
}

// Whether a convention prefers the rival. The first one that tells the two apart decides.
spec fn Outline.overrules(self, rival: Item, item: Item, items: [Item], context: Context) -> Bool {
  if not (@has_levels_for(item) and @has_levels_for(rival)) { return false }
  if not @can_follow(rival, context.previous) { return false }

  is_too_deep = @is_too_deep(item, items, context.previous)
  if is_too_deep != @is_too_deep(rival, items, context.previous) { return is_too_deep }
  if @is_settled(item, context) != @is_settled(rival, context) {
    return @is_settled(rival, context)
  }

  item.ending is :hyphen and rival.size > item.size
}

// Plain numbers may only go deeper after their own level's label, and if none of the text's items
// is a full path.
spec fn Outline.is_too_deep(self, item: Item, items: [Item], previous: [Int]) -> Bool {
  @has_levels_for(item)
    and @goes_deeper(item, previous)
    and not (item.has_own_label() and every other in items { other.level > 0 })
}

// One marker, with no semicolon, labeled level or hyphen to settle it. Its level is one that the
// previous path has a number at, or has brackets and only optional levels between that path and it.
spec fn Outline.is_lone_marker(self, item: Item, context: Context) -> Bool {
  level = @scheme.levels.get(item.level) else return false
  depth = context.previous.size
  if @scheme.levels.get(depth - 1) is some(latest) and latest.notation is :labeled { return false }
  if context.link is :semicolon or item.ending is :hyphen or item.numbers.size > 1 { return false }
  if item.level < depth and context.previous[item.level] != skipped { return true }
  level.notation is :parentheses | :square_brackets
    and every passed in depth..item.level { @scheme.levels[passed].is_optional }
}

// The items begin with a label, and not that of the level where the previous path ends.
spec fn names_other_level(items: [Item], previous: [Int]) -> Bool {
  every item in items { item.label is some(named) and named != previous.size - 1 }
}

// The path takes the levels above the one that the item states from the previous path, and no more.
// It skips any of those that the previous path doesn't reach.
spec fn Citation.completes(self, item: Item, position: Position) -> Bool {
  @inherited == min(item.level, position.context.previous.size)
    and @path == paths.cut_or_padded(position.context.previous, item.level) + item.numbers
    and @span.start == position.start
    and @span.end == position.start + item.size
}

// The position of a reference's first citation, or none if something else stands in front of it.
spec fn position_of(text: Str, before: Reference?, first: Citation) -> Position? {
  if before is some(reference) {
    position = try position_between(text, reference.last else reference.first, first)
    return if position.context.link is :range { none } else { position }
  }

  if first.span.start + words.skip_spaces(text).size != text.size { return none }
  Position { start: first.span.start, context: Context { link: :semicolon, previous: [] } }
}

// The position of `next`, or none unless there's a link, and nothing else, between the two.
spec fn position_between(text: Str, before: Citation, next: Citation) -> Position? {
  if not text.is_boundary(before.span.end) { return none }
  (link, rest) = try syntax.scan_link(text[before.span.end..])
  if next.span.start + rest.size != text.size { return none }
  Position { start: next.span.start, context: Context { link, previous: before.path } }
}

spec fn ends_list(text: Str, at: Size) -> Bool {
  text.is_boundary(at) and syntax.is_list_end(text[at..])
}

// Whether `text[start..end]` is safe to take.
spec fn Span.is_in(self, text: Str) -> Bool { text.is_boundary(@start) and text.is_boundary(@end) }
