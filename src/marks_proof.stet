// Why marking a list keeps what's claimed of it.

part of sectionrefs

spec fn Reference.is_in(self, text: Str) -> Bool {
  @first.span.is_in(text) and (@last else @first).span.is_in(text)
}

// Nothing differs but the marks, and the flags of what was chosen.
spec fn Reference.is_marked_copy(self, plain: Reference, chosen: ChosenPaths) -> Bool {
  if @span != plain.span or not @first.is_marked_copy(plain.first, chosen) { return false }
  last = @last else return plain.last is none
  plain.last is some(plain_last) and last.is_marked_copy(plain_last, chosen)
}

spec fn Citation.is_marked_copy(self, plain: Citation, chosen: ChosenPaths) -> Bool {
  @path == plain.path
    and @inherited == plain.inherited
    and @span == plain.span
    and if chosen.has(@span.start) {
      @alternatives.size == 0
    } else {
      @alternatives == plain.alternatives
    }
}

proof fn marking_keeps_start(
  outline: Outline,
  text: Str,
  position: Position,
  plain: Citation,
  marked: Citation,
  chosen: ChosenPaths,
) {
  require text.size <= Size.max_items()
  require outline.is_start_at(text, position, plain, no_choices),
    marked.is_marked_copy(plain, chosen)
  claim outline.is_start_at(text, position, marked, chosen)
}

proof fn marking_keeps_end(
  outline: Outline,
  text: Str,
  plain_first: Citation,
  first: Citation,
  plain_last: Citation,
  last: Citation,
  chosen: ChosenPaths,
) {
  require text.size <= Size.max_items()
  require outline.is_end_after(text, plain_first, plain_last, no_choices)
  require first.is_marked_copy(plain_first, chosen), last.is_marked_copy(plain_last, chosen)
  claim outline.is_end_after(text, first, last, chosen)

  prove outline.is_range_end(text, plain_first, last)
  prove every other: Citation {
    outline.is_range_end(text, first, other) == outline.is_range_end(text, plain_first, other)
  }
}

proof fn marking_keeps_reference(
  outline: Outline,
  text: Str,
  position: Position,
  plain: Reference,
  marked: Reference,
  chosen: ChosenPaths,
) {
  require text.size <= Size.max_items()
  require outline.is_reference_at(text, position, plain, no_choices),
    marked.is_marked_copy(plain, chosen)
  claim outline.is_reference_at(text, position, marked, chosen)

  marking_keeps_start(outline, text, position, plain.first, marked.first, chosen)
  if plain.last is some(plain_last) and marked.last is some(last) {
    marking_keeps_end(outline, text, plain.first, marked.first, plain_last, last, chosen)
  }
}

proof fn marking_keeps_list(
  outline: Outline,
  text: Str,
  plain: [Reference],
  marked: [Reference],
  chosen: ChosenPaths,
) {
  require text.size <= Size.max_items()
  require outline.is_list_of(text, plain, no_choices), marked.size == plain.size
  require every i in 0..marked.size { marked[i].is_marked_copy(plain[i], chosen) }
  claim outline.is_list_of(text, marked, chosen)

  prove every i in 0..marked.size {
    position_of(text, marked.get(i - 1), marked[i].first)
      == position_of(text, plain.get(i - 1), plain[i].first)
  }

  prove every i in 0..marked.size {
    position_of(text, marked.get(i - 1), marked[i].first) is some(position)
      and outline.is_reference_at(text, position, marked[i], chosen)
  } by {
    if position_of(text, plain.get(i - 1), plain[i].first) is some(own) {
      marking_keeps_reference(outline, text, own, plain[i], marked[i], chosen)
    }
  }
}
