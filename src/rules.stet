// What the claims of `parse` mean. They take the scanner's word for what an item, a link and a
// space are.

part of sectionrefs

// The references account for the whole text. There are only spaces before the first, a link between
// each two, and perhaps a full stop after the last. Only a blank text has none.
spec fn Outline.is_list_of(self, text: Str, references: [Reference]) -> Bool {
  last = references.last() else return words.skip_spaces(text).is_empty()
  ends_list(text, last.span.end) and every i in 0..references.size {
    context_of(text, references.get(i - 1), references[i].first) is some(context)
      and @is_reference_at(text, context, references[i])
  }
}

// A range's end comes after a dash, inherits from its start, and is a later part.
spec fn Outline.is_reference_at(self, text: Str, context: Context, reference: Reference) -> Bool {
  first = reference.first
  if not @is_citation_at(text, context, first) { return false }
  last = reference.last else return reference.span == first.span

  reference.span.start == first.span.start
    and reference.span.end == last.span.end
    and paths.comes_before(first.path, last.path)
    and context_between(text, first, last) is some(after_dash)
    and after_dash.link is :range
    and @is_citation_at(text, after_dash, last)
}

// The citation is one of the outline's parts, and a reading of the very text that its span covers.
spec fn Outline.is_citation_at(self, text: Str, context: Context, citation: Citation) -> Bool {
  text.is_boundary(context.start)
    and @is_cited_at(text, context.start, citation)
    and any item in syntax.scan_items(@scheme, text[context.start..]) {
      citation.completes(item, context)
    }
}

// The path takes the levels above the one that the item states from the previous path, and no more.
spec fn Citation.completes(self, item: Item, context: Context) -> Bool {
  @inherited == item.level
    and item.level <= context.previous.size
    and @path == context.previous[..item.level] + item.numbers
    and @span.start == context.start
    and @span.end == context.start + item.size
}

// The context of a reference's first citation, or none if something else stands in front of it.
spec fn context_of(text: Str, before: Reference?, first: Citation) -> Context? {
  if before is some(reference) {
    context = try context_between(text, reference.last else reference.first, first)
    return if context.link is :range { none } else { context }
  }

  if first.span.start + words.skip_spaces(text).size != text.size { return none }
  Context { start: first.span.start, link: :semicolon, previous: [] }
}

// The context of `next`, or none unless there's a link, and nothing else, between the two.
spec fn context_between(text: Str, before: Citation, next: Citation) -> Context? {
  if not text.is_boundary(before.span.end) { return none }
  (link, rest) = try syntax.scan_link(text[before.span.end..])
  if next.span.start + rest.size != text.size { return none }
  Context { start: next.span.start, link, previous: before.path }
}

spec fn ends_list(text: Str, at: Size) -> Bool {
  text.is_boundary(at) and syntax.is_list_end(text[at..])
}

// Whether `text[start..end]` is safe to take.
spec fn Span.is_in(self, text: Str) -> Bool { text.is_boundary(@start) and text.is_boundary(@end) }
