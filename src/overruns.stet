// Finds out whether another reading of a guess could run on into the citation after it.

part of sectionrefs

// Whether another reading of the text before the citation could go on into it, by a label or a
// hyphen. That reading may begin after any link in the span, and have later halves there.
fn Outline.could_be_overrun(self, text: Str, before: Guess, citation: Citation) -> Bool {
  proved require before.span.is_in(text) and citation.span.is_in(text)

  has_label = @scheme.scan_label(text[citation.span.start..]) is not none
  if not has_label and words.strip_hyphen(text[before.span.end..]) is none { return false }

  var rest = text[before.span.start..]
  var digits = if before.ends_range { end_digits(rest, :range) } else { 0 }
  after_size = text.size - before.span.end
  while rest.size > after_size {
    decreases rest.size

    if @could_run_past(rest, rest.size - after_size, citation.path, digits, before.longest) {
      return true
    }

    for start in @half_starts(rest, @possible_items(rest)) {
      size = rest.size - start - after_size
      if size > 0 and @could_run_past(rest[start..], size, citation.path, 0, []) { return true }
    }

    (link, next) = syntax.scan_link(rest[syntax.unreadable_size(rest)..]) else break
    rest = next
    digits = end_digits(next, link)
  }

  false
}

// Whether the text's first item could be longer than `size`, or have the `next` path as its second
// half, as the 3 could in "4.2, 3, Section 3.1". If it's a range's end that may be shortened, its
// first number isn't known.
fn Outline.could_run_past(
  self,
  text: Str,
  size: Int,
  next: [Int],
  digits: Size,
  longest: [Int],
) -> Bool {
  @possible_items(text).any(item => {
    may_be_short = @lacks_digits(item, digits, longest)
    if item.size != size {
      return item.size > size
        and (may_be_short or (@may_end_a_part(item) and @reaches_link_after_some_path(item, text)))
    }

    @is_repeated_by(item, text, next)
      or (may_be_short and @is_repeated_by(@lengthened(item, digits, next), text, next))
  })
}

fn Outline.reaches_link_after_some_path(self, item: Item, text: Str) -> Bool {
  proved require item.fits(@scheme, text)

  not item.is_open() or @sample_paths(text, [item]).any(sample => @reaches_link(item, text, sample))
}

fn Outline.is_repeated_by(self, item: Item, text: Str, next: [Int]) -> Bool {
  proved require item.fits(@scheme, text)

  @is_first_half(item, text, next) and next.starts_with(path_after(next, item))
}
