// Finds out whether another reading of a guess could run on into the citation after it.

part of sectionrefs

// The text from some byte of a guess on, and the ways to read an item there. The guess ends after
// `size` bytes, and the citation after it has the path `next`.
data Stretch { text: Str, items: List<Item>, size: Int, next: [Int] }

// Another way through the list may begin an item at this byte.
data ItemStart { at: Size, ends_range: Bool }

// Such a reading may begin after any link within the guess. What runs on may be a shortened end,
// an item as it's written, or a later half of one.
fn Outline.could_be_overrun(self, text: Str, before: Guess, citation: Citation) -> Bool {
  proved require before.span.is_in(text) and citation.span.is_in(text)

  // An item only goes on past a link by a label or a hyphen.
  has_label = @scheme.scan_label(text[citation.span.start..]) is not none
  if not has_label and words.strip_hyphen(text[before.span.end..]) is none { return false }

  item_starts(text, before).any(start => {
    stretch = @stretch(text[start.at..], before.span.end - start.at, citation.path)
    (start.ends_range and @could_short_end_run_on(stretch, before.longest))
      or @could_item_run_on(stretch)
      or @could_later_half_run_on(stretch)
  })
}

// The guess's own start, and the byte after each link within it.
fn item_starts(text: Str, guess: Guess) -> List<ItemStart> {
  proved require guess.span.is_in(text)
  claim every start in result { text.is_boundary(start.at) }

  var starts = List<ItemStart>()
  var start = ItemStart { at: guess.span.start, ends_range: guess.ends_range }
  while start.at < guess.span.end {
    decreases guess.span.end - start.at

    starts.push(start)
    item = text[start.at..]
    (link, rest) = syntax.scan_link(item[syntax.unreadable_size(item)..]) else break
    start = ItemStart { at: text.size - rest.size, ends_range: link is :range }
  }

  starts
}

fn Outline.stretch(self, text: Str, size: Int, next: [Int]) -> Stretch {
  claim @is_scanned(result)

  Stretch { text, items: @possible_items(text), size, next }
}

spec fn Outline.is_scanned(self, stretch: Stretch) -> Bool {
  every item in stretch.items { item.fits(@scheme, stretch.text) }
}

// Whether an item could be longer than the guess, or have the next citation as its second half, as
// the 3 could in "4.2, 3, Section 3.1".
fn Outline.could_item_run_on(self, stretch: Stretch) -> Bool {
  proved require @is_scanned(stretch)

  Stretch { text, items, size, next } = stretch
  items.any(item => {
    if item.size == size { return @is_repeated_by(item, text, next) }
    item.size > size and @may_end_a_part(item) and @reaches_link_after_some_path(item, text)
  })
}

// The same for a range's end that has fewer digits than its start might. `longest` has as long a
// number as the start could have at each level. The end's first number isn't known, so the contents
// can't rule it out, and a second half may repeat it with any digits in front.
fn Outline.could_short_end_run_on(self, stretch: Stretch, longest: [Int]) -> Bool {
  proved require @is_scanned(stretch)

  Stretch { text, items, size, next } = stretch
  place = missing_place(text, :range) else return false
  items.any(item => {
    if not @lacks_digits(item, place, longest) { return false }
    if item.size == size {
      return @is_repeated_by(@lengthened(item, place, next), text, next)
    }

    item.size > size
  })
}

// The same for the halves that begin further into the guess. They have labels, so they're never
// shortened.
fn Outline.could_later_half_run_on(self, stretch: Stretch) -> Bool {
  proved require @is_scanned(stretch)

  Stretch { text, items, size, next } = stretch
  @half_starts(text, items)
    .any(at => at < size and @could_item_run_on(@stretch(text[at..], size - at, next)))
}

fn Outline.reaches_link_after_some_path(self, item: Item, text: Str) -> Bool {
  proved require item.fits(@scheme, text)

  not item.is_open() or @sample_paths(text, [item]).any(sample => @reaches_link(item, text, sample))
}

fn Outline.is_repeated_by(self, item: Item, text: Str, next: [Int]) -> Bool {
  proved require item.fits(@scheme, text)

  @is_first_half(item, text, next) and next.starts_with(path_after(next, item))
}
