// Marks the citations that rest on an earlier guess. Following every other reading could take
// millions of steps, so this asks whether any path at all before a citation could change it.

part of sectionrefs

// A citation that's flagged or marked.
data Guess {
  span: Span,
  ends_range: Bool,
  // For each level in digits, a number that's as long as any that the citation could have there.
  longest: List<Int>,
}

// Takes the flag off each chosen citation, and marks those that follow a guess.
fn Outline.mark_list(self, text: Str, edit references: List<Reference>, chosen: ChosenPaths) {
  proved require every reference in references { reference.is_in(text) }
  claim if @is_list_of(text, old references, no_choices) {
    @is_list_of(text, references, chosen)
  } by {
    marking_keeps_list(self, text, old references, references, chosen)
  }

  claim references.size == old references.size
  claim every i in 0..references.size { references[i].is_marked_copy((old references)[i], chosen) }
  claim has_due_marks(references, chosen)

  var guess: Guess? = none
  for index in 0..references.size {
    invariant every i in index..references.size { references[i] == (old references)[i] }
    invariant every i in 0..index { references[i].is_marked_copy((old references)[i], chosen) }
    invariant every i in 0..index {
      references[i].has_due_marks(ends_certain(references.get(i - 1)), chosen)
    }

    invariant (guess is none) == ends_certain(references.get(index - 1))

    guess = @mark_reference(text, edit references[index], guess, chosen)
  }
}

fn Outline.mark_reference(
  self,
  text: Str,
  edit reference: Reference,
  guess: Guess?,
  chosen: ChosenPaths,
) -> Guess? {
  proved require reference.is_in(text)
  proved require if guess is some(before) { before.span.is_in(text) }
  claim if result is some(own) { own.span.is_in(text) }
  claim (result is none) == ends_certain(reference)
  claim reference.is_marked_copy(old reference, chosen)
  claim reference.has_due_marks(guess is none, chosen)

  next = @mark(text, edit reference.first, guess, chosen)
  if edit reference.last is some(last) {
    @mark(text, edit last, next, chosen, ends_range: true)
  } else {
    next
  }
}

// `guess` is the previous citation if that's flagged or marked. Returns the same for this one.
fn Outline.mark(
  self,
  text: Str,
  edit citation: Citation,
  guess: Guess?,
  chosen: ChosenPaths,
  ends_range: Bool = false,
) -> Guess? {
  proved require citation.span.is_in(text)
  proved require if guess is some(before) { before.span.is_in(text) }

  is_chosen = chosen.has(citation.span.start)
  if is_chosen { citation.alternatives.clear() }
  citation.rests_on_guess =
    guess is some(before) and not is_chosen and not @stands_alone(text, before, citation)
  if not citation.rests_on_guess and citation.alternatives.is_empty() { return none }
  Guess { span: citation.span, ends_range, longest: @longest_numbers(text, citation, guess) }
}

// Another way through the list may read the citation's text at other levels, or as several items.
// Their numbers are written there, or are as long as those that came before.
fn Outline.longest_numbers(self, text: Str, citation: Citation, guess: Guess?) -> List<Int> {
  proved require citation.span.is_in(text)

  written = words.largest_number(text[citation.span.start..citation.span.end])
  List.filled_by(@scheme.levels.size, level => {
    own = max(citation.path.get(level) else skipped, paths.largest_at(citation.alternatives, level))
    earlier = guess?.longest.get(level) else skipped
    longest = max(written, max(own, earlier))
    if @table_of_contents is some(known) { min(longest, known.largest(level)) } else { longest }
  })
}

// Whether the citation has this one reading, whatever the item before it means.
fn Outline.stands_alone(self, text: Str, before: Guess, citation: Citation) -> Bool {
  proved require before.span.is_in(text) and citation.span.is_in(text)

  citation.inherited == 0
    and citation.alternatives.is_empty()
    and syntax.scan_link(text[before.span.end..]) is some((link, rest))
    and not @could_take_digits(rest, link, before.longest)
    and not @could_be_other_than(citation.path, rest, link)
    and not @could_be_overrun(text, before, citation)
}

// The ways to read the text's first item when the path before it isn't known. Only an item that
// isn't open is then sure to reach a link.
fn Outline.possible_items(self, text: Str) -> List<Item> {
  claim every item in result { item.fits(@scheme, text) }

  @scan(text, item => not item.is_open())
}

// Whether some previous path would give the text's first item a reading besides that full path.
fn Outline.could_be_other_than(self, path: [Int], text: Str, link: Link) -> Bool {
  scanned = @possible_items(text)
  if not scanned.any(item => @is_rival(item, path)) { return false }

  // Whether a word is a label only depends on the path before it if an item is open.
  must_rescan = scanned.any(item => item.is_open())

  for sample in @sample_paths(text, scanned) {
    for depth in reverse 1..=sample.size {
      context = Context { link, previous: sample[..depth] }
      items = if must_rescan {
        @whole_items(@scan_after(text, context.previous), text, context)
      } else {
        @whole_items(scanned, text, context)
      }

      if @apply_conventions(items, context).any(item => @is_rival(item, path)) { return true }
    }
  }

  false
}

fn Outline.is_rival(self, item: Item, path: [Int]) -> Bool {
  (item.level > 0 or item.numbers != path) and @may_end_a_part(item)
}

// Stands for any number that the text doesn't repeat. It's no numeral's, and isn't a skip.
const other_number = skipped - 1

// These paths and their parents stand for all that could come before the text. Apart from its
// depth, all that matters about such a path is which second halves repeat it, and whether it
// skips a level of an item in which a hyphen would be a separator. Any other skip only takes
// readings away.
fn Outline.sample_paths(self, text: Str, scanned: [Item]) -> List<SectionPath> {
  proved require every item in scanned { item.fits(@scheme, text) }

  unrepeated = List.filled(@scheme.levels.size, other_number)
  var samples: List<SectionPath> = [unrepeated]
  var hyphenated = Set.of(@optional_hyphen_levels(scanned))
  for start in @half_starts(text, scanned) {
    halves = syntax.scan_labeled_items(@scheme, text[start..])
    for half in halves {
      samples.push(path_after(unrepeated, half) + unrepeated[half.level + half.numbers.size..])
    }

    hyphenated.extend(@optional_hyphen_levels(halves))
  }

  for level in hyphenated {
    samples += samples.map(sample => List.filled_by(sample.size, index => if index == level {
      skipped
    } else {
      sample[index]
    }))
  }

  samples
}

// The optional levels at which a skip would count against an item that goes past a hyphen where
// another one ends.
fn Outline.optional_hyphen_levels(self, items: [Item]) -> List<Size> {
  proved require every item in items { @has_levels_for(item) }

  shortest =
    items.filter(item => item.ending is :hyphen).map(item => item.size).min() else return []
  var levels = List<Size>()
  for item in items {
    if item.size <= shortest or not @drops_separator(item) { continue }
    for index, entry in item.numbers {
      level = item.level + index
      if entry != skipped and @scheme.levels[level].is_optional { levels.push_unique(level) }
    }
  }

  levels
}

// Each byte where a later half of one of the items could begin.
fn Outline.half_starts(self, text: Str, items: [Item]) -> List<Size> {
  proved require every item in items { item.fits(@scheme, text) }
  claim every start in result { text.is_boundary(start) }

  var starts = List<Size>()
  @add_half_starts(edit starts, text, 0, items)

  // This visits the starts that it adds too. There's at most one for each byte.
  for index in 0..text.size {
    // Only an importer's proofs need this, as slow/importer.sh shows.
    invariant every start in starts { text.is_boundary(start) }

    start = starts.get(index) else break
    @add_half_starts(edit starts, text, start, syntax.scan_labeled_items(@scheme, text[start..]))
  }

  starts
}

// The items begin at the byte `at`.
fn Outline.add_half_starts(self, edit starts: List<Size>, text: Str, at: Size, items: [Item]) {
  proved require text.is_boundary(at) and every item in items { item.fits(@scheme, text[at..]) }
  claim every start in starts { (old starts).has(start) or text.is_boundary(start) }

  for item in items {
    rest = text[at..][item.size..]
    if syntax.has_label_from(@scheme, rest, item.level + item.numbers.size) {
      starts.push_unique(text.size - syntax.skip_comma(rest).size)
    }
  }
}

fn Outline.may_end_a_part(self, item: Item) -> Bool {
  if @table_of_contents is some(known) { known.has_ending(item.level, item.numbers) } else { true }
}

// Whether another reading of the text before the citation could go on into it, by a label or a
// hyphen. That reading may begin after any link in the span, and have later halves there.
fn Outline.could_be_overrun(self, text: Str, before: Guess, citation: Citation) -> Bool {
  proved require before.span.is_in(text) and citation.span.is_in(text)

  has_label = @scheme.scan_label(text[citation.span.start..]) is not none
  if not has_label and words.strip_hyphen(text[before.span.end..]) is none { return false }

  var rest = text[before.span.start..]
  var digits = if before.ends_range { end_digits(rest, :range) } else { 0 }
  after_size = text.size - before.span.end
  while rest.size > after_size {
    decreases rest.size

    if @could_run_past(rest, rest.size - after_size, citation.path, digits, before.longest) {
      return true
    }

    for start in @half_starts(rest, @possible_items(rest)) {
      size = rest.size - start - after_size
      if size > 0 and @could_run_past(rest[start..], size, citation.path, 0, []) { return true }
    }

    (link, next) = syntax.scan_link(rest[syntax.unreadable_size(rest)..]) else break
    rest = next
    digits = end_digits(next, link)
  }

  false
}

// Whether the text's first item could be longer than `size`, or have the `next` path as its second
// half, as the 3 could in "4.2, 3, Section 3.1". If it's a range's end that may be shortened, its
// first number isn't known.
fn Outline.could_run_past(
  self,
  text: Str,
  size: Int,
  next: [Int],
  digits: Size,
  longest: [Int],
) -> Bool {
  @possible_items(text).any(item => {
    may_be_short = @lacks_digits(item, digits, longest)
    if item.size != size {
      return item.size > size
        and (may_be_short or (@may_end_a_part(item) and @reaches_link_after_some_path(item, text)))
    }

    @is_repeated_by(item, text, next)
      or (may_be_short and @is_repeated_by(@lengthened(item, digits, next), text, next))
  })
}

fn Outline.reaches_link_after_some_path(self, item: Item, text: Str) -> Bool {
  proved require item.fits(@scheme, text)

  not item.is_open() or @sample_paths(text, [item]).any(sample => @reaches_link(item, text, sample))
}

fn Outline.is_repeated_by(self, item: Item, text: Str, next: [Int]) -> Bool {
  proved require item.fits(@scheme, text)

  @is_first_half(item, text, next) and next.starts_with(path_after(next, item))
}
