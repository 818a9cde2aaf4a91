// Marks the citations that rest on an earlier guess. Following every other reading could take
// millions of steps, so `stands_alone` asks whether any path at all before a citation could change
// it.

part of sectionrefs

// A citation that's flagged or marked.
data Guess {
  span: Span,
  ends_range: Bool,
  // For each level in digits, a number that's as long as any that the citation could have there.
  longest: List<Int>,
}

// Takes the flag off each chosen citation, and marks those that follow a guess.
fn Outline.mark_list(self, text: Str, edit references: List<Reference>, chosen: ChosenPaths) {
  proved require every reference in references { reference.is_in(text) }
  claim if @is_list_of(text, old references, no_choices) {
    @is_list_of(text, references, chosen)
  } by {
    marking_keeps_list(self, text, old references, references, chosen)
  }

  claim references.size == old references.size
  claim every i in 0..references.size { references[i].is_marked_copy((old references)[i], chosen) }
  claim has_due_marks(references, chosen)

  var guess: Guess? = none
  for index in 0..references.size {
    invariant every i in index..references.size { references[i] == (old references)[i] }
    invariant every i in 0..index { references[i].is_marked_copy((old references)[i], chosen) }
    invariant every i in 0..index {
      references[i].has_due_marks(ends_certain(references.get(i - 1)), chosen)
    }

    invariant (guess is none) == ends_certain(references.get(index - 1))

    guess = @mark_reference(text, edit references[index], guess, chosen)
  }
}

fn Outline.mark_reference(
  self,
  text: Str,
  edit reference: Reference,
  guess: Guess?,
  chosen: ChosenPaths,
) -> Guess? {
  proved require reference.is_in(text)
  proved require if guess is some(before) { before.span.is_in(text) }
  claim if result is some(own) { own.span.is_in(text) }
  claim (result is none) == ends_certain(reference)
  claim reference.is_marked_copy(old reference, chosen)
  claim reference.has_due_marks(guess is none, chosen)

  next = @mark(text, edit reference.first, guess, chosen)
  if edit reference.last is some(last) {
    @mark(text, edit last, next, chosen, ends_range: true)
  } else {
    next
  }
}

// `guess` is the previous citation if that's flagged or marked. Returns the same for this one.
fn Outline.mark(
  self,
  text: Str,
  edit citation: Citation,
  guess: Guess?,
  chosen: ChosenPaths,
  ends_range: Bool = false,
) -> Guess? {
  proved require citation.span.is_in(text)
  proved require if guess is some(before) { before.span.is_in(text) }

  is_chosen = chosen.has(citation.span.start)
  if is_chosen { citation.alternatives.clear() }
  citation.rests_on_guess =
    guess is some(before) and not is_chosen and not @stands_alone(text, before, citation)
  if not citation.rests_on_guess and citation.alternatives.is_empty() { return none }
  Guess { span: citation.span, ends_range, longest: @longest_numbers(text, citation, guess) }
}

// Another way through the list may read the citation's text at other levels, or as several items.
// Their numbers are written there, or are as long as those that came before.
fn Outline.longest_numbers(self, text: Str, citation: Citation, guess: Guess?) -> List<Int> {
  proved require citation.span.is_in(text)

  written = words.largest_number(text[citation.span.start..citation.span.end])
  List.filled_by(@scheme.levels.size, level => {
    own = max(citation.path.get(level) else skipped, paths.largest_at(citation.alternatives, level))
    earlier = guess?.longest.get(level) else skipped
    longest = max(written, max(own, earlier))
    if @table_of_contents is some(known) { min(longest, known.largest(level)) } else { longest }
  })
}

// Whether the citation has this one reading, whatever the item before it means. That item is a
// guess, and another reading of it could change the citation in four ways:
//
// 1. It could hand down other levels, or lead to an alternative. The citation itself shows that.
// 2. It could lend a range's end digits, as 12 does in "3:11, 12–7:2" (`could_take_digits`, in
//    shortened.stet).
// 3. It could let the markers begin at another level, as 3:5 does in "3:1, 5, 7"
//    (`could_be_other_than`, in rivals.stet).
// 4. It could take in the citation's text, as 3.4.2 does in "Chapter 3, Section 4.2"
//    (`could_be_overrun`, in overruns.stet).
fn Outline.stands_alone(self, text: Str, before: Guess, citation: Citation) -> Bool {
  proved require before.span.is_in(text) and citation.span.is_in(text)

  citation.inherited == 0
    and citation.alternatives.is_empty()
    and syntax.scan_link(text[before.span.end..]) is some((link, rest))
    and not @could_take_digits(rest, link, before.longest)
    and not @could_be_other_than(citation.path, rest, link)
    and not @could_be_overrun(text, before, citation)
}
