// Reads a text again with the readings that the caller has chosen.

part of sectionrefs

// The citation whose span begins at `start` means this path.
pub data Choice { start: Size, path: SectionPath }

type ChosenPaths = Map<Size, SectionPath>

const no_choices = ChosenPaths()

// Reads a text as `parse` does, but each chosen citation has its path and no flag, and later items
// follow from it. The choices may come in any order. A flagged item that has no choice gives way to
// a later one that does.
pub fn Outline.parse_with(self, text: Str, choices: [Choice]) -> List<Reference> fails TextError {
  claim if succeeds { @is_list_of(text, result, by_start(choices)) }
  claim if succeeds { has_due_marks(result, by_start(choices)) }
  claim if succeeds { @has_sound_skips(result) } by {
    list_has_sound_skips(self, text, result, by_start(choices))
  }

  claim if succeeds {
    every choice in choices { has_choice(result, choice) }
  }

  claim if fails TextError(error) { error.span.is_in(text) }
  claim if choices.is_empty() and @parse(text) returns parsed { succeeds and result == parsed }

  chosen = by_start(choices)
  if choices.is_empty() { return @parse(text) }

  var references = @read_list(text, @longest_route(text, chosen))
  check_choices(text, references, choices)
  @mark_list(text, edit references, chosen)
  references
}

fn by_start(choices: [Choice]) -> ChosenPaths {
  claim every start: Size {
    result.has(start) == choices.any(choice => choice.start == start)
  }

  Map.of(choices, choice => (choice.start, choice.path))
}

// The reading has the path that was chosen for it, if any, and doesn't run over another choice.
fn Citation.obeys(self, chosen: ChosenPaths) -> Bool {
  if chosen.is_empty() { return true }
  if chosen.get(@span.start) is some(path) and path != @path { return false }
  every at in @span.start + 1..@span.end { not chosen.has(at) }
}

// The search only meets choices that are within an item, and only one for each byte.
fn check_choices(text: Str, references: [Reference], choices: [Choice]) fails TextError {
  claim if succeeds {
    every choice in choices { has_choice(references, choice) }
  }

  claim if fails TextError(error) { error.span.is_in(text) }

  var cited = Set<Choice>()
  for reference in references {
    invariant every choice in cited { has_choice(references, choice) }

    cited.add(reference.first.as_choice())
    cited.add(reference.end().as_choice())
  }

  for choice in choices {
    if cited.has(choice) { continue }
    at = text.first_bytes(choice.start).size
    fail TextError { problem: :bad_choice, span: Span { start: at, end: at } }
  }
}

fn Citation.as_choice(self) -> Choice { Choice { start: @span.start, path: @path } }
