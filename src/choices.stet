// Reads a text again with the readings that the caller has chosen.

part of sectionrefs

// The citation whose span begins at `start` means this path.
pub data Choice { start: Size, path: SectionPath }

type ChosenPaths = Map<Size, SectionPath>

// Reads a text as `parse` does, but each chosen citation has its path and no flag, and later items
// follow from it. The choices may come in any order. A flagged item that has no choice gives way to
// a later one that does.
pub fn Outline.parse_with(self, text: Str, choices: [Choice]) -> List<Reference> fails TextError {
  if choices.is_empty() { return @parse(text) }

  chosen = Map.of(choices, choice => (choice.start, choice.path))
  var references = @read_list(text, @longest_route(text, chosen))
  check_choices(text, references, choices)
  @mark_list(text, edit references, chosen)
  references
}

// The reading has the path that was chosen for it, if any, and doesn't run over another choice.
fn Citation.obeys(self, chosen: ChosenPaths) -> Bool {
  if chosen.is_empty() { return true }
  if chosen.get(@span.start) is some(path) and path != @path { return false }
  every at in @span.start + 1..@span.end { not chosen.has(at) }
}

// The search only meets choices that are within an item, and only one for each byte.
fn check_choices(text: Str, references: [Reference], choices: [Choice]) fails TextError {
  var cited = Set<Choice>()
  for reference in references {
    cited.add(reference.first.as_choice())
    cited.add(reference.end().as_choice())
  }

  for choice in choices {
    if cited.has(choice) { continue }
    at = text.first_bytes(choice.start).size
    fail TextError { problem: :bad_choice, span: Span { start: at, end: at } }
  }
}

fn Citation.as_choice(self) -> Choice { Choice { start: @span.start, path: @path } }
