// Turns what the parser returns into something that's easy to compare.

import sectionrefs { Choice, Citation, Outline, Problem, Reference, SectionPath }

// The paths that a citation may mean, the likeliest first.
pub fn meanings(citation: Citation) -> List<SectionPath> { [citation.path] + citation.alternatives }

// The same for the text's last citation, or nothing if the text is refused.
pub fn last_meanings(outline: Outline, text: Str) -> List<SectionPath> {
  found = citations(outline.parse(text)) catch _ { return [] }
  meanings(found[found.size - 1])
}

// What each reference's ends may mean, or none if the text is refused.
pub fn paths_in(outline: Outline, text: Str) -> List<List<SectionPath>>? {
  references = outline.parse(text) catch _ { return none }
  references.flat_map(reference => [
    meanings(reference.first),
    if reference.last is some(last) { meanings(last) } else { [] },
  ])
}

// Each citation's path in full, with a ~ in front if it's marked, and a ? before each alternative.
pub fn parsed(outline: Outline, text: Str, choices: [Choice] = []) -> Text {
  shown = outline.parse_with(text, choices).map(reference => {
    first = show(outline, reference.first)
    if reference.last is some(last) { "{first} to {show(outline, last)}" } else { first }
  })

  shown.join(" | ")
}

fn show(outline: Outline, citation: Citation) -> Text {
  mark = if citation.rests_on_guess { "~" } else { "" }
  mark + meanings(citation).map(path => outline.format(path)).join("?")
}

// What's wrong with a text, the byte where that starts, and the piece of the text that's blamed.
pub fn refusal(outline: Outline, text: Str, choices: [Choice] = []) -> (Problem, Int, Text)? {
  _ = outline.parse_with(text, choices) catch e {
    return (e.problem, e.span.start, text[e.span.start..e.span.end])
  }

  none
}

pub fn citations(references: [Reference]) -> List<Citation> {
  var found = List<Citation>()
  for reference in references {
    found.push(reference.first)
    if reference.last is some(last) { found.push(last) }
  }

  found
}
