// Turns what the parser returns into something that's easy to compare.

import sectionrefs { Citation, Outline, Reference }

// A citation's path in full, with a ? before each alternative, and perhaps a ~ for its mark.
fn show(outline: Outline, citation: Citation, shows_marks: Bool) -> Text {
  mark = if shows_marks and citation.rests_on_guess { "~" } else { "" }
  mark + ([citation.path] + citation.alternatives).map(path => outline.format(path)).join("?")
}

pub fn show_list(outline: Outline, references: [Reference], shows_marks: Bool = true) -> Text {
  shown = references.map(reference => {
    first = show(outline, reference.first, shows_marks)
    if reference.last is some(last) {
      "{first} to {show(outline, last, shows_marks)}"
    } else {
      first
    }
  })

  shown.join(" | ")
}

pub fn citations(references: [Reference]) -> List<Citation> {
  var found = List<Citation>()
  for reference in references {
    found.push(reference.first)
    if reference.last is some(last) { found.push(last) }
  }

  found
}
