// The spaces around a comma never matter.

import sectionrefs { Choice, Citation, Span, TextError }
import ./outlines { book, book_with_subsections, textbook, verses }
import ./shown { citations }

test "a comma and a label go on with a path, whatever spaces are around the comma" {
  outline = if each(false, true) { book_with_subsections() } else { book() }
  comma = each(" , ", "\u{a0}, ", " ,", "\u{202f}\t,\n")
  text = "Chapter 3{comma}Section 2"
  expect citations(outline.parse(text))
    == [Citation { path: [3, 2], inherited: 0, span: Span { start: 0, end: text.size } }]
  expect outline.expand("Chapter 3{comma}and Section 2") == [[3], [3, 2]]
  expect textbook().expand("Part II{comma}Chapter 3") == [[2, 3]]
}

test "the search gives up on a list whatever spaces are around its commas" {
  comma = each(", ", " ".repeat(100) + ",")
  text = "1:500" + List.filled_by(100, index => "{comma}{51 + index}{comma}v. 500").join("")
  last = Choice { start: text.size - "v. 500".size, path: [1, 500] }
  expect verses().parse_with(text, [last]) fails TextError { problem: :bad_choice, .. }
}
