// The spaces around a comma never matter.

import random
import sectionrefs { Choice, Citation, Level, Outline, Problem, Span, TextError }
import ./documents { nested_list, pick, varied_document }
import ./outlines { book, book_with_subsections, textbook, verses }
import ./shown { citations }

test "a comma and a label go on with a path, whatever spaces are around the comma" {
  outline = if each(false, true) { book_with_subsections() } else { book() }
  comma = each(" , ", "\u{a0}, ", " ,", "\u{202f}\t,\n")
  text = "Chapter 3{comma}Section 2"
  expect citations(outline.parse(text))
    == [Citation { path: [3, 2], inherited: 0, span: Span { start: 0, end: text.size } }]
  expect outline.expand("Chapter 3{comma}and Section 2") == [[3], [3, 2]]
  expect textbook().expand("Part II{comma}Chapter 3") == [[2, 3]]
}

test "a space before a comma doesn't make a label of a numeral that's spelled like one" {
  outline = Outline([
    Level { style: :decimal },
    Level { style: :lower_letter, notation: :attached },
    Level { style: :decimal, notation: :colon },
    Level { style: :lower_letter, notation: :parentheses },
    Level { style: :lower_roman, notation: :parentheses, labels: ["a"] },
  ])

  comma = each(", ", " , ")
  expect outline.parse("3a:12(h), (i)–7a{comma}9")[1].last?.rests_on_guess == false
}

test "the search gives up on a list whatever spaces are around its commas" {
  comma = each(", ", " ".repeat(100) + ",")
  text = "1:500" + List.filled_by(100, index => "{comma}{51 + index}{comma}v. 500").join("")
  last = Choice { start: text.size - "v. 500".size, path: [1, 500] }
  expect verses().parse_with(text, [last]) fails TextError { problem: :bad_choice, .. }
}

type Outcome = cited(List<Citation>) | refused(Problem)

// All that `parse` says of a text, apart from its spans.
fn outcome(outline: Outline, text: Str) -> Outcome {
  found = citations(outline.parse(text)) catch e { return :refused(e.problem) }
  :cited(found.map(citation => Citation { ..citation, span: Span { start: 0, end: 0 } }))
}

const gaps: List<Text> = ["", "", " ", "  ", "\t", "\r\n", "\u{a0}", "\u{2009}", "\u{3000}"]

test "spaces around a comma change no path, flag, mark or refusal" (seed: u64) {
  var rng = random.new(seed)
  for _ in 0..5 {
    document = varied_document(edit rng)
    for _ in 0..10 {
      text = nested_list(edit rng, document)
      var respaced = ""
      for index, piece in text.split_text(", ").list() {
        if index > 0 {
          respaced.add("{pick(edit rng, gaps)},{pick(edit rng, gaps)}")
        }

        respaced.add(piece)
      }

      expect outcome(document.outline, respaced) == outcome(document.outline, text)
    }
  }
}
