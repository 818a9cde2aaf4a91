// Compares the parser with the slow model.

import random { Rng }
import sectionrefs { Choice, Citation, Reference, TextError }
import ./documents { Document, crowded_document, pick }
import ./draws { Draw }
import ./model { Reading, can_be_read, link_at, range_ends, routes, starts, starts_range }
import ./shown { meanings }

// Expects that the citation is one of the readings, and returns that one. It's flagged with the
// rest, unless it has a choice.
fn chosen(
  readings: [Reading],
  previous: [Int],
  citation: Citation,
  text: Str,
  choices: [Choice],
) -> Reading {
  paths = meanings(citation)
  if choices.first_where(choice => choice.start == citation.span.start) is some(choice) {
    expect paths == [choice.path]
  } else {
    expect Set.of(paths) == Set.of(readings.map(each => each.path))
  }

  matching = readings.filter(reading => {
    reading.path == citation.path
      and min(reading.top, previous.size) == citation.inherited
      and reading.rest == text[citation.span.end..]
  })

  expect matching.size == 1
  matching[0]
}

fn expect_agreement(document: Document, text: Str) {
  references = document.outline.parse(text) catch _ {
    expect not can_be_read(document, text, [], "; ")
    return
  }

  expect_readings(document, text, references, [])
}

fn expect_readings(document: Document, text: Str, references: [Reference], choices: [Choice]) {
  var rest = copy text, previous = List<Int>(), link = "; "
  for reference in references {
    expect text[reference.span.start..] == rest
    var end =
      chosen(starts(document, rest, previous, link), previous, reference.first, text, choices)
    expect starts_range(end) == (reference.last is not none)
    if reference.last is some(last) {
      end = chosen(range_ends(document, end), end.path, last, text, choices)
    }

    link = link_at(end.rest) else ""
    (rest, previous) = (end.rest[link.size..], end.path)
  }

  expect rest == ""
}

test "each citation has just the readings that a search finds" (seed: u64) {
  draw = each(
    Draw { kind: :random, documents: 8, lists: [:random], rounds: 8 },
    Draw { kind: :lookalike, documents: 22, lists: [:nested], rounds: 5 },
    Draw { kind: :skipping, documents: 12, lists: [:random, :nested], rounds: 3 },
    Draw { kind: :rhyming, documents: 18, lists: [:shortened], rounds: 5 },
    Draw { kind: :varied, documents: 12, lists: [:stepped], rounds: 4 },
  )

  var rng = random.new(seed)
  for (document, texts) in draw.samples(edit rng) {
    for text in texts { expect_agreement(document, text) }
  }
}

test "choices are obeyed if some way through the list has them all, and else refused" (seed: u64) {
  draw = each(
    Draw { kind: :lookalike, documents: 11, lists: [:nested], rounds: 5 },
    Draw { kind: :skipping, documents: 6, lists: [:nested], rounds: 5 },
  )

  var rng = random.new(seed)
  for (document, texts) in draw.samples(edit rng) {
    for text in texts { expect_choices_obeyed(edit rng, document, text) }
  }
}

fn expect_choices_obeyed(edit rng: Rng, document: Document, text: Str) {
  ways = routes(document, text, 0, [], "; ")
  stray = Choice { start: rng.below(text.size), path: pick(edit rng, document.parts) }
  offered = ways.flat_map(way => way) + [stray]
  for _ in 0..3 {
    choices = List.filled_by(1 + rng.below(3), _ => pick(edit rng, offered))
    if ways.any(way => choices.all(choice => way.has(choice))) {
      expect_readings(document, text, document.outline.parse_with(text, choices), choices)
    } else {
      expect document.outline.parse_with(text, choices) fails TextError { .. }
    }
  }
}

test "dotted numbers, labels and a range's ends have every reading, with or without contents" {
  document = crowded_document(each(false, true))
  items = ["1", "2", "1.2", "2.2", "2.2.2", "2(i)", "(i)", "(v)", "§ 2", "clause 2.2", "para. (i)"]
  previous = each("1", "1.1", "1.1.1", "1.1.2(h)", "1.1.2(h)(i)")
  link = each(", ", "; ", " and ")
  for first in items {
    expect_agreement(document, "{previous}{link}{first}")
    for last in items { expect_agreement(document, "{previous}{link}{first}–{last}") }
  }
}

test "a list with several flags is refused only if no choice of readings works" (seed: u64) {
  var rng = random.new(seed)
  document = crowded_document(rng.below(2) == 0)
  for _ in 0..5 {
    var text = "1.1.2(h)"
    for _ in 0..2 + rng.below(3) {
      text.add(pick(edit rng, [", ", ", ", "–"]))
      text.add(pick(edit rng, ["1", "2", "1.2", "(i)", "(v)", "clause 2"]))
    }

    expect_agreement(document, text)
  }
}
