// A citation is marked if it rests on an earlier guess. `parsed` writes a ~ in front of it.

import random
import sectionrefs { Choice, Citation, Level, Outline, skipped }
import ./documents { Document, lineage }
import ./draws { Draw }
import ./model { item_readings }
import ./outlines {
  book, book_with_contents, contract, deed, regulation, statute, verses, verses_with_contents,
}
import ./shown { citations, meanings, parsed }

test "an item that inherits from a guess is marked, and a full path ends the doubt" {
  expect parsed(contract(), "4.2(h), (i), (ii), 5.1, 5.2")
    == "4.2(h) | 4.2(i)?4.2(h)(i) | ~4.2(i)(ii) | 5.1 | 5.2"
  expect parsed(contract(), "4.2(h), (i), (ii)–(iv), 5.1, (a)")
    == "4.2(h) | 4.2(i)?4.2(h)(i) | ~4.2(i)(ii) to ~4.2(i)(iv) | 5.1 | 5.1(a)"
}

test "an item that inherits nothing is marked if it could have" {
  expect parsed(verses_with_contents(), "3:1, 5, 7") == "3:1 | 5?3:5 | ~7"
  expect parsed(verses_with_contents(), "3:1, 5–7") == "3:1 | 5?3:5 to ~7"
}

test "a mark is apart from a flag" {
  expect parsed(verses_with_contents(), "3:1, 2, 3") == "3:1 | 3:2?2 | ~3:3?3"
}

test "a semicolon, a label, a hyphen or the table of contents can end the doubt" {
  expect parsed(book(), "3.1, 2; 4, 5") == "3.1 | 3.2?2 | 4 | 5"
  expect parsed(book(), "3.1, 2, Chapter 4, 5") == "3.1 | 3.2?2 | 4 | 5"
  expect parsed(statute(), "1-01, 2, 3-09, [A]") == "1-01 | 1-02?2 | 3-09 | 3-09[A]"
  expect parsed(regulation(), "1.1, 2; 5-7") == "1.1 | 1.2?2 | 5 to 7"
  expect parsed(book_with_contents(), "3.1, 2, Section 4.2") == "3.1 | 3.2?2 | 4.2"
  expect parsed(book().with_contents([[3, 1], [3, 2], [2], [7]]), "3.1, 2, 7") == "3.1 | 3.2?2 | 7"
}

test "a first half that fits two levels is marked only if its second half could follow both" {
  var levels = List.filled(4, Level { style: :decimal })
  levels[2].labels = ["§"]
  text = "1.8, 1, 9, § 9.2.2"
  parts = Outline(levels).expand("1.1; 1.8; 9.2.2")
  expect parsed(Outline(levels).with_contents(parts), text) == "1.8 | 1?1.1 | 9.2.2"
  expect parsed(Outline(levels).with_contents(parts + [[1, 9, 2, 2]]), text)
    == "1.8 | 1?1.1 | ~9.2.2"

  // The second half can follow 1.9 as a citation of its own.
  outline = Outline(levels).with_contents(parts + [[1, 9]])
  expect parsed(outline, "1.9, 1, 9, § 9.2.2") == "1.9 | 1?1.1 | ~9.2.2"
  expect parsed(outline, "1.9, 1, 9, § 9.2.2", [Choice { start: 5, path: [1, 1] }])
    == "1.9 | 1.1 | 1.9?9.2.2 | ~9.2.2"
}

test "an item is marked if another reading of the one before it takes in its text" {
  expect parsed(book(), "Chapter 3, Section 4.2") == "3?3.4.2 | ~4.2"
  expect parsed(book_with_contents(), "4.2, 3, Section 3.1") == "4.2 | 4.3?3.1 | ~3.1"

  section = Level { style: :decimal, notation: :hyphen, labels: ["§"] }
  hyphenated = Outline([Level { style: :decimal }, section])
  expect parsed(hyphenated, "9, § 1-9") == "9?9-1 | ~1-9"
  expect parsed(hyphenated, "2, 2, § 1-2-2") == "2 | 2-1?2 to ~2-2"
}

test "an item is marked if it could repeat another reading of two halves with no comma" {
  var levels = List.filled(5, Level { style: :decimal })
  levels[2].labels = ["§"]
  levels[4].labels = ["item"]
  text = "1.1, 2 § 2.3.4, item 1.2.3.4.5"
  expect parsed(Outline(levels), text) == "1.1 | 2.3.4?1.2.3.4.5 | ~1.2.3.4.5"
}

test "a first half isn't marked for a numeral that its label begins with" {
  outline = Outline([
    Level { style: :decimal, labels: ["X-ref"] },
    Level { style: :upper_roman, notation: :labeled, labels: ["Rule"], is_optional: true },
    Level { style: :decimal, labels: ["item"] },
  ])

  expect parsed(outline, "1.2, 3, X-ref 4 item 4.5") == "1.2 | 1.3?3 | 4.5"
}

test "a choice isn't marked, and ends the doubt" {
  choices: List<Choice> = [Choice { start: 8, path: [3, 7] }]
  expect parsed(verses_with_contents(), "3:1, 5, 7, 30", choices) == "3:1 | 3:5?5 | 3:7 | 3:30"
}

test "a full path that skips a level is marked if it could have inherited" {
  expect parsed(deed(), "4.9, 5, 7(a)") == "4.9 | 5?4.5 | ~7(a)"
  expect parsed(deed(), "4.9, 5; 7(a), (b)") == "4.9 | 5?4.5 | 7(a) | 7(b)"
  expect parsed(deed(), "4.9, 5, (a)") == "4.9 | 5?4.5 | ~5(a)"
}

test "an item is marked if only a path that skips a level could change it" {
  levels = Outline([
    Level { style: :decimal },
    Level { style: :upper_roman },
    Level { style: :decimal, is_optional: true },
    Level { style: :decimal, notation: :hyphen },
  ])

  // After a path with all four levels, the last hyphen would separate two of them.
  outline = levels.with_contents(levels.expand("1.I-3 to 1.I-7; 3; 5; 7"))
  text = "1.I-4, 3, 5-7"
  expect parsed(outline, text) == "1.I-4 | 3?1.I-3 | ~5 to ~7"
  expect parsed(outline, text, [Choice { start: 7, path: [1, 1, skipped, 3] }])
    == "1.I-4 | 1.I-3 | 1.I-5?5 to ~1.I-7?7"
}

test "an item is marked if only a skip at a hyphen's own level could change it" {
  outline = Outline([
    Level { style: :decimal },
    Level { style: :decimal },
    Level { style: :decimal, notation: :hyphen, is_optional: true },
    Level { style: :decimal, notation: :slash },
  ]).with_contents([[3], [5], [7], [1, 2, skipped, 3], [1, 2, skipped, 5], [1, 2, skipped, 7]])

  text = "1.2/5, 3, 5-7"
  expect parsed(outline, text) == "1.2/5 | 3?1.2/3 | ~5 to ~7"
  expect parsed(outline, text, [Choice { start: 7, path: [1, 2, skipped, 3] }])
    == "1.2/5 | 1.2/3 | 1.2/5?5 to ~1.2/7?7"
}

test "an end that takes its digits from a guess is marked" {
  outline = book().with_contents(book().expand("12.1; 12.23–12.25; 23; 25.2; 15.2"))
  text = "12.1, 23–5.2"
  expect parsed(outline, text) == "12.1 | 23?12.23 to ~25.2"
  expect parsed(outline, text, [Choice { start: 6, path: [12, 23] }]) == "12.1 | 12.23 to 15.2"
}

test "a whole end is marked if another reading before it would shorten it" {
  outline = verses_with_contents()
  expect parsed(outline, "3:11, 12–7:2") == "3:11 | 3:12?12 to ~7:2"
  expect parsed(outline, "3:11, 12, v. 20–7:2") == "3:11 | 3:12?12:20 | ~3:20 to ~7:2"
  expect parsed(outline, "3:11, 12 and v. 4–7:2", [Choice { start: 6, path: [12] }])
    == "3:11 | 12 | 12:4 to 17:2"
}

test "a whole end is marked if splitting the item before it would shorten it" {
  outline = book().with_contents([[3, 14, 2], [14, 2], [5, 1], [15, 1]])
  text = "3; Chapter 3, Section 14.2–5.1"
  expect parsed(outline, text) == "3 | 3.14.2?3 to ~5.1"
  expect parsed(outline, text, [Choice { start: 14, path: [14, 2] }])
    == "3 | 3?3.14.2 | 14.2 to 15.1"
}

test "a whole end stands alone if no guess could have a longer number at its level" {
  expect parsed(contract(), "4.12(h), (i), (ii)–5.1")
    == "4.12(h) | 4.12(i)?4.12(h)(i) | ~4.12(i)(ii) to 5.1"
  expect parsed(verses_with_contents(), "3:1, 5–7:2") == "3:1 | 5?3:5 to 7:2"

  outline = verses().with_contents([[3, 1], [3, 5], [3, 12], [5], [7, 2]])
  expect parsed(outline, "3:1, 5, 12–7:2") == "3:1 | 3:5?5 | ~3:12 to 7:2"
}

test "an item is marked if it could be the second half of a shortened end" {
  outline = book().with_contents([[12, 3], [12, 5], [15, 1]])
  text = "12.3–5, Section 15.1"
  expect parsed(outline, text) == "12.3 to 12.5?15.1 | ~15.1"
  expect parsed(outline, text, [Choice { start: 7, path: [15, 1] }]) == "12.3 to 15.1"
}

// Tries every reading of each flagged item in turn. `certain` is the citations that have come back
// with neither a flag nor the mark.
fn expect_certainty(outline: Outline, text: Str, choices: [Choice], certain: [Citation]) {
  found = citations(outline.parse_with(text, choices)) catch _ { return }
  for citation in certain {
    expect found.any(
      other => other.span.start == citation.span.start and other.path == citation.path
    )
  }

  at = found.find_where(citation => not citation.alternatives.is_empty()) else return
  guess = found[at]
  later = certain.filter(citation => citation.span.start > guess.span.start) + found[at..].filter(
    citation => citation.alternatives.is_empty() and not citation.rests_on_guess
  )
  for path in meanings(guess) {
    expect_certainty(outline, text, choices + [Choice { start: guess.span.start, path }], later)
  }
}

test "no earlier choice changes a citation that has neither a flag nor the mark" (seed: u64) {
  draw = each(
    Draw { kind: :mostly_lookalike, documents: 31, lists: [:nested], rounds: 10 },
    Draw { kind: :skipping, documents: 10, lists: [:nested], rounds: 10 },
    Draw { kind: :rhyming, documents: 10, lists: [:shortened], rounds: 20 },
    Draw { kind: :varied, documents: 26, lists: [:stepped], rounds: 10 },
  )

  var rng = random.new(seed)
  for (document, texts) in draw.samples(edit rng) {
    for text in texts { expect_certainty(document.outline, text, [], []) }
  }
}

// Whether the citation has this one reading at the start of a list, and after each of the
// document's parts. `link_start` is where the link before it begins.
fn is_always_read_so(document: Document, text: Str, link_start: Size, citation: Citation) -> Bool {
  if citation.inherited > 0 { return false }

  var parts = copy document.parts
  if not document.has_contents {
    parts += [List.filled(document.levels.size, 1), citation.path]
  }

  (link, rest) = (text[link_start..citation.span.start], text[citation.span.start..])
  parts.flat_map(part => lineage(part)).all(previous => {
    if item_readings(document, rest, previous, link).size != 1 { return false }

    // The item before it mustn't take in its text.
    before = document.outline.format(previous) + link
    found = citations(document.outline.parse(before + rest)) catch _ { return false }
    [first, second, ..] = found else return false
    first.alternatives.is_empty()
      and second.span.start == before.size
      and second.path == citation.path
  })
}

test "a mark needs an earlier flag, and a reading that depends on what came before" (seed: u64) {
  draw = each(
    Draw { kind: :mostly_lookalike, documents: 44, lists: [:nested], rounds: 10 },
    Draw { kind: :skipping, documents: 30, lists: [:nested], rounds: 10 },
  )

  var rng = random.new(seed)
  for (document, texts) in draw.samples(edit rng) {
    for text in texts { expect_needed_marks(document, text) }
  }
}

fn expect_needed_marks(document: Document, text: Str) {
  found = citations(document.outline.parse(text)) catch _ { return }
  for index, citation in found {
    if not citation.rests_on_guess { continue }
    expect index > 0
    before = found[index - 1]
    expect before.rests_on_guess or not before.alternatives.is_empty()
    expect not is_always_read_so(document, text, before.span.end, citation)
  }
}
