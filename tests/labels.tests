// How a label in front of an item meets the rules that settle its level.

import sectionrefs { Choice, Level, Outline, SectionPath, Span, TextError, skipped }
import ./outlines { book, book_with_subsections, charter }
import ./shown { last_meanings, parsed }

test "a label may be a sign, or a word with an accent in either case" {
  outline = Outline([
    Level { style: :decimal, labels: ["Artículo"] },
    Level { style: :decimal, notation: :dot, labels: ["¶"] },
    Level { style: :lower_letter, notation: :parentheses, labels: ["№"] },
  ])

  expect outline.expand("ARTÍCULO 3, ¶ 2, № a or (c)") == [[3, 2, 1], [3, 2, 3]]
}

test "a label's plain numbers don't go deeper if they can be a full path" {
  outline = if each(false, true) { book_with_subsections() } else { book() }
  expect outline.expand("Section 3.2 and Section 3.5") == [[3, 2], [3, 5]]
  expect outline.expand("Section 3.2 to Section 3.5") == [[3, 2], [3, 3], [3, 4], [3, 5]]
  expect outline.expand("Chapter 2 and Section 3.5") == [[2], [3, 5]]
  expect outline.expand("3.2 and Section 3.5, Subsection 1") == [[3, 2], [3, 5, 1]]
}

test "neither a range nor the contents send those numbers deeper" {
  outline = if each(false, true) { book_with_subsections() } else { book() }
  expect outline.parse("Section 3.2 to Section 3.1") fails TextError {
    problem: :backward_range,
    ..,
  }

  expect book_with_subsections().parse("Section 3.1, Section 6.2") fails TextError {
    problem: :no_such_part,
    span: Span { start: 13, end: 24 },
  }
}

test "nor do brackets or a hyphen after them" {
  var levels = List.filled(4, Level { style: :decimal })
  levels[1].labels = ["Section"]
  levels[3].notation = :hyphen
  expect parsed(Outline(levels), "3.1 and Section 3.2-3") == "3.1 | 3.2 to 3.3"

  levels[2].is_optional = true
  levels[3].notation = :parentheses
  expect parsed(Outline(levels), "3.2(1) and Section 3.5(2)") == "3.2(1) | 3.5(2)"
}

test "a label's numbers go deeper if they can't be a full path" {
  expect book().expand("Chapter 3 and Section 2") == [[3], [3, 2]]
  expect book().expand("3.2 and Subsection 3.5") == [[3, 2], [3, 3, 5]]
}

test "a full path is flagged if it could inherit without going deeper, or go on past a comma" {
  expect parsed(book(), "3.2.1 and Section 3.5") == "3.2.1 | 3.3.5?3.5"
  expect parsed(book(), "Chapter 3, Section 4.2").starts_with("3?3.4.2 | ")
}

const names: List<Text> = ["Part", "Chapter", "Section", "clause"]

test "a label on a full path of plain numbers only takes away the readings that begin below it" {
  outline = Outline(names.map(name => Level { style: :decimal, labels: [name] }))
  before = outline.format(List.filled(each(1..=4), 3)) + each(" and ", " to ", "; ")
  path = List.filled(each(1..=4), each(2, 3, 4))
  named = each(0..path.size)
  bare = last_meanings(outline, "{before}{outline.format(path)}").sorted()
  expect last_meanings(outline, "{before}{names[named]} {outline.format(path)}").sorted()
    == bare.filter(meaning => meaning.size - path.size <= named)
}

test "a labeled level doesn't settle an item that begins with another level's label" {
  text = "Article 7, Section 2 and paragraph 8(a)"
  expect last_meanings(charter(), text).sorted() == [[7, 8, 1], [8, skipped, 1]]

  parts: List<SectionPath> = [[7, 2], each([7, 8, 1], [8, skipped, 1])]
  chosen = charter().parse_with(text, [Choice { start: 25, path: parts[1] }])
  expect charter().paths_of(chosen) == parts
  expect charter().with_contents(parts).expand(text) == parts
}

test "a labeled level settles an item with no label" {
  expect charter().expand("Article 7, Sections 2 and 8(a)") == [[7, 2], [7, 8, 1]]
}
