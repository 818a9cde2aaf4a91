// A deeper level's label and markers that repeat the part before them make one citation.

import random
import sectionrefs { Choice, Citation, Level, Outline, Span, TextError }
import ./documents { Document, random_document, random_item }
import ./outlines { book, book_with_contents, book_with_subsections, contract }
import ./shown { citations, meanings, parsed }

test "a chapter that its sections repeat isn't cited itself" {
  outline = if each(false, true) { book_with_contents() } else { book() }
  text = "Chapter 3, Sections 3.1–3.4"
  expect outline.expand(text) == [[3, 1], [3, 2], [3, 3], [3, 4]]

  references = outline.parse(text)
  expect references.size == 1
  expect references[0].first
    == Citation { path: [3, 1], inherited: 0, span: Span { start: 0, end: 23 } }
}

test "a repeated part may be anywhere in a list, and at either end of a range" {
  expect book().expand("Chapter 3, Sections 3.1 and 3.3; Chapter 4, Subsection 4.2.1")
    == [[3, 1], [3, 3], [4, 2, 1]]
  expect book_with_contents().expand("Chapter 3, Section 3.5 to Chapter 4, Section 4.2")
    == [[3, 5], [3, 6], [4, 1], [4, 2]]
}

test "both halves are refused if the table of contents lacks the deeper part" {
  outline = if each(false, true) { book_with_contents() } else { book().with_contents([[3, 3, 9]]) }
  expect outline.parse("Chapter 3, Section 3.9") fails TextError {
    problem: :no_such_part,
    span: Span { start: 0, end: 22 },
  }
}

test "any of a part's last markers may be repeated, and more than once" {
  text = each(
    "Chapter 3 ,section 3.2.1",
    "Section 3.2, Subsection 2.1",
    "Chapter 3, Section 2, Subsection 3.2.1",
    "Chapter 3, Section 3.2, Subsection 1",
    "Chapter 3, Section 3.2, Subsection 3.2.1",
  )

  expect book().expand(text) == [[3, 2, 1]]
}

test "a repeated part inherits only what its first half does" {
  expect contract().parse("4.2(a), (b), sub-paragraph 4.2(b)(ii)")[1].first
    == Citation { path: [4, 2, 2, 2], inherited: 2, span: Span { start: 8, end: 37 } }
}

test "a first half that fits two levels is still flagged" {
  section = book().parse("3.1, 2, Subsection 3.2.1")[1].first
  expect section.path == [3, 2, 1] and section.alternatives == [[2]]

  // As a chapter or as a section, this 3 leads to the same subsection.
  subsection = book().parse("3.3.2, 3, Subsection 3.3.5")[1].first
  expect subsection.path == [3, 3, 3] and subsection.alternatives == [[3, 3, 5]]
}

test "plain numbers that can repeat the whole part don't go deeper by repeating less" {
  var levels = List.filled(5, Level { style: :decimal })
  levels[2].labels = ["clause"]
  text = "3.3, clause 3.3.1"
  expect Outline(levels).expand(text) == [[3, 3, 1]]
  expect Outline(levels).with_contents([[3, 3, 3, 1]]).parse(text) fails TextError {
    problem: :no_such_part,
    ..,
  }
}

// 3.2.1.5, and perhaps more levels.
fn clauses(depth: Size = 4) -> Outline {
  var levels = List.filled(depth, Level { style: :decimal })
  levels[1].labels = ["Section"]
  levels[2].labels = ["clause"]
  Outline(levels)
}

test "markers that repeat only the end of a part are flagged if they could be a full path" {
  outline = clauses(each(4, 5))
  cited = outline.parse(each("3.2, clause 2.1.5", "3, Section 3.2, clause 2.1.5"))[0].first
  expect cited.path == [3, 2] and cited.alternatives == [[3, 2, 1, 5]]
  expect outline.expand("3.2, clause 3.2.1") == [[3, 2, 1]]
  expect outline.expand("3.2, clause 2.1") == [[3, 2, 1]]
  expect outline.expand("3.2; clause 2.1.5") == [[3, 2], [2, 1, 5]]
}

test "contents settle whether markers repeat the end of a part" {
  text = "3.2, clause 2.1.5"
  expect clauses().with_contents([[3, 2], [2, 1, 5]]).expand(text) == [[3, 2], [2, 1, 5]]
  expect clauses().with_contents([[3, 2, 1, 5]]).expand(text) == [[3, 2, 1, 5]]
  expect clauses().with_contents([[3, 2, 1, 5], [2, 1, 5]]).expand(text) fails TextError {
    problem: :ambiguous([[3, 2], [3, 2, 1, 5]]),
    ..,
  }
}

test "a choice settles whether markers repeat the end of a part" {
  text = "3.2, clause 2.1.5"
  expect parsed(clauses(), text) == "3.2?3.2.1.5 | ~2.1.5"
  expect parsed(clauses(), text, [Choice { start: 0, path: [3, 2] }]) == "3.2 | 2.1.5"
  expect parsed(clauses(), text, [Choice { start: 0, path: [3, 2, 1, 5] }]) == "3.2.1.5"
}

test "a hyphen after a repeat is a dash only if it can't separate two levels" {
  expect book().expand("Chapter 3, Sections 3.1-3.2") == [[3, 1], [3, 2]]

  var levels = List.filled(3, Level { style: :decimal, notation: :hyphen })
  levels[2].labels = ["§"]
  expect Outline(levels).expand("2-3, § 2-3-4-2-3-5") == [[2, 3, 4], [2, 3, 5]]
  expect Outline(levels).parse("2-3, § 3-4-5").map(each => each.first.path) == [[2, 3], [3, 4, 5]]
}

test "another link, or markers with no label, leave two citations" {
  link = each("; Section ", " and Section ", ", and Section ", ", ", ", Chapter ")
  expect book_with_contents().expand("Chapter 3{link}3.2") == [[3], [3, 2]]
}

test "markers that don't repeat the part and go deeper aren't joined to it" {
  expect book_with_contents().expand("Chapter 3, Section 4.2") == [[3], [4, 2]]
  expect book().expand("Chapter 3, Section 3") == [[3, 3]]
  expect book().expand("3.2, Subsection 4.2.1") == [[3, 2], [4, 2, 1]]
}

test "two halves that repeat need no comma" {
  outline = if each(false, true) { book_with_subsections() } else { book() }
  gap = each(" ", "\u{a0}", " \n", "")
  text = "Chapter 3{gap}Section 3.2"
  expect citations(outline.parse(text))
    == [Citation { path: [3, 2], inherited: 0, span: Span { start: 0, end: text.size } }]
  expect outline.expand("Chapter 3{gap}Sections 3.1–3.4") == [[3, 1], [3, 2], [3, 3], [3, 4]]
}

test "halves with no comma may be at either end of a range, and be shortened" {
  expect book_with_subsections().expand("Chapter 3 Section 3.5 to Chapter 4 Section 4.2")
    == [[3, 5], [3, 6], [4, 1], [4, 2]]
  expect book().parse("Chapter 110–12 Section 112.3")[0].last?.path == [112, 3]
}

test "any of a citation's commas may be left out" {
  (first, second) = (each(", ", " "), each(", ", " "))
  (section, subsection) = (each("2", "3.2"), each("1", "2.1", "3.2.1"))
  expect book().expand("Chapter 3{first}Section {section}{second}Subsection {subsection}")
    == [[3, 2, 1]]
}

test "with no comma, two halves are never two items" {
  expect clauses(each(4, 5)).expand("3.2 clause 2.1.5") == [[3, 2, 1, 5]]
  expect book().expand("3.1, 2 Subsection 3.2.1") == [[3, 1], [3, 2, 1]]

  text = each("3.2 Subsection 4.2.1", "Chapter 3 Section 3.2 Subsection 4.2.1", "3 Chapter 3.2")
  expect book().parse(text) fails TextError { problem: :unreadable, span: Span { start: 0, .. } }
}

test "with no comma, markers that don't repeat the part go on with its path" {
  outline = if each(false, true) { book_with_subsections() } else { book() }
  expect outline.expand("Chapter 3 Section 2") == [[3, 2]]
  expect outline.expand("Chapter 3 Section 4.2") == [[3, 4, 2]]
}

test "markers aren't a repeat if the label after them couldn't follow one" {
  outline = Outline(["Chapter", "Section", "Subsection", "item"].map(label => Level {
    style: :decimal,
    labels: [label],
  }))

  gap = each(", ", " ")
  expect outline.expand("Chapter 3{gap}Section 3.2 item {each("5", "2.5")}") == [[3, 3, 2, 5]]
}

test "a first half's label may begin with a numeral and a hyphen" {
  outline = Outline([
    Level { style: :upper_roman },
    Level { style: :decimal, labels: ["X-ref"] },
    Level { style: :decimal, labels: ["item"] },
  ])

  expect outline.expand("II; X-ref 3 item 3.4") == [[2], [2, 3, 4]]
}

test "a part and its own subparts compress to text that reads back as all of them" {
  outline = if each(false, true) { book().with_contents([[3, 2, 1], [3, 3, 2]]) } else { book() }
  parts = book().expand("3; 3.2; 3.2.1; 3; 3.3.2; 3.3; 3.3.2")
  expect outline.expand(outline.compress(parts)) == parts
}

fn is_label(levels: [Level], word: Str) -> Bool {
  levels.any(level => level.labels.any(label => label.trim_suffix(".").equals_no_case_ascii(word)))
}

test "a part that's only named to lead to its subpart is never cited" (seed: u64) {
  var rng = random.new(seed)
  for _ in 0..5 {
    Document { levels, outline, parts, .. } = random_document(edit rng)
    for path in parts.filter(part => part.size > 1) {
      cut = 1 + rng.below(path.size - 1)
      (top, named) = (rng.below(cut), cut + rng.below(path.size - cut))
      label = levels[named].labels.first() else continue

      // A label can't stand in front of another that comes before its own marker.
      if levels[top + 1..=named].any(level => level.is_labeled()) { continue }

      markers = random_item(edit rng, levels, path, top, false)
      part = outline.format(path[..cut])
      for gap in [", ", " "] {
        // A space makes a label of a numeral that's spelled like one, if the next word is a marker.
        if gap == " " and is_label(levels, part) and label.contains("-") { continue }
        text = "{part}{gap}{label} {markers}"

        // Markers that repeat some of the part may repeat more of it too, and so name another
        // subpart.
        cited = (if top == 0 { outline } else { Outline(levels) }).parse(text)[0].first
        meant = meanings(cited)
        expect meant.any(meaning => meaning.size > cut)
        expect top > 0 or meant.has(path)

        // The part itself is a reading only if a comma could lead to a different full path.
        for meaning in meant.filter(each => each.size <= cut) {
          expect gap == ", " and top > 0 and meaning == path[..cut]

          // A later label's markers needn't be able to follow that path.
          second = "{label} {markers}"
          alone = Outline(levels).parse(second) catch TextError(e) {
            Outline(levels).parse(second[..e.span.start].trim_suffix(", "))
          }

          expect not alone[0].first.path.starts_with(meaning)
        }
      }
    }
  }
}
