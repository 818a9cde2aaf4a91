// The outlines that the tests share.

import sectionrefs { Level, Notation, Outline, skipped }

// 4.2(a)(iv)
pub fn contract() -> Outline {
  Outline([
    Level { style: :decimal, labels: ["Section", "Sections", "§", "§§"] },
    Level { style: :decimal, labels: ["subsection"] },
    Level { style: :lower_letter, notation: :parentheses, labels: ["paragraph", "para."] },
    Level { style: :lower_roman, notation: :parentheses, labels: ["sub-paragraph"] },
  ])
}

// A contract that has no 4.2(d), 4.5 or 6, and whose 4.3 and 7 have no subparts.
pub fn lease() -> Outline {
  contract().with_contents([
    [4, 1],
    [4, 2, 1],
    [4, 2, 2, 1],
    [4, 2, 2, 2],
    [4, 2, 3],
    [4, 2, 5],
    [4, 2, 6],
    [4, 3],
    [4, 4, 1],
    [4, 4, 2],
    [4, 4, 8, 1],
    [4, 4, 9],
    [4, 6],
    [5, 1],
    [5, 2],
    [7],
  ])
}

// § 1961(a)(1)
pub fn code() -> Outline {
  Outline([
    Level { style: :decimal, labels: ["§", "§§"] },
    Level { style: :lower_letter, notation: :parentheses },
    Level { style: :decimal, notation: :parentheses },
  ])
}

pub fn code_with_contents() -> Outline {
  code().with_contents([[1961, 1], [1961, 2], [1962], [1964, 1], [1964, 2], [1964, 3], [1968]])
}

// 1.2.3
pub fn manual() -> Outline { Outline(List.filled(3, Level { style: :decimal })) }

// Chapter 3 has a Section 3.2, which has a Subsection 3.2.1.
pub fn book() -> Outline {
  Outline([
    Level { style: :decimal, labels: ["Chapter", "Chapters"] },
    Level { style: :decimal, labels: ["Section", "Sections"] },
    Level { style: :decimal, labels: ["Subsection"] },
  ])
}

pub fn book_with_contents() -> Outline {
  book().with_contents(book().expand("1.1–1.6; 2.1–2.6; 3.1–3.6; 4.1–4.6; 5.1–5.6"))
}

// It has 5 chapters, each with 6 sections, each with 6 subsections.
pub fn book_with_subsections() -> Outline {
  book().with_contents(List.filled_by(180, i => [i / 36 + 1, (i / 6) % 6 + 1, i % 6 + 1].list()))
}

// 3:16b
pub fn verses() -> Outline {
  Outline([
    Level { style: :decimal },
    Level { style: :decimal, notation: :colon, labels: ["v.", "vv."] },
    Level { style: :lower_letter, notation: :attached },
  ])
}

// It has 21 chapters, each with 30 verses.
pub fn verses_with_contents() -> Outline {
  verses().with_contents(List.filled_by(21 * 30, i => [i / 30 + 1, i % 30 + 1].list()))
}

// III.ii.14
pub fn play() -> Outline {
  Outline([
    Level { style: :upper_roman },
    Level { style: :lower_roman },
    Level { style: :decimal, labels: ["v."] },
  ])
}

// Part II, Chapter 3, Section 4
pub fn textbook() -> Outline {
  Outline([
    Level { style: :upper_roman, notation: :labeled, labels: ["Part"] },
    Level { style: :decimal, notation: :labeled, labels: ["Chapter", "Chapters", "ch."] },
    Level { style: :decimal, notation: :labeled, labels: ["Section", "Sections", "§", "§§"] },
  ])
}

// 1.2-3
pub fn regulation() -> Outline {
  Outline([Notation.dot, :dot, :hyphen].map(notation => Level { style: :decimal, notation }))
}

// 2A-07[B]/1
pub fn statute() -> Outline {
  Outline([
    Level { style: :listed(["1", "2", "2A", "3"]) },
    Level { style: :two_digits, notation: :hyphen },
    Level { style: :upper_letter, notation: :square_brackets },
    Level { style: :decimal, notation: :slash },
  ])
}

// 4.2(a)(iv), where a path may skip the levels that are listed, as 7(a) does the second.
pub fn deed(optional: [Int] = [1]) -> Outline {
  var levels: List<Level> = [
    Level { style: :decimal, labels: ["Section"] },
    Level { style: :decimal },
    Level { style: :lower_letter, notation: :parentheses },
    Level { style: :lower_roman, notation: :parentheses },
  ]

  for level in optional { levels[level].is_optional = true }
  Outline(levels)
}

// The same with both middle levels optional, and labels for the last two.
pub fn labeled_deed() -> Outline {
  Outline([
    Level { style: :decimal, labels: ["Section"] },
    Level { style: :decimal, is_optional: true },
    Level {
      style: :lower_letter,
      notation: :parentheses,
      labels: ["paragraph"],
      is_optional: true,
    },
    Level { style: :lower_roman, notation: :parentheses, labels: ["item"] },
  ])
}

pub fn deed_with_contents() -> Outline {
  deed().with_contents([
    [4, 1],
    [4, 2, 1],
    [4, 2, 2],
    [5, skipped, 1, 1],
    [5, skipped, 1, 2],
    [5, skipped, 2],
    [5, skipped, 3],
    [6],
    [7, skipped, 1],
    [7, skipped, 2],
    [7, 1, 1],
    [7, 1, 2],
    [7, 2],
  ])
}

// Part II, Chapter 1, Section 3, or just Part II, Section 3
pub fn handbook() -> Outline {
  Outline([
    Level { style: :upper_roman, notation: :labeled, labels: ["Part"] },
    Level { style: :decimal, notation: :labeled, labels: ["Chapter"], is_optional: true },
    Level { style: :decimal, notation: :labeled, labels: ["Section", "Sections"] },
  ])
}

// Article 7, Section 2(a), or just Article 8(a)
pub fn charter() -> Outline {
  Outline([
    Level { style: :decimal, notation: :labeled, labels: ["Article"] },
    Level {
      style: :decimal,
      notation: :labeled,
      labels: ["Section", "Sections"],
      is_optional: true,
    },
    Level { style: :lower_letter, notation: :parentheses, labels: ["paragraph"] },
  ])
}
