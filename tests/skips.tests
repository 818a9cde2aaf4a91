// Reading lists whose parts skip optional levels.

import sectionrefs { Choice, Level, Outline, SectionPath, TextError, skipped }
import ./outlines { deed, deed_with_contents, handbook, labeled_deed }
import ./shown { last_meanings, meanings, parsed }

test "markers pass over an optional level, and the skip is inherited" {
  text = "Section 7(a)–(c), (f) and 8(b)"
  expect deed().expand(text).map(path => deed().format(path)).join(" ")
    == "7(a) 7(b) 7(c) 7(f) 8(b)"
  expect deed().parse(text).map(reference => reference.first.inherited) == [0, 2, 0]
  expect deed([1, 2]).expand("7(ii)") == [[7, skipped, skipped, 2]]
  expect deed().parse("7(ii)") fails TextError { problem: :unreadable, .. }
}

test "inheriting never drops a number" {
  expect deed().expand("4.2(a), (b)") == [[4, 2, 1], [4, 2, 2]]
}

test "brackets or a label may begin below the previous path, across optional levels" {
  expect deed().expand("7, (a)") == [[7], [7, skipped, 1]]
  expect deed().parse("7, (a)")[1].first.inherited == 1
  expect handbook().expand("Part II and Section 3") == [[2], [2, skipped, 3]]
  expect deed().parse(each("(a)", "7, (ii)")) fails TextError { problem: :nothing_to_inherit, .. }
}

test "only brackets or a label can begin at a level that the previous path skips" {
  expect parsed(deed(), "7(a), 8") == "7(a) | 8"
  expect parsed(deed([1, 2]), "7(ii), (b)") == "7(ii) | 7(b)"
  expect handbook().expand("Part II, Section 3, Chapter 4") == [[2, skipped, 3], [2, 4]]
}

test "a full path that skips a level is flagged if it could inherit instead" {
  text = "4.2, 7(a), (b)"
  expect parsed(deed(), text) == "4.2 | 7(a)?4.7(a) | ~7(b)"
  expect parsed(deed(), text, [Choice { start: 5, path: [4, 7, 1] }]) == "4.2 | 4.7(a) | 4.7(b)"
  expect deed().expand(each("4.2; 7(a)", "4.2, Section 7(a)")) == [[4, 2], [7, skipped, 1]]
  expect deed_with_contents().expand("4.2, 7(a)") == [[4, 2], [7, skipped, 1]]
}

test "a full path that fits in two ways is flagged, unless something settles it" {
  letter: SectionPath = [4, 2, 9]
  roman: SectionPath = [4, 2, skipped, 1]
  outline = deed([1, 2])
  expect last_meanings(outline, each("4.2(i)", "3; 4.2(i)")) == [letter, roman]
  expect meanings(outline.parse("4.2(i)–(iii)")[0].first) == [roman]
  expect outline.with_contents(outline.expand("4.2(i)–(iii)")).expand("4.2(i)") == [roman]
  expect outline.paths_of(outline.parse_with("4.2(i)", [Choice { start: 0, path: roman }]))
    == [roman]
}

test "a label can't name a level that the markers skip" {
  expect labeled_deed().expand("paragraph 4.2(i)") == [[4, 2, 9]]
  expect labeled_deed().parse("paragraph 4.2(ii)") fails TextError { problem: :unreadable, .. }
}

test "a comma and a label pass over an optional level" {
  expect handbook().expand("Part II, Sections 3 and 4") == [[2, skipped, 3], [2, skipped, 4]]
  expect handbook().expand("Part II, Chapter 1, Sections 3 and 4") == [[2, 1, 3], [2, 1, 4]]
}

test "a part is joined to the subpart that repeats it, across a skip" {
  expect labeled_deed().expand("Section 7, paragraph 7(a)") == [[7, skipped, 1]]
  expect labeled_deed().expand("7, (a), item 7(a)(ii)") == [[7], [7, skipped, 1, 2]]
  expect parsed(labeled_deed(), "4.2, paragraph 2(a)").starts_with("4.2?4.2(a) | ")

  outline = Outline([
    Level { style: :decimal, labels: ["Part"] },
    Level { style: :upper_letter, notation: :labeled, labels: ["Division"], is_optional: true },
    Level { style: :decimal, labels: ["Rule"] },
  ])

  expect outline.expand("Part 2, Rule 2.3") == [[2, skipped, 3]]
}

test "a reading that ends at a comma isn't lost because another goes on" {
  cited = labeled_deed().parse("4.2(i), item (ii)")[0].first
  expect cited.path == [4, 2, skipped, 1] and cited.alternatives == [[4, 2, 9, 2]]
}

test "a hyphen that can separate two levels across a skip does" {
  outline = Outline([
    Level { style: :decimal },
    Level { style: :decimal, is_optional: true },
    Level { style: :decimal, notation: :hyphen },
  ])

  expect outline.expand("5-7") == [[5, skipped, 7]]
  expect outline.expand("5–7") == [[5], [6], [7]]
}

// 4.2.1(a), or just 4.2(a)
fn policy() -> Outline {
  Outline([
    Level { style: :decimal },
    Level { style: :decimal },
    Level { style: :decimal, is_optional: true },
    Level { style: :lower_letter, notation: :parentheses },
  ])
}

test "plain numbers only go as deep as the last one that's written" {
  expect parsed(policy(), "4.2, 3(a)") == "4.2 | 4.3(a)"
  expect parsed(policy(), "4.2, 4.3(a)") == "4.2 | 4.3(a)"
}

test "plain numbers that go on into a level that the previous path skips are going deeper" {
  expect policy().expand("4.2(a), 4.3") == [[4, 2, skipped, 1], [4, 3]]
  expect policy().expand("2.8(a), 9.3") == [[2, 8, skipped, 1], [9, 3]]
  expect parsed(policy(), "4.2.1(a), 4.3") == "4.2.1(a) | 4.3?4.4.3"
}

test "plain numbers that pass over the same level as the previous path aren't going deeper" {
  outline = Outline([
    Level { style: :decimal },
    Level { style: :decimal, is_optional: true },
    Level { style: :decimal, notation: :colon, is_optional: true },
    Level { style: :decimal, notation: :slash },
  ])

  expect parsed(outline, "4.2/5, 3/6") == "4.2/5 | 4.3/6?3/6"
}

test "a step down passes over skips, and any other counts a skip as the number before 0" {
  outline = deed([1, 2])
  expect last_meanings(outline, "7, (i)") == [[7, skipped, skipped, 1], [7, skipped, 9]]
  expect last_meanings(outline, "7, (c)") == [[7, skipped, 3], [7, skipped, skipped, 100]]
  expect last_meanings(outline, "4.2(iv), (v)") == [[4, 2, skipped, 5], [4, 2, 22]]
  expect last_meanings(outline, "4.2(vi), (v)") == [[4, 2, 22], [4, 2, skipped, 5]]
}

test "of two equal steps, the one that keeps the depth wins, and then the one that begins higher" {
  expect last_meanings(deed([1, 2]), "4.1(ii), 4.2(i)") == [[4, 2, skipped, 1], [4, 2, 9]]
  expect last_meanings(deed(), "4.4, 7(a)") == [[7, skipped, 1], [4, 7, 1]]
}
