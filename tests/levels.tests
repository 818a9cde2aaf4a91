import sectionrefs { Level, Outline, SectionPath, skipped }
import ./outlines { contract, deed, handbook, manual, play, statute, textbook, verses }

test "a path is written in its levels' styles and notations" {
  expect contract().format([4, 2, 1, 4]) == "4.2(a)(iv)"
  expect manual().format([1, 0]) == "1.0"
  expect verses().format([3, 16, 2]) == "3:16b"
  expect play().format([3, 2, 14]) == "III.ii.14"
  expect textbook().format([2, 3, 4]) == "Part II, Chapter 3, Section 4"
  expect statute().format([3, 7, 2, 1]) == "2A-07[B]/1"
}

test "a path that the levels can't write is refused" {
  paths: List<List<Int>> = [[], [-1], [4, 2, 0], [4, 2, 27], [4, 2, 1, 4000], [4, 2, 1, 1, 1]]
  for path in paths { expect contract().format(path) fails :outside_levels(_) }
}

test "levels that couldn't be read back are refused" {
  top = Level { style: :decimal, labels: ["Sec."] }
  expect Outline([]) fails :no_levels
  expect Outline([top, Level { style: :decimal, notation: :labeled }]) fails :missing_label(1)
  expect Outline([top, Level { style: :decimal, notation: :attached }]) fails :runs_together(1)
  expect Outline([top, Level { style: :decimal, labels: ["sec"] }]) fails :shared_label("sec")
}

test "a label is one word or sign that doesn't link items" {
  label = each("", ".", "two words", "s1", "and", "-", "a,")
  expect Outline([Level { style: :decimal, labels: [label] }]) fails :bad_label(_)
}

test "a listed numeral is one new word that doesn't link items" {
  numeral = each("", "A", "4 bis", "4.1", "To")
  expect Outline([Level { style: :listed(["A", numeral]) }]) fails :bad_numeral(_)
}

test "a table of contents has to fit the levels" {
  expect contract().with_contents([[1], [1, 1, 27]]) fails :outside_levels([1, 1, 27])
}

test "a written path leaves out the levels that it skips" {
  expect deed().format([7, skipped, 1]) == "7(a)"
  expect deed().format([7, 0, 1]) == "7.0(a)"
  expect deed([1, 2]).format([7, skipped, skipped, 2]) == "7(ii)"
  expect handbook().format([2, skipped, 3]) == "Part II, Section 3"
}

test "a path can't end in a skip, or skip a level that isn't optional" {
  path: SectionPath = each([7, skipped], [4, 2, skipped, 1], [skipped, 2], [7, -2, 1])
  expect deed().format(path) fails :outside_levels(_)
  expect deed().compress([path]) fails :outside_levels(_)
  expect deed().with_contents([path]) fails :outside_levels(_)
  expect contract().format([7, skipped, 1]) fails :outside_levels(_)
}

test "the first and the last level can't be optional" {
  expect deed([0, 1]) fails :cannot_be_optional(0)
  expect deed([1, 3]) fails :cannot_be_optional(3)
}

test "levels are refused if a skip would run two markers together" {
  top = Level { style: :decimal }
  letter = Level { style: :lower_letter, notation: :attached, is_optional: true }
  roman = Level { style: :lower_roman, notation: :parentheses, is_optional: true }
  digits = Level { style: :decimal, notation: :attached }
  expect Outline([top, letter, digits]) fails :runs_together(2)
  expect Outline([top, letter, roman, digits]) fails :runs_together(3)

  outline = Outline([top, Level { ..letter, is_optional: false }, roman, digits])
  expect outline.format([16, 2, skipped, 2]) == "16b2"
}
