import sectionrefs { Level, Outline }
import ./outlines { contract, manual, play, statute, textbook, verses }

test "a path is written in its levels' styles and notations" {
  expect contract().format([4, 2, 1, 4]) == "4.2(a)(iv)"
  expect manual().format([1, 0]) == "1.0"
  expect verses().format([3, 16, 2]) == "3:16b"
  expect play().format([3, 2, 14]) == "III.ii.14"
  expect textbook().format([2, 3, 4]) == "Part II, Chapter 3, Section 4"
  expect statute().format([3, 7, 2, 1]) == "2A-07[B]/1"
}

test "a path that the levels can't write is refused" {
  paths: List<List<Int>> = [[], [-1], [4, 2, 0], [4, 2, 27], [4, 2, 1, 4000], [4, 2, 1, 1, 1]]
  for path in paths { expect contract().format(path) fails :outside_levels(_) }
}

test "levels that couldn't be read back are refused" {
  top = Level { style: :decimal, labels: ["Sec."] }
  expect Outline([]) fails :no_levels
  expect Outline([top, Level { style: :decimal, notation: :labeled }]) fails :missing_label(1)
  expect Outline([top, Level { style: :decimal, notation: :attached }]) fails :runs_together(1)
  expect Outline([top, Level { style: :decimal, labels: ["sec"] }]) fails :shared_label("sec")
}

test "a label is one word or sign that doesn't link items" {
  label = each("", ".", "two words", "s1", "and", "-", "a,")
  expect Outline([Level { style: :decimal, labels: [label] }]) fails :bad_label(_)
}

test "a listed numeral is one new word that doesn't link items" {
  numeral = each("", "A", "4 bis", "4.1", "To")
  expect Outline([Level { style: :listed(["A", numeral]) }]) fails :bad_numeral(_)
}

test "a table of contents has to fit the levels" {
  expect contract().with_contents([[1], [1, 1, 27]]) fails :outside_levels([1, 1, 27])
}
