import sectionrefs { Level, Outline, SectionPath, TextError, skipped }
import ./outlines {
  contract, deed, deed_with_contents, handbook, labeled_deed, lease, manual, play, statute,
  textbook, verses,
}

// Compresses the paths that the text expands to.
fn compressed(outline: Outline, text: Str) -> Text { outline.compress(outline.expand(text)) }

test "the spec's example is what its paths compress to" {
  expect lease().compress([[4, 2, 1], [4, 2, 2], [4, 2, 3], [4, 2, 6], [7]])
    == "4.2(a)–(c), (f) and 7"
}

test "repeated levels are left out, and three parts in a row make a range" {
  expect compressed(contract(), "") == ""
  expect compressed(contract(), "4.2(a); 4.2(b)") == "4.2(a) and (b)"
  expect compressed(play(), "III.ii.1; III.ii.2; III.ii.3; III.iv.9; V") == "III.ii.1–3, iv.9 and V"
  expect compressed(verses(), "3:16a; 3:16c") == "3:16a and c"
  expect compressed(statute(), "2; 2A; 3") == "2–3"
}

test "order and repeats are kept" {
  expect compressed(manual(), "3; 2; 1; 1; 2; 3") == "3, 2, 1 and 1–3"
}

test "no item leaves out so many levels that it fits two" {
  expect compressed(contract(), "4.2(f); 7") == "4.2(f); 7"
  expect compressed(contract(), "4.2(h); 4.2(i)") == "4.2(h) and 4.2(i)"
  expect compressed(contract(), "4.2(h); 4.2(h)(i)") == "4.2(h) and (h)(i)"
  expect compressed(contract(), "4.2(a); 4.3(b)") == "4.2(a) and 4.3(b)"
  expect compressed(manual(), "1.1; 1.2; 1.3") == "1.1–1.3"
}

test "a range's end is clear if only one of its readings runs forward" {
  text = each("4.2(a)–(c)", "4.2(a)–(i)", "7(a)–(c)", "4.2(a)–(c) and (f)")
  expect compressed(deed([1, 2]), text) == text
}

test "such an end is as short as the rule on separators lets it be" {
  expect compressed(contract(), "4.2(a)–(c)") == "4.2(a)–(c)"
  expect compressed(contract(), "4.2; 4.3; 4.4; 4.5") == "4.2–4.5"

  lettered = Outline([
    Level { style: :lower_letter, notation: :parentheses },
    Level { style: :lower_roman, notation: :parentheses },
  ])

  expect compressed(lettered, "(a)–(m)") == "(a)–(m)"
}

test "a range has a longer end if only that settles its start" {
  var levels = List.filled(5, Level { style: :decimal, notation: :parentheses })
  levels[1].is_optional = true

  run = List.filled_by(3, index => [4, skipped, 5, 1, index + 1].list())
  outline = Outline(levels).with_contents(run + [[3], [4, 5, 1, 1], [4, 5, 3]])
  expect outline.compress(run) == "(4)(5)(1)(1)–(1)(3)"
  expect outline.expand("(4)(5)(1)(1)–(3)") fails TextError { problem: :ambiguous(_), .. }
}

test "a run is written out if no spelling of its end is clear" {
  nested = Outline(List.filled(3, Level { style: :decimal, notation: :parentheses }))
  expect nested.compress([[2, 1], [2, 2], [2, 3]]) == "(2)(1); (2)(2); (2)(3)"
  expect nested.compress([[1], [2], [3]]) == "(1)–(3)"
}

test "with a table of contents, a range passes over gaps and crosses parents" {
  expect compressed(lease(), "4.2(c); 4.2(e); 4.2(f)") == "4.2(c)–(f)"
  expect compressed(lease(), "4.2(f); 4.3; 4.4(a)") == "4.2(f)–4.4(a)"
  expect compressed(lease(), "4.2(e); 4.2(f); 4.4(a)") == "4.2(e), (f) and 4.4(a)"
}

test "a label is written when the level changes, and never after a comma" {
  expect textbook().compress([[1, 3], [1, 3, 2], [1, 3, 7], [1, 4], [1, 5], [1, 6], [2]])
    == "Part I, Chapter 3; Section 2, 7; Chapter 4–6; Part II"
}

test "a path that doesn't fit or doesn't exist is refused" {
  expect contract().compress([[4], []]) fails :outside_levels([])
  expect lease().compress([[4], [6]]) fails :no_such_part([6])
}

test "the largest number has no next sibling" {
  expect manual().compress([[Int.max_value()], [0]]) == "9223372036854775807 and 0"
}

test "a document of thousands of parts compresses and reads back" {
  parts = List.filled_by(4000, i => [i / 200 + 1, (i / 20) % 10 + 1, i % 20 + 1].list())
  outline = contract().with_contents(parts)
  expect outline.compress(parts) == "1.1(a)–20.10(t)"

  scattered = parts.filter(path => path[2] % 4 != 0)
  expect outline.expand(outline.compress(scattered)) == scattered
}

test "paths that skip a level inherit the skip, and make ranges" {
  expect compressed(deed_with_contents(), "5(a); 5(b); 5(c); 7(b)") == "5(a)–(c) and 7(b)"
  expect compressed(deed_with_contents(), "4.2–7.1") == "4.2–7.1"
  expect compressed(deed(), "4.2; 7(a)") == "4.2; 7(a)"
  expect compressed(deed(), "7; 7(a); 7(b); 7.1(c); 7(d)") == "7, (a), (b), 7.1(c); 7(d)"
  expect handbook().compress([[2], [2, skipped, 3], [2, skipped, 4], [2, 1, 5], [2, skipped, 6]])
    == "Part II; Section 3, 4; Chapter 1, Section 5; Part II, Section 6"
}

const first_romans: List<SectionPath> = [[4, 2, skipped, 1], [4, 2, skipped, 2], [4, 2, skipped, 3]]

test "a path that's written like another is refused, and named" {
  expect deed([1, 2]).compress([[4, 2, 3]]) fails :written_alike([4, 2, 3])
  expect deed([1, 2]).compress([[4, 2, 9]]) fails :written_alike([4, 2, 9])
  expect deed([1, 2]).compress(first_romans[..1]) fails :written_alike([4, 2, -1, 1])
  expect deed([1, 2]).compress([[3], [4, 2, 9], [5]]) fails :written_alike([4, 2, 9])
}

test "contents, a range or a label can tell such paths apart" {
  outline = deed([1, 2]).with_contents(first_romans)
  expect outline.compress(first_romans[..1]) == "4.2(i)"
  expect outline.compress(first_romans) == "4.2(i)–(iii)"
  expect deed([1, 2]).compress(first_romans) == "4.2(i)–(iii)"
  expect labeled_deed().compress([[4, 2, skipped, 1], [4, 2, 9]]) == "item 4.2(i); paragraph 4.2(i)"
}

test "a range of two parts isn't tried, even where it would tell them apart" {
  expect deed([1, 2]).expand("4.2(i)–(ii)") == first_romans[..2]
  expect deed([1, 2]).compress(first_romans[..2]) fails :written_alike([4, 2, -1, 1])
}

test "parts that differ only in leading zeros are written alike" {
  outline = Outline([
    Level { style: :decimal },
    Level { style: :two_digits, is_optional: true },
    Level { style: :decimal },
  ])

  cited = outline.parse("4.02")[0].first
  expect cited.path == [4, 2] and cited.alternatives == [[4, skipped, 2]]
  expect outline.compress([[4, 2]]) fails :written_alike([4, 2])
  expect outline.compress([[4, skipped, 2]]) fails :written_alike([4, -1, 2])
}

test "a path isn't refused because its parent is written like another part" {
  outline = Outline([
    Level { style: :decimal },
    Level { style: :decimal, is_optional: true },
    Level { style: :decimal },
    Level { style: :decimal, notation: :labeled, labels: ["item"] },
  ])

  expect outline.format([4, skipped, 2, 5]) == "4.2, item 5"
  expect outline.compress([[4, skipped, 2, 5]]) == "4.2 item 5"
}

test "a label isn't used if it makes the start of a path's text stand for the whole path" {
  outline = Outline([
    Level { style: :decimal },
    Level { style: :decimal, labels: ["ch."], is_optional: true },
    Level { style: :decimal, notation: :labeled, labels: ["§"], is_optional: true },
    Level { style: :decimal },
  ])

  parts: List<SectionPath> = [[9, 1, 9], [9, 1, 9, 1]]
  expect outline.expand(outline.compress(parts)) == parts
}

test "every number is written whole" {
  expect compressed(play(), "III.ii.112–15") == "III.ii.112–115"
}

test "a run is written out if its end could also be a shortened one that runs forward" {
  parts: List<SectionPath> = [[4, 16, 1], [4, 16, 2], [5, skipped, 1]]
  expect deed().with_contents(parts + [[4, 15, 1]]).compress(parts) == "4.16(a)–5(a)"

  earlier: List<SectionPath> = [[4, 14, 1], [4, 15, 1], [5, skipped, 1]]
  expect deed().with_contents(earlier).compress(earlier) == "4.14(a), 4.15(a) and 5(a)"
}

test "a run is a range even if its end, as it's written, could be an earlier part" {
  parts: List<SectionPath> = [[4, 16, 1], [4, 16, 2], [5, skipped, 1]]
  expect deed().with_contents(parts + [[4, 5, 1]]).compress(parts) == "4.16(a)–5(a)"
}

test "a range's end may begin with a label" {
  parts: List<SectionPath> = [[1, 8], [1, 9], [2, 1]]
  expect textbook().with_contents(parts).compress(parts) == "Part I, Chapter 8–Part II, Chapter 1"
}
