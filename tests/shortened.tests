// Ranges whose ends leave out their first digits.

import random
import sectionrefs { Choice, Citation, Level, Outline, Span, TextError, skipped }
import ./outlines { book, code, code_with_contents, contract, deed, statute, textbook, verses }
import ./shown { parsed, refusal }

test "a shortened end has the whole number, spans what's written and inherits no level" {
  text = "§§ 1961–68"
  sections = code().expand(text)
  expect sections == [[1961], [1962], [1963], [1964], [1965], [1966], [1967], [1968]]
  expect code().parse(text)[0].last
    == Citation { path: [1968], inherited: 0, span: Span { start: 12, end: 14 } }
  expect code().compress(sections) == "1961–1968"
}

test "the end's leading zeros count, and the start's don't" {
  text = each("101–05", "101-5", "0101–5", "101 through 05", "101 to 5", "101 — 5")
  expect code().expand(text) == [[101], [102], [103], [104], [105]]
  expect code().expand("98–102") == [[98], [99], [100], [101], [102]]
  expect refusal(code(), each("101–005", "0101–005", "101–00000000000000000000005"))
    is some((:backward_range, 0, _))
}

test "later items follow from the whole number, and aren't shortened themselves" {
  expect code().expand("1961–63, (c)") == [[1961], [1962], [1963], [1963, 3]]
  expect code().expand("1961, 68") == [[1961], [68]]
  expect code().expand("1961–62 and 65") == [[1961], [1962], [65]]
}

test "nothing is carried, and the range has to run forward" {
  expect refusal(code(), each("1998–02", "111–05", "1961–61", "1961–61(a)"))
    is some((:backward_range, 0, _))
  expect refusal(code_with_contents(), "1964–62") is some((:backward_range, 0, _))
  expect code().expand("1961(a)–61(b)") == [[1961, 1], [1961, 2]]
}

test "an end isn't shortened if it's shallower than the start, or has a label or brackets" {
  expect refusal(code(), each("1961(b)–64", "§ 1961 to § 68", "1961(a)(10)–(2)"))
    is some((:backward_range, 0, _))
  expect refusal(contract(), "11.2(a) to paragraph 3.2(a)") is some((:backward_range, 0, _))
  expect contract().expand("12.3–5") == [[12, 3], [12, 4], [12, 5]]
}

test "it's the whole number that has to be in the table of contents" {
  outline = code_with_contents()
  expect outline.expand("§§ 1961–68") == [[1961], [1962], [1964], [1968]]
  expect outline.expand("1961(b)–64(b)") == [[1961, 2], [1962], [1964, 1], [1964, 2]]
  expect outline.expand("1961–63") fails TextError {
    problem: :no_such_part,
    span: Span { start: 7, end: 9 },
  }
}

test "any level in digits can be shortened, but only in the end's first marker" {
  poem = Outline([Level { style: :upper_roman }, Level { style: :decimal }])
  expect poem.expand("IV.112–15") == [[4, 112], [4, 113], [4, 114], [4, 115]]
  expect poem.parse("IV.112–15")[0].last?.inherited == 1
  expect refusal(poem, "IV.112–IV.15") is some((:backward_range, 0, _))
  expect parsed(statute(), "2-15-7") == "2-15 to 2-17"
  expect textbook().expand("Part I, Chapters 11–2") == [[1, 11], [1, 12]]
  expect parsed(code(), "1961(a)(10)–64(a)(2)") == "1961(a)(10) to 1964(a)(2)"
}

test "a level that lists its own numerals is never shortened" {
  outline = Outline([Level { style: :listed(["5", "12", "12A", "15"]) }])
  expect refusal(outline, "12–5") is some((:backward_range, 0, _))
  expect outline.expand("12–15").map(path => outline.format(path)) == ["12", "12A", "15"]

  twenty = Outline([Level { style: :listed(List.filled_by(20, index => "{index + 1}")) }])
  expect refusal(twenty, "12–5") is some((:backward_range, 0, _))
}

test "an end isn't shortened past the largest number" {
  expect parsed(code(), "9223372036854775805–7") == "9223372036854775805 to 9223372036854775807"
  expect refusal(code(), "9223372036854775805–8") is some((:backward_range, 0, _))
}

test "a shortened end that also fits another level is flagged, unless something settles it" {
  text = "3:12–5"
  expect parsed(verses(), text) == "3:12 to 3:15?5"
  expect parsed(verses(), text, [Choice { start: 7, path: [3, 15] }]) == "3:12 to 3:15"
  expect parsed(verses().with_contents([[3, 12], [3, 15]]), text) == "3:12 to 3:15"
  expect parsed(verses().with_contents([[3, 12], [5]]), text) == "3:12 to 5"
  expect verses().parse_with(text, [Choice { start: 7, path: [3, 5] }]) fails TextError {
    problem: :bad_choice,
    ..,
  }
}

test "a shortened end's depth counts its skips" {
  expect deed().parse("12(a)–5(b)")[0].last?.path == [15, skipped, 2]
  expect parsed(deed(), "12.3(a)–5(b)") == "12.3(a) to 12.5(b)?15(b)"
}

test "a second half repeats the whole number, and counts toward the end's depth" {
  expect parsed(book(), "Chapter 110–12, Section 112.3") == "110 to 112.3"
  expect parsed(book(), "110.50–12, Section 112.3") == "110.50 to 112.3"
  expect parsed(book(), "110.50–12, Section 3") == "110.50 to 112.3"
  expect refusal(book(), "110.50.60–12, Section 112.3") is some((:backward_range, 0, _))
  expect parsed(book(), "110–12, Section 12.3") == parsed(book(), "110–112, Section 12.3")
}

test "a shortened range covers what it would with the number written out" (seed: u64) {
  var rng = random.new(seed)
  for _ in 0..20 {
    first = rng.below(10.pow(1 + rng.below(18)))
    last = first + 1 + rng.below(30)
    outline = if rng.below(2) == 0 { code() } else { code().with_contents([[first], [last]]) }
    (start, end) = ("{first}", "{last}")
    shared = if start.size == end.size { start.bytes.common_prefix(end.bytes).size } else { 0 }
    for dropped in 0..=shared {
      expect outline.expand("{start}–{end[dropped..]}") == outline.expand("{start}–{end}")
    }
  }
}
