// The examples under "Limits" in README.md.

import sectionrefs { Choice, Level, Outline, SectionPath, Span, Style, TextError }
import ./outlines { book, code, contract, verses }
import ./shown { parsed, refusal }

fn titles() -> Outline {
  Outline([
    Level { style: :decimal, notation: :labeled, labels: ["Title"] },
    Level { style: :decimal, notation: :labeled, labels: ["§", "§§"] },
  ])
}

// The contract, whose last level lists only the numerals from i to xxxix.
fn contract_with_listed_numerals() -> Outline {
  numerals = List.filled_by(39, index => Style.lower_roman.write(index + 1))
  Outline([
    Level { style: :decimal },
    Level { style: :decimal },
    Level { style: :lower_letter, notation: :parentheses },
    Level { style: :listed(numerals), notation: :parentheses },
  ])
}

test "a letter that's also a roman numeral is flagged, unless contents or listed numerals lack it" {
  text = "4.2(a), (b) and (c)"
  expect contract().expand(text) fails TextError {
    problem: :ambiguous([[4, 2, 3], [4, 2, 2, 100]]),
    span: Span { start: 16, end: 19 },
  }

  parts: List<SectionPath> = [[4, 2, 1], [4, 2, 2], [4, 2, 3]]
  expect contract().with_contents(parts).expand(text) == parts
  expect contract_with_listed_numerals().expand(text) == parts
}

test "such a letter is compressed to a full path, unless the listed numerals lack it" {
  parts: List<SectionPath> = [[4, 2, 1], [4, 2, 3]]
  expect contract().compress(parts) == "4.2(a) and 4.2(c)"
  expect contract_with_listed_numerals().compress(parts) == "4.2(a) and (c)"
}

test "a semicolon makes a full path even of a letter, or after a labeled level" {
  lettered = Outline([Level { style: :upper_roman }, Level { style: :upper_letter }])
  expect lettered.expand("II.A; B; C") == [[2, 1], [2, 2], [100]]
  expect titles().expand("Title 26, §§ 501; 502") == [[26, 501], [502]]
}

test "a labeled level takes a bare number that was meant for the top level" {
  expect titles().expand("Title 42, § 1983 and 28, § 1331") == [[42, 1983], [42, 28], [42, 1331]]
}

test "a comma splits a number, and an en dash within one makes a range" {
  expect code().expand("§ 1,200") == [[1], [200]]

  outline = Outline([
    Level { style: :decimal, labels: ["§"] },
    Level { style: :lower_letter, notation: :attached, is_optional: true },
    Level { style: :decimal, notation: :hyphen, is_optional: true },
    Level { style: :lower_letter, notation: :parentheses },
  ])

  expect parsed(outline, "§ 2000e–2(a)") == "2000e to 2002(a)"
}

test "a shallower end isn't shortened, and one that was meant in full can be" {
  expect parsed(verses(), "3:16b–8") == "3:16b to 8"
  expect parsed(book(), "3.12.1–3.13") == "3.12.1 to 3.13.13?3.13"
  expect parsed(book(), "3.10.1–3.9") == "3.10.1 to 3.13.9"
}

test "when the search gives up, a good choice is refused unless the items before it are chosen" {
  var text = "1:500", earlier = List<Choice>()
  for number in 51..=150 {
    earlier.push(Choice { start: text.size + ", ".size, path: [1, number] })
    text.add(", {number}, v. 500")
  }

  last = Choice { start: text.size - "v. 500".size, path: [1, 500] }
  expect refusal(verses(), text, [last]) is some((:bad_choice, _, _))
  expect parsed(verses(), text, earlier + [last]).ends_with("1:150 | 1:500")
}
