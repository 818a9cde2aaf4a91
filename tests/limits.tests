// The examples under "Limits" in README.md. The search's limit is in spaces.tests.

import sectionrefs { Level, Outline, SectionPath, Span, Style, TextError }
import ./outlines { book, code, contract, verses }
import ./shown { parsed }

fn titles() -> Outline {
  Outline([
    Level { style: :decimal, notation: :labeled, labels: ["Title"] },
    Level { style: :decimal, notation: :labeled, labels: ["§", "§§"] },
  ])
}

// The contract, whose last level lists only the numerals from i to xxxix.
fn contract_with_listed_numerals() -> Outline {
  numerals = List.filled_by(39, index => Style.lower_roman.write(index + 1))
  Outline([
    Level { style: :decimal },
    Level { style: :decimal },
    Level { style: :lower_letter, notation: :parentheses },
    Level { style: :listed(numerals), notation: :parentheses },
  ])
}

test "a letter that's also a roman numeral is flagged, unless contents or listed numerals lack it" {
  text = "4.2(a), (b) and (c)"
  expect contract().expand(text) fails TextError {
    problem: :ambiguous([[4, 2, 3], [4, 2, 2, 100]]),
    span: Span { start: 16, end: 19 },
  }

  parts: List<SectionPath> = [[4, 2, 1], [4, 2, 2], [4, 2, 3]]
  expect contract().with_contents(parts).expand(text) == parts
  expect contract_with_listed_numerals().expand(text) == parts
}

test "such a letter is compressed to a full path, unless the listed numerals lack it" {
  parts: List<SectionPath> = [[4, 2, 1], [4, 2, 3]]
  expect contract().compress(parts) == "4.2(a) and 4.2(c)"
  expect contract_with_listed_numerals().compress(parts) == "4.2(a) and (c)"
}

test "a semicolon makes a full path even of a letter, or after a labeled level" {
  lettered = Outline([Level { style: :upper_roman }, Level { style: :upper_letter }])
  expect lettered.expand("II.A; B; C") == [[2, 1], [2, 2], [100]]
  expect titles().expand("Title 26, §§ 501; 502") == [[26, 501], [502]]
}

test "a labeled level takes a bare number that was meant for the top level" {
  expect titles().expand("Title 42, § 1983 and 28, § 1331") == [[42, 1983], [42, 28], [42, 1331]]
}

test "a comma splits a number, and an en dash within one makes a range" {
  expect code().expand("§ 1,200") == [[1], [200]]

  outline = Outline([
    Level { style: :decimal, labels: ["§"] },
    Level { style: :lower_letter, notation: :attached, is_optional: true },
    Level { style: :decimal, notation: :hyphen, is_optional: true },
    Level { style: :lower_letter, notation: :parentheses },
  ])

  expect parsed(outline, "§ 2000e–2(a)") == "2000e to 2002(a)"
}

test "a shallower end isn't shortened, and one that was meant in full can be" {
  expect parsed(verses(), "3:16b–8") == "3:16b to 8"
  expect parsed(book(), "3.12.1–3.13") == "3.12.1 to 3.13.13?3.13"
  expect parsed(book(), "3.10.1–3.9") == "3.10.1 to 3.13.9"
}
