import sectionrefs { Choice, Citation, SectionPath, Span }
import ./outlines { book, contract, verses_with_contents }
import ./shown { parsed, refusal }

fn at(start: Size, path: SectionPath) -> Choice { Choice { start, path } }

const clauses = "4.2(h), (i), (ii), 5.1, 5.2"

test "a chosen citation has its path and no flag, and later items follow from it" {
  choices = [at(8, [4, 2, 8, 1])]
  expect parsed(contract(), clauses, choices) == "4.2(h) | 4.2(h)(i) | 4.2(h)(ii) | 5.1 | 5.2"
  expect contract().parse_with(clauses, choices)[1].first
    == Citation { path: [4, 2, 8, 1], inherited: 3, span: Span { start: 8, end: 11 } }
}

test "later items are flagged afresh, and can be chosen too" {
  (outline, text) = (verses_with_contents(), "3:1, 5, 7")
  expect parsed(outline, text, [at(5, [5])]) == "3:1 | 5 | 7"
  expect parsed(outline, text, [at(5, [3, 5])]) == "3:1 | 3:5 | 3:7?7"
  expect parsed(outline, text, [at(8, [3, 7]), at(5, [3, 5])]) == "3:1 | 3:5 | 3:7"
}

test "with no choices, the answer is that of parse" {
  expect contract().parse_with(clauses, []) == contract().parse(clauses)
}

test "either end of a range can be chosen" {
  expect parsed(verses_with_contents(), "3:1, 5-7", [at(5, [3, 5])]) == "3:1 | 3:5 to 3:7?7"
  expect parsed(verses_with_contents(), "3:1-4, 6", [at(4, [4])]) == "3:1 to 4 | 6"
}

test "a chosen reading has its own span" {
  text = "Chapter 3, Section 4.2"
  expect parsed(book(), text, [at(0, [3, 4, 2])]) == "3.4.2"
  expect book().parse_with(text, [at(0, [3, 4, 2])])[0].span == Span { start: 0, end: 22 }
  expect refusal(book(), text, [at(0, [3, 4, 2]), at(11, [4, 2])]) == (:bad_choice, 0, "Chapter 3")
}

test "two halves with no comma can only be chosen as one citation" {
  text = "Chapter 3 Section 3.2"
  expect parsed(book(), text, [at(0, [3, 2])]) == "3.2"

  choice = each(at(0, [3]), at(0, [3, 3, 2]), at(10, [3, 2]))
  expect refusal(book(), text, [choice]) == (:bad_choice, 0, text)
}

test "an earlier guess gives way to a choice, and stays flagged" {
  expect parsed(verses_with_contents(), "3:1, 5, 7", [at(8, [3, 7])]) == "3:1 | 3:5?5 | 3:7"
}

test "a choice is never overruled, even if the rest can't follow it" {
  (outline, text) = (verses_with_contents(), "3:1, 5, 30")
  expect parsed(outline, text, []) == "3:1 | 3:5?5 | ~3:30"
  expect refusal(outline, text, [at(5, [5])]) == (:no_such_part, 8, "30")
}

test "a path that isn't a reading is refused at its item" {
  path: SectionPath = each([4, 2, 10], [], [-1])
  expect refusal(contract(), clauses, [at(8, path)]) == (:bad_choice, 8, "(i)")
  expect refusal(verses_with_contents(), "3:1, 5, 30", [at(0, [3, 2])]) == (:bad_choice, 0, "3:1")
  expect refusal(verses_with_contents(), "3:1, 5-30, 6, 29", [at(5, [5])]) == (:bad_choice, 5, "5")
}

test "a choice where no citation starts is refused" {
  expect refusal(contract(), clauses, [at(9, [4, 2, 8, 1])]) == (:bad_choice, 8, "(i)")
  expect refusal(contract(), clauses, [at(7, [4, 2, 8, 1])]) == (:bad_choice, 7, "")
  expect refusal(contract(), clauses, [at(99, [5, 2])]) == (:bad_choice, 27, "")
  expect refusal(contract(), "4–5", [at(2, [5])]) == (:bad_choice, 1, "")
  expect refusal(contract(), "", [at(0, [5])]) == (:bad_choice, 0, "")
}

test "a choice may be repeated, but not contradicted" {
  (outline, text) = (verses_with_contents(), "3:1, 5")
  expect parsed(outline, text, [at(5, [5]), at(5, [5])]) == "3:1 | 5"
  expect refusal(outline, text, [at(5, [5]), at(5, [3, 5])]) == (:bad_choice, 5, "")
}
