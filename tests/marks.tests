// A citation is marked if it rests on an earlier guess. `show_list` writes a ~ in front of it.

import sectionrefs { Choice, Outline }
import ./outlines { book, book_with_contents, contract, regulation, statute, verses_with_contents }
import ./shown { show_list }

fn marked(outline: Outline, text: Str, choices: [Choice] = []) -> Text {
  show_list(outline, outline.parse_with(text, choices))
}

test "an item that inherits from a guess is marked, and a full path ends the doubt" {
  expect marked(contract(), "4.2(h), (i), (ii), 5.1, 5.2")
    == "4.2(h) | 4.2(i)?4.2(h)(i) | ~4.2(i)(ii) | 5.1 | 5.2"
  expect marked(contract(), "4.2(h), (i), (ii)–(iv), 5.1, (a)")
    == "4.2(h) | 4.2(i)?4.2(h)(i) | ~4.2(i)(ii) to ~4.2(i)(iv) | 5.1 | 5.1(a)"
}

test "an item that inherits nothing is marked if it could have" {
  expect marked(verses_with_contents(), "3:1, 5, 7") == "3:1 | 5?3:5 | ~7"
  expect marked(verses_with_contents(), "3:1, 5–7") == "3:1 | 5?3:5 to ~7"
}

test "a mark is apart from a flag" {
  expect marked(verses_with_contents(), "3:1, 2, 3") == "3:1 | 3:2?2 | ~3:3?3"
}

test "a semicolon, a label, a hyphen or the table of contents can end the doubt" {
  expect marked(book(), "3.1, 2; 4, 5") == "3.1 | 3.2?2 | 4 | 5"
  expect marked(book(), "3.1, 2, Chapter 4, 5") == "3.1 | 3.2?2 | 4 | 5"
  expect marked(statute(), "1-01, 2, 3-09, [A]") == "1-01 | 1-02?2 | 3-09 | 3-09[A]"
  expect marked(regulation(), "1.1, 2; 5-7") == "1.1 | 1.2?2 | 5 to 7"
  expect marked(book_with_contents(), "3.1, 2, Section 4.2") == "3.1 | 3.2?2 | 4.2"
  expect marked(book().with_contents([[3, 1], [3, 2], [2], [7]]), "3.1, 2, 7") == "3.1 | 3.2?2 | 7"
}

test "an item is marked if another reading of the one before it takes in its text" {
  expect marked(book(), "Chapter 3, Section 4.2") == "3?3.4.2 | ~4.2?3.4.2"
  expect marked(book_with_contents(), "4.2, 3, Section 3.1") == "4.2 | 4.3?3.1 | ~3.1"
}

test "a choice isn't marked, and ends the doubt" {
  choices: List<Choice> = [Choice { start: 8, path: [3, 7] }]
  expect marked(verses_with_contents(), "3:1, 5, 7, 30", choices) == "3:1 | 3:5?5 | 3:7 | 3:30"
}
