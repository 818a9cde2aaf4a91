import sectionrefs { Citation, Outline, Problem, Span, TextError }
import ./outlines { contract, manual, play, statute, textbook, verses }

// A citation's path in full, with a ? before each alternative.
fn show(outline: Outline, citation: Citation) -> Text {
  ([citation.path] + citation.alternatives).map(path => outline.format(path)).join("?")
}

fn parsed(outline: Outline, text: Str) -> Text {
  outline.parse(text).map(citation => show(outline, citation)).join(" | ")
}

// What's wrong with a text, and the piece of it that's blamed.
fn refusal(outline: Outline, text: Str) -> (Problem, Text)? {
  _ = outline.parse(text) catch e { return (e.problem, text[e.span.start..e.span.end]) }
  none
}

test "an item inherits the levels above the one it states, and none below" {
  expect parsed(contract(), "4.2(a)(ii), (iv), (f), 3(b), 5.1")
    == "4.2(a)(ii) | 4.2(a)(iv) | 4.2(f) | 4.3(b) | 5.1"
  expect parsed(play(), "III.ii.14, 20, iv.1, V") == "III.ii.14 | III.ii.20 | III.iv.1 | V"
  expect parsed(verses(), "3:16a, c, 18b") == "3:16a | 3:16c | 3:18b"
  expect parsed(statute(), "2A-7[B]/1, [C], 09") == "2A-07[B]/1 | 2A-07[C] | 2A-09"
}

test "a marker that fits two levels is flagged, and the shorter step forward comes first" {
  expect parsed(contract(), "4.2(h), (i)") == "4.2(h) | 4.2(i)?4.2(h)(i)"
  expect parsed(contract(), "4.2(a)(iv), (v)") == "4.2(a)(iv) | 4.2(a)(v)?4.2(v)"
  expect parsed(contract(), "4.2(u)(iv), (v)") == "4.2(u)(iv) | 4.2(u)(v)?4.2(v)"
  expect parsed(contract(), "4.2(a)(ii), (c)") == "4.2(a)(ii) | 4.2(c)?4.2(a)(c)"
  expect parsed(verses(), "3:16, 18, 4") == "3:16 | 3:18?18 | 4?3:4"
  expect parsed(manual(), "1.2.3, 4") == "1.2.3 | 1.2.4?4?1.4"
}

test "a bare number doesn't go deeper than the item before it" {
  expect parsed(manual(), "3, 5, 4.2, 4.3") == "3 | 5 | 4.2 | 4.3"
  expect refusal(play(), "III, ii") == (:nothing_to_inherit, "ii")
}

test "a label or a semicolon says which level is meant" {
  expect parsed(contract(), "4.2, § 7") == "4.2 | 7"
  expect parsed(contract(), "4.2, subsection 7") == "4.2 | 4.7"
  expect parsed(contract(), "4.2(h) and sub-paragraph (i)") == "4.2(h) | 4.2(h)(i)"
  expect parsed(contract(), "4.2(a); (b); and 7") == "4.2(a) | 4.2(b) | 7"
}

test "a level that's written with its label lasts until another label" {
  expect parsed(textbook(), "Part I, ch. 3, §§ 2 and 7")
    == "Part I, Chapter 3, Section 2 | Part I, Chapter 3, Section 7"
  expect parsed(textbook(), "Part I, ch. 3, § 2, Chapters 5, 6")
    == "Part I, Chapter 3, Section 2 | Part I, Chapter 5 | Part I, Chapter 6"
}

test "a numeral isn't mistaken for a label that's spelled like it" {
  expect parsed(play(), "III.ii, V.i") == "III.ii | V.i"
  expect parsed(play(), "III.ii, v.2") == "III.ii | III.v.2"
  expect parsed(play(), "III.ii, v. 2") == "III.ii.2"
}

test "spaces and a final full stop are allowed" {
  expect parsed(contract(), each("", " \n")) == ""
  expect parsed(contract(), " §\u{a0}4.2 (a) ,(b)\n& (e). ") == "4.2(a) | 4.2(b) | 4.2(e)"
}

test "what can't be read is refused, with its place" {
  expect refusal(contract(), "(a)") == (:nothing_to_inherit, "(a)")
  expect refusal(contract(), "4.2(a); 7, (b)") == (:nothing_to_inherit, "(b)")
  expect refusal(contract(), "4.2, 7(A), 8") == (:unreadable, "7(A)")
  expect refusal(contract(), "4.2 et seq.") == (:unreadable, "4.2 et seq")
  expect refusal(contract(), "4,, 5") == (:missing_item, "")
  expect refusal(contract(), "99999999999999999999") == (:unreadable, "99999999999999999999")
  expect contract().parse("4 and ") fails TextError {
    problem: :missing_item,
    span: Span { start: 6, end: 6 },
  }
}
