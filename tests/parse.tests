import sectionrefs { Citation, Level, Outline, Span, TextError }
import ./outlines { contract, lease, manual, play, regulation, statute, textbook, verses }
import ./shown { parsed, refusal }

test "an item inherits the levels above the one it states, and none below" {
  expect parsed(contract(), "4.2(a)(ii), (iv), (f), 3(b), 5.1")
    == "4.2(a)(ii) | 4.2(a)(iv) | 4.2(f) | 4.3(b) | 5.1"
  expect parsed(play(), "III.ii.14, 20, iv.1, V") == "III.ii.14 | III.ii.20 | III.iv.1 | V"
  expect parsed(verses(), "3:16a, c, 18b") == "3:16a | 3:16c | 3:18b"
  expect parsed(statute(), "2A-7[B]/1, [C], 09") == "2A-07[B]/1 | 2A-07[C] | 2A-09"
}

test "a marker that fits two levels is flagged, and the shorter step forward comes first" {
  expect parsed(contract(), "4.2(h), (i)") == "4.2(h) | 4.2(i)?4.2(h)(i)"
  expect parsed(contract(), "4.2(a)(iv), (v)") == "4.2(a)(iv) | 4.2(a)(v)?4.2(v)"
  expect parsed(contract(), "4.2(u)(iv), (v)") == "4.2(u)(iv) | 4.2(u)(v)?4.2(v)"
  expect parsed(contract(), "4.2(a)(ii), (c)") == "4.2(a)(ii) | 4.2(c)?4.2(a)(c)"
  expect parsed(verses(), "3:16, 18, 4") == "3:16 | 3:18?18 | ~4?3:4"
  expect parsed(manual(), "1.2.3, 4") == "1.2.3 | 1.2.4?4?1.4"
}

test "a bare number doesn't go deeper than the item before it" {
  expect parsed(manual(), "3, 5, 4.2, 4.3") == "3 | 5 | 4.2 | 4.3"
  expect refusal(play(), "III, ii") == (:nothing_to_inherit, 5, "ii")
}

test "a label or a semicolon says which level is meant" {
  expect parsed(contract(), "4.2, § 7") == "4.2 | 7"
  expect parsed(contract(), "4.2, subsection 7") == "4.2 | 4.7"
  expect parsed(contract(), "4.2(h) and sub-paragraph (i)") == "4.2(h) | 4.2(h)(i)"
  expect parsed(contract(), "4.2(a); (b); and 7") == "4.2(a) | 4.2(b) | 7"
}

test "a level that's written with its label lasts until another label" {
  expect parsed(textbook(), "Part I, ch. 3, §§ 2 and 7")
    == "Part I, Chapter 3, Section 2 | Part I, Chapter 3, Section 7"
  expect parsed(textbook(), "Part I, ch. 3, § 2, Chapters 5, 6")
    == "Part I, Chapter 3, Section 2 | Part I, Chapter 5 | Part I, Chapter 6"
}

// Chapter 4 has a Section 4.2.
fn chapters(depth: Size) -> Outline {
  levels: List<Level> = [
    Level { style: :decimal, labels: ["Chapter"] },
    Level { style: :decimal, labels: ["Section"] },
    Level { style: :decimal },
  ]

  Outline(levels[..depth])
}

test "a comma and the next level's label may begin a new item that states more levels" {
  expect parsed(chapters(2), "4.2; 5, Section 6.1") == "4.2 | 5 | 6.1"
  expect parsed(chapters(2), "Chapter 3, Section 4.2") == "3 | 4.2"
  expect parsed(chapters(2), "Chapter 3, Section 4") == "3.4"
}

test "a comma that could either end a path or go on with it is flagged" {
  text = "Chapter 3, Section 4.2"
  expect parsed(chapters(3), text) == "3?3.4.2 | ~4.2"
  expect parsed(chapters(3).with_contents([[3, 4], [4, 2]]), text) == "3 | 4.2"
}

test "a comma is flagged if a hyphen after it could be a dash or a separator" {
  section = Level { style: :decimal, notation: :hyphen, labels: ["§"] }
  outline = Outline([Level { style: :decimal }, section])
  expect parsed(outline, "3, § 1-2") == "3?3-1 | ~1-2"
  expect parsed(outline, "3, § 1–2") == "3-1 to 3-2"
}

test "a comma doesn't end a path for a reading that's ruled out" {
  var levels = List.filled(4, Level { style: :decimal })
  levels[2].labels = ["clause"]
  expect parsed(Outline(levels), "1.2 and clause 3.4") == "1.2 | 1.2.3.4"
  expect parsed(Outline(levels), "1.2, clause 3.4") == "1.2.3.4"
}

test "a comma doesn't end a path for a reading that stops at a separator" {
  outline = Outline([
    Level { style: :decimal, notation: :labeled, labels: ["Title"] },
    Level { style: :decimal, notation: :hyphen, labels: ["§"] },
    Level { style: :decimal, notation: :hyphen },
    Level { style: :decimal, notation: :hyphen },
    Level { style: :lower_letter, notation: :slash },
  ])

  expect parsed(outline, "Title 24, § 500-2-3/a") == "Title 24-500-2-3/a"
}

test "a slip after a comma and a label isn't blamed on the text before it" {
  expect refusal(textbook(), "Part I, Chapter 3, Section 2z") == (:unreadable, 19, "Section 2z")
}

test "a numeral isn't mistaken for a label that's spelled like it" {
  expect parsed(play(), "III.ii, V.i") == "III.ii | V.i"
  expect parsed(play(), "III.ii, v.2") == "III.ii | III.v.2"
  expect parsed(play(), "III.ii, v. 2") == "III.ii.2"
}

test "a label may begin with a numeral and a hyphen" {
  outline = Outline([Level { style: :upper_roman, notation: :labeled, labels: ["X-ref"] }])
  expect parsed(outline, "X-ref II") == "X-ref II"
}

test "a full path is clear even if its label is a numeral, and its numeral a label" {
  outline = Outline([
    Level { style: :lower_letter, notation: :labeled, labels: ["s"] },
    Level { style: :decimal, labels: ["v."] },
  ])

  expect parsed(outline, "s v.4") == "s v.4"
}

test "spaces and a final full stop are allowed" {
  expect parsed(contract(), each("", " \n")) == ""
  expect parsed(contract(), " §\u{a0}4.2 (a) ,(b)\n& (e). ") == "4.2(a) | 4.2(b) | 4.2(e)"
}

test "what can't be read is refused, with its place" {
  expect refusal(contract(), "(a)") == (:nothing_to_inherit, 0, "(a)")
  expect refusal(contract(), "4.2(a); 7, (b)") == (:nothing_to_inherit, 11, "(b)")
  expect refusal(contract(), "4.2, 7(A), 8") == (:unreadable, 5, "7(A)")
  expect refusal(contract(), "4.2 et seq.") == (:unreadable, 0, "4.2 et seq")
  expect refusal(contract(), "4to 5") == (:unreadable, 0, "4to 5")
  expect refusal(contract(), "4,, 5") == (:missing_item, 2, "")
  expect refusal(contract(), "99999999999999999999") == (:unreadable, 0, "99999999999999999999")
  expect contract().parse("4 and ") fails TextError {
    problem: :missing_item,
    span: Span { start: 6, end: 6 },
  }
}

test "a stray character is refused wherever it stands" {
  text = " § 4.2 (a) to (c), and (f); or Section 5.1, para. (b)–(e) & (g). "
  expect contract().parse(text).size == 4

  stray = each("?", "é", "*", "\u{200b}")
  for at in 0..=text.size {
    before = text.slice(0, at) else continue
    expect contract().parse("{before}{stray}{text[at..]}") fails TextError { .. }
  }
}

test "the spec's example gives full paths, with their spans and what they inherit" {
  text = "4.2(a)–(c), (f) and 7"
  expect parsed(contract(), text) == "4.2(a) to 4.2(c) | 4.2(f) | 7?4.7"

  references = contract().parse(text)
  spans = references.map(reference => reference.span)
  expect spans.map(span => text[span.start..span.end]) == ["4.2(a)–(c)", "(f)", "7"]
  expect references.map(reference => reference.first.inherited) == [0, 2, 0]
  expect references[0].last
    == Citation { path: [4, 2, 3], inherited: 2, span: Span { start: 9, end: 12 } }
}

test "a range is written with a dash or a word" {
  link = each("-", " - ", "–", "—", "\u{2011}", " to ", " THROUGH ")
  expect parsed(contract(), "4.2(a){link}(e)") == "4.2(a) to 4.2(e)"
}

test "a range may cross parents, and the next item inherits from its end" {
  expect parsed(contract(), "4.2(e)–5.1(b), (f)") == "4.2(e) to 5.1(b) | 5.1(f)"
  expect parsed(contract(), "4.2(e)–3(b)") == "4.2(e) to 4.3(b)"
  expect parsed(contract(), "4.2(a)(ii)–(b)") == "4.2(a)(ii) to 4.2(b)"
  expect parsed(textbook(), "Part I, ch. 9 to Part II, ch. 2")
    == "Part I, Chapter 9 to Part II, Chapter 2"
}

test "either end of a range can settle the other, or be flagged" {
  expect parsed(contract(), "4.2(h), (i)–(iii)") == "4.2(h) | 4.2(h)(i) to 4.2(h)(iii)"
  expect parsed(contract(), "4.2(h), (i)–(k)") == "4.2(h) | 4.2(i)?4.2(h)(i) to ~4.2(k)"
  expect parsed(contract(), "4.2–4") == "4.2 to 4.4"
  expect parsed(verses(), "3:1–4") == "3:1 to 3:4?4"
  expect parsed(contract(), "4.2(a)(ii)–(c)") == "4.2(a)(ii) to 4.2(c)?4.2(a)(c)"
}

test "a hyphen that can separate two levels does" {
  expect parsed(statute(), "2-3") == "2-03"
  expect parsed(statute(), "2 - 3") == "2 to 3"
  expect parsed(statute(), "2-07-09") == "2-07 to 2-09"
}

test "a hyphen separates two levels even if the marker before it also fits the second" {
  expect parsed(statute(), "2-01 to 2-09") == "2-01 to 2-09"
  expect parsed(statute(), "2-01, 2-09") == "2-01 | 2-09"
}

test "a typeset or non-breaking hyphen is a hyphen" {
  hyphen = each("\u{2010}", "\u{2011}")
  expect parsed(statute(), "2{hyphen}3") == "2-03"
  expect parsed(statute(), "2-01, 2{hyphen}09") == "2-01 | 2-09"
  expect parsed(contract(), "4.2(h) and sub{hyphen}paragraph (i)") == "4.2(h) | 4.2(h)(i)"
}

test "a figure dash or a minus sign isn't a hyphen, and makes a range" {
  outline = Outline([Level { style: :decimal }, Level { style: :decimal, notation: :hyphen }])
  expect outline.expand("2-3") == [[2, 3]]
  expect outline.expand("2{each("\u{2012}", "\u{2212}")}3") == [[2], [3]]
}

test "a table of contents doesn't turn a part that it lacks into a range" {
  outline = statute().with_contents([[2, 1], [2, 3], [2, 9]])
  expect refusal(outline, "2-01, 3-09") == (:no_such_part, 6, "3-09")
}

test "a hyphen is a dash where the levels that it would separate are ruled out" {
  outline = regulation()
  expect parsed(outline, "5-7") == "5 to 7"
  expect parsed(outline, "1.2-3; 5-7") == "1.2-3 | 5 to 7"
  expect parsed(outline, "1.2-3, 5-7") == "1.2-3 | 1.5-7"
}

test "a hyphen is a dash if the text after it isn't the rest of a path" {
  expect parsed(statute(), "2-07; 1-2A") == "2-07 | 1 to 2A"
  expect parsed(statute(), "1-2A") == "1 to 2A"
  expect parsed(regulation(), "1.2-1.5") == "1.2 to 1.5"
}

test "a marker that fits two levels is flagged before a hyphen too" {
  expect parsed(regulation(), "1.2, 5-7") == "1.2 | 1.5?5 to ~1.7?7"
}

test "a hyphen separates two levels if nothing else can be read up to it" {
  outline = Outline([
    Level { style: :upper_roman },
    Level { style: :decimal },
    Level { style: :decimal, notation: :hyphen },
  ])

  expect parsed(outline, "I.2 and 5-7") == "I.2 | I.5-7"
}

test "a range has two ends, and the second is a later part" {
  text = each("5–3", "4–4", "4–4.2", "4.2(e)–(b)", "4.2(a)–4.2")
  expect refusal(contract(), "1; {text}; 9") == (:backward_range, 3, text)
  expect refusal(contract(), "1–3–5") == (:chained_range, 0, "1–3")
  expect refusal(contract(), "1–") == (:missing_item, 4, "")
}

test "a table of contents settles a marker, unless it has both parts" {
  expect parsed(lease(), "4.2(a)–(c), (f) and 7") == "4.2(a) to 4.2(c) | 4.2(f) | 7"
  expect parsed(lease(), "4.2(f) and 6") == "4.2(f) | 4.6"
  expect parsed(lease(), "4.4(h), (i)") == "4.4(h) | 4.4(i)?4.4(h)(i)"
}

test "a part that isn't in the table of contents is refused" {
  expect refusal(lease(), "4.2(a)–(d)") == (:no_such_part, 9, "(d)")
  expect refusal(lease(), "4.2; 6") == (:no_such_part, 5, "6")
  expect refusal(contract().with_contents([]), "1") == (:no_such_part, 0, "1")
}

test "a new table of contents replaces the old one, which the first outline keeps" {
  first = contract().with_contents([[4, 1], [4, 2]])
  second = first.with_contents([[5, 1]])
  expect second.expand("5.1") == [[5, 1]]
  expect second.expand("4.1") fails TextError {
    problem: :no_such_part,
    span: Span { start: 0, end: 3 },
  }

  expect first.expand("4.1") == [[4, 1]]
}

// It has 21 chapters, and the third has 36 verses.
fn gospel() -> Outline { verses().with_contents(verses().expand("1–21; 3:1–3:36")) }

test "a guess gives way if a later item can't follow from it" {
  expect parsed(gospel(), "3:1, 5, 30") == "3:1 | 3:5?5 | ~3:30"
  expect parsed(gospel(), "3:1, 5–7, 9, 30") == "3:1 | 3:5?5 to ~3:7?7 | ~3:9?9 | ~3:30"
  expect parsed(contract(), "4.2(f), 7, (a)") == "4.2(f) | 4.7?7 | ~4.7(a)"
}

test "a guess at where an item ends gives way too" {
  outline = Outline([
    Level { style: :upper_letter, notation: :square_brackets },
    Level { style: :decimal, notation: :labeled, labels: ["§"] },
    Level { style: :upper_letter, notation: :square_brackets },
  ]).with_contents([[9, 11, 2], [2, 9]])

  expect parsed(outline, "[I], § 11, [B], § 9") == "[I], § 11 | [B], § 9?[I], § 11[B]"
}

test "a list is refused at the first item that no guess can read" {
  expect refusal(gospel(), "3:1, 5, 30, 99") == (:no_such_part, 12, "99")
  expect refusal(gospel(), "3:1, 5, 30–32–34") == (:chained_range, 8, "30–32")
}

test "a bad list with millions of routes is still refused promptly" {
  nested = Outline(List.filled(6, Level { style: :decimal, notation: :parentheses }))
  text = List.filled_by(100, number => "({number}), ").join("")
  expect refusal(nested, "{text}?") == (:unreadable, text.size, "?")
}
