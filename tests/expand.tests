import random
import sectionrefs { Citation, Outline, Reference, SectionPath, Span, TextError, skipped }
import ./documents { Document, lineage, pick, skipping_document }
import ./outlines { contract, deed, deed_with_contents, lease, play }

fn expanded(outline: Outline, text: Str) -> Text {
  outline.expand(text).map(path => outline.format(path)).join(" ")
}

test "with a table of contents, a range is the parts that exist" {
  expect expanded(lease(), "4.2(a)–(c), (f) and 7") == "4.2(a) 4.2(b) 4.2(c) 4.2(f) 7"
  expect expanded(lease(), "4.2(c)–(f)") == "4.2(c) 4.2(e) 4.2(f)"
  expect expanded(lease(), "4–7") == "4 5 7"
}

test "a range across parents keeps a part that has no subparts" {
  expect expanded(lease(), "4.2(e)–4.4(b)") == "4.2(e) 4.2(f) 4.3 4.4(a) 4.4(b)"
}

test "a range goes as deep as its deeper end" {
  expect expanded(lease(), "4.4–7") == "4.4 4.6 5.1 5.2 7"
  expect expanded(lease(), "4.6–5") == "4.6 5.1 5.2"
  expect expanded(lease(), "4–5.1") == "4.1 4.2 4.3 4.4 4.6 5.1"
  expect expanded(lease(), "4.2(a)–(b)(i)") == "4.2(a) 4.2(b)(i)"
}

test "without a table of contents, only a range of siblings expands" {
  expect expanded(contract(), "4.2(e)–(g), (f); 0–1") == "4.2(e) 4.2(f) 4.2(g) 4.2(f) 0 1"
  expect contract().expand("9223372036854775806–9223372036854775807").size == 2
  expect contract().expand(each("4.2(e)–4.4(b)", "4–5.1")) fails TextError {
    problem: :needs_contents,
    ..,
  }
}

test "a flagged marker is refused, unless the caller chooses a reading" {
  text = "4.2(f) and 7"
  expect contract().expand(text) fails TextError {
    problem: :ambiguous([[7], [4, 7]]),
    span: Span { start: 11, end: 12 },
  }

  var references = contract().parse(text)
  expect contract().paths_of(references)[1] == [7]
  references[1].first.path = references[1].first.alternatives[0]
  expect contract().paths_of(references)[1] == [4, 7]
}

test "references that the caller changed are checked again" {
  var references = contract().parse("4–6")
  expect lease().paths_of(references) fails TextError { problem: :no_such_part, .. }
  references[0].first.path = [9]
  expect contract().paths_of(references) fails TextError { problem: :backward_range, .. }
  references[0].first.path = []
  expect contract().paths_of(references) fails TextError { problem: :unreadable, .. }
}

test "the limit counts the paths of the whole list" {
  outline = each(contract(), lease())
  expect outline.expand("7; 4.1–4.3", max_paths: 4).size == 4
  expect outline.expand("7; 4.1–4.3", max_paths: 3) fails TextError {
    problem: :too_many_paths(3),
    ..,
  }

  expect contract().expand("0–9223372036854775807") fails TextError {
    problem: :too_many_paths(_),
    ..,
  }
}

test "the limit is a million paths unless another is given, which may be 0" {
  expect contract().expand("1–1000001") fails TextError {
    problem: :too_many_paths(1_000_000),
    span: Span { start: 0, end: 11 },
  }

  expect contract().expand(each("", " "), max_paths: 0).is_empty()
  expect contract().expand("4.2", max_paths: 0) fails TextError { problem: :too_many_paths(0), .. }
}

// Walks a document from the top, as a reader would, and collects the parts from `first` to `last`.
type Walk {
  document: List<SectionPath>,
  first: SectionPath,
  last: SectionPath,
  is_inside: Bool = false,
  found: List<SectionPath> = [],
}

fn Walk.visit(edit self, path: [Int]) {
  if path == @first { @is_inside = true }

  children = [1, 2, 3]
    .map(number => path + [number])
    .filter(child => @document.any(listed => listed.starts_with(child)))
  if children.is_empty() or path.size == max(@first.size, @last.size) {
    if @is_inside { @found.push(path) }
  } else {
    for child in children { @visit(child) }
  }

  if path == @last { @is_inside = false }
}

type SmallNumber = Int where 1 <= it <= 3
type SmallPath = List<SmallNumber> where 1 <= it.size <= 3
type SmallDocument = List<SmallPath> where it.size <= 10

test "every range in a document agrees with a walk through it" (drawn: SmallDocument) {
  document = drawn.map(path => path.map(number => Int(number)))
  outline = play().with_contents(document)
  for first in document {
    for last in document {
      text = "{outline.format(first)}–{outline.format(last)}"
      if last < first or last.starts_with(first) {
        expect outline.expand(text) fails TextError { problem: :backward_range, .. }
        continue
      }

      var walk = Walk { document, first, last }
      walk.visit([])
      expect outline.expand(text) == walk.found
    }
  }
}

test "a range lists the first parts below a level that they skip" {
  outline = deed_with_contents()
  expect expanded(outline, "4.2–7.1") == "4.2 5(a) 5(b) 5(c) 6 7(a) 7(b) 7.1"
  expect expanded(outline, "5(c)–7.1") == "5(c) 6 7(a) 7(b) 7.1(a) 7.1(b)"
  expect expanded(outline, "4–7") == "4 5 6 7"
}

test "a part that skips a level comes before those that don't" {
  expect deed().parse("7(a)–7.0").size == 1
  expect deed_with_contents().parse(each("7.1–7(b)", "7–7(a)")) fails TextError {
    problem: :backward_range,
    ..,
  }
}

test "parts with one parent aren't siblings if they're at different levels" {
  expect deed().parse("7(a)–7.1").size == 1
  expect deed().expand("7(a)–7.1") fails TextError { problem: :needs_contents, .. }
}

fn range(first: SectionPath, last: SectionPath) -> Reference {
  span = Span { start: 0, end: 0 }
  start = Citation { path: first, inherited: 0, span }
  Reference { first: start, last: Citation { ..start, path: last }, span }
}

test "a range leaves nothing out and covers nothing twice, where parts skip levels" (seed: u64) {
  var rng = random.new(seed)
  Document { levels, parts, .. } = skipping_document(edit rng)
  outline = Outline(levels).with_contents(parts)
  existing = Set.of(parts.flat_map(part => lineage(part))).keys().sorted()
  leaves = existing.filter(path => existing.count(other => other.starts_with(path)) == 1)
  for _ in 0..20 {
    (first, last) = (pick(edit rng, existing), pick(edit rng, existing))
    if last < first or last.starts_with(first) { continue }

    listed = outline.paths_of([range(first, last)])
    inside = leaves.filter(leaf => first <= leaf and (leaf < last or leaf.starts_with(last)))
    expect listed.flat_map(path => leaves.filter(leaf => leaf.starts_with(path))) == inside

    // Each is listed as the first of its parents that's as deep as both ends.
    depth = max(first.size, last.size)
    var expected =
      inside.map(leaf => copy (lineage(leaf).first_where(path => path.size >= depth) else leaf))
    expected.dedup()
    expect listed == expected
  }
}
