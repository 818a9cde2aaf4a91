// Compares the parser with a slow model that searches for every reading of an item. The model
// shares no reader with the parser: it finds a marker by writing out each one that could be there.

import random { Rng }
import sectionrefs { Choice, Citation, Level, Outline, Reference, SectionPath, TextError, skipped }
import ./documents {
  Document, lookalike_document, missing_digits, nested_list, pick, random_document, random_item,
  rhyming_document, shortened_list, skipping_document, stepped_list, varied_document,
}

data Reading {
  path: SectionPath,
  // The level of its first marker.
  top: Int,
  // Whether it begins at the top, or else has a label or brackets to show its level.
  shows_level: Bool,
  // The level of the label in front of it.
  named: Int?,
  // How deep its path is, without the levels that a second half adds.
  own_depth: Int,
  // The text after the item.
  rest: Text,
  // Whether that text begins with a marker of the next level.
  could_go_on: Bool,
}

// Each number that one of the document's numerals could stand for, in any style.
fn candidates(document: Document) -> List<Int> {
  small = List.filled_by(27, number => number)
  Set.of(small + [50, 100, 500, 1000] + document.parts.flat_map(path => path)).keys()
}

fn is_whole_numeral(level: Level, rest: Str) -> Bool {
  next = rest.char_list().first() else return true
  if " ,;.:-/–()[]".contains("{next}") { return true }
  level.style is not :listed(_) and next.is_digit() != level.style.uses_digits()
}

fn find_numeral(document: Document, level: Level, text: Str) -> (Int, Text)? {
  for number in candidates(document).filter(number => level.style.can_write(number)) {
    digits: List<Text> = ["{number}", "0{number}"]
    for numeral in if level.style.uses_digits() { digits } else { [level.style.write(number)] } {
      rest = text.strip_prefix(numeral) else continue
      if is_whole_numeral(level, rest) { return (number, rest) }
    }
  }

  none
}

fn after_gap(text: Str) -> Str { text.trim_prefix(",").trim_prefix(" ") }

// Finds a marker after the separator or label `before`. Its own label can stand in for brackets.
fn find_marker(document: Document, level: Level, before: Str, text: Str) -> (Int, Text)? {
  if not text.lower_ascii().starts_with(before.lower_ascii()) { return none }
  marker = text[before.size..]
  has_own_label = level.labels.any(label => after_gap(before) == "{label} ")
  if has_own_label and find_numeral(document, level, marker) is some(found) { return found }
  (number, rest) = try find_numeral(document, level, try marker.strip_prefix(level.notation.open))
  (number, try rest.strip_prefix(level.notation.close))
}

// The reading, and each that has more of the text's markers at any deeper levels.
fn with_more_markers(document: Document, reading: Reading) -> List<Reading> {
  var longer = List<Reading>()
  for index in reading.path.size..document.levels.size {
    passed = document.levels[reading.path.size..index]
    if not passed.all(each => each.is_optional) { continue }

    level = document.levels[index]
    var joins = List<Text>()
    if level.notation is not :labeled { joins.push(level.notation.separator) }
    if level.notation.open != "" { joins.push(" ") }
    if reading.path.size > (reading.named else reading.top) {
      for name in level.labels { joins.append([", {name} ", " {name} ", "{name} "]) }
    }

    markers = joins.filter_map(join => find_marker(document, level, join, reading.rest))
    (number, rest) = markers.first() else continue
    path = reading.path + passed.map(_ => skipped) + [number]
    longer += with_more_markers(document, Reading { ..reading, path, own_depth: index + 1, rest })
  }

  [Reading { ..reading, could_go_on: not longer.is_empty() }] + longer
}

// The readings that go on from the path `above`, after a label of the level `named`, if any.
fn find_readings(
  document: Document,
  text: Str,
  above: [Int],
  label: Str,
  named: Int?,
) -> List<Reading> {
  top = above.size
  (first, after_first) = find_marker(document, document.levels[top], label, text) else return []
  start = Reading {
    path: above + [first],
    top,
    shows_level: top == 0 or named == top or document.levels[top].notation.open != "",
    named,
    own_depth: top + 1,
    rest: after_first,
    could_go_on: false,
  }

  // The item might end after any of its markers, once it has one at the label's level.
  with_more_markers(document, start)
    .filter(reading => top <= (named else top) < reading.path.size)
    .filter(reading => reading.path[named else top] != skipped)
    .filter(reading => is_at_link(reading) or is_at_deeper_label(document, reading))
}

fn is_at_link(reading: Reading) -> Bool {
  reading.rest.is_empty() or link_at(reading.rest) is not none
}

fn is_at_deeper_label(document: Document, reading: Reading) -> Bool {
  document.levels[reading.path.size..].any(
    level => level.labels.any(label => after_gap(reading.rest).starts_with("{label} "))
  )
}

// Markers that stop short of a link are only read if a second half takes them to one.
fn gets_to_link(document: Document, reading: Reading) -> Bool {
  is_at_link(reading) or not second_halves(document, reading).is_empty()
}

const links: List<Text> = [", ", "; ", " and ", "–", "- ", "-"]

fn link_at(text: Str) -> Text? { links.first_where(link => text.starts_with(link)) }

fn is_dash(link: Str) -> Bool { link is "–" | "- " | "-" }

fn starts_range(reading: Reading) -> Bool { is_dash(link_at(reading.rest) else "") }

// Every way to spell the start of the text, below some of the previous path.
fn spelled(document: Document, text: Str, previous: [Int]) -> List<Reading> {
  // A label is a label even at a level that the previous path doesn't reach, so that's padded.
  padded = previous + List.filled(document.levels.size, skipped)
  parents = List.filled_by(document.levels.size, top => padded[..top])
  var found = List<Reading>()
  for named, level in document.levels {
    for label in Set.of(level.labels) {
      found += parents.flat_map(above => find_readings(document, text, above, "{label} ", named))
    }
  }

  // A word that works as a label is one, even if it begins with a numeral.
  if not found.any(
    each => is_at_link(each) or (follows(document, each, padded) and gets_to_link(document, each))
  ) {
    found = parents.flat_map(above => find_readings(document, text, above, "", none))
  }

  found.filter(reading => follows(document, reading, padded))
}

fn follows(document: Document, reading: Reading, padded: [Int]) -> Bool {
  (reading.shows_level or padded[reading.top] != skipped) and every index in 0..reading.top {
    reading.path[index] != skipped or document.levels[index].is_optional
  }
}

fn keep_if_any(edit readings: List<Reading>, passes: fn(Reading) -> Bool) {
  if readings.any(passes) { readings.retain(passes) }
}

// The readings that README.md's conventions leave. `others` has any more of the same text's.
fn conventional(
  levels: [Level],
  take left: List<Reading>,
  previous: [Int],
  link: Str,
  others: [Reading] = [],
) -> List<Reading> {
  can_be_full = (left + others).any(reading => reading.top == 0)
  keep_if_any(edit left, reading => {
    if reading.top == 0 or levels[reading.top].notation.open != "" { return true }
    if reading.shows_level and not can_be_full { return true }
    if (previous.get(reading.top) else skipped) == skipped { return false }
    written = List
      .filled_by(reading.own_depth, index => index)
      .filter(index => index > reading.top and reading.path[index] != skipped)

    // It's as if the previous path had ended above a level that it skips and these numbers go into.
    depth = written.first_where(index => previous.get(index) == skipped) else previous.size
    if reading.own_depth <= depth { return true }
    between = written[..=written.count(index => index < depth)]
    between.any(index => levels[index].notation is not :dot | :colon | :hyphen | :slash)
  })

  keep_if_any(edit left, reading => {
    if link == "; " { return reading.top == 0 }
    if (reading.named else reading.top) != reading.top { return false }
    reading.top + 1 == previous.size and levels[reading.top].notation is :labeled
  })

  shortest_rest = left.map(reading => reading.rest.size).min()
  left.filter(reading => reading.rest.size == shortest_rest or not reading.rest.starts_with("-"))
}

// The spelled readings, less those that get to no link, or end at a hyphen that separates levels.
fn hyphenated(
  document: Document,
  spellings: [Reading],
  previous: [Int],
  link: Str,
) -> List<Reading> {
  found = spellings.filter(reading => gets_to_link(document, reading))
  whole = conventional(document.levels, found.filter(each => not each.could_go_on), previous, link)
  found.filter(reading => {
    if not reading.could_go_on or not reading.rest.starts_with("-") { return true }
    whole.all(other => other.rest.size >= reading.rest.size)
  })
}

// The items that the text after the reading's comma can be.
fn following(document: Document, reading: Reading) -> List<Reading> {
  text = reading.rest.strip_prefix(", ") else return []
  found = spelled(document, text, reading.path)
  conventional(document.levels, hyphenated(document, found, reading.path, ", "), reading.path, ", ")
}

// Whether one of those states one of its levels again.
fn is_restated(document: Document, reading: Reading) -> Bool {
  following(document, reading).any(next => next.top < reading.path.size)
}

fn may_exist(document: Document, path: [Int]) -> Bool {
  not document.has_contents or document.parts.any(part => part.starts_with(path))
}

// Whether the halves repeat only the end of the part, and could be a different full path.
fn may_stand_apart(document: Document, part: Reading, halves: [Reading]) -> Bool {
  halves.all(half => half.top > 0) and following(document, part).any(next => {
    next.top == 0
      and halves.any(half => half.rest == next.rest and half.path != next.path)
      and may_exist(document, next.path)
  })
}

// What follows the part and any comma, if it has a deeper level's label, and repeats the last of
// the part's markers before it goes deeper.
fn second_halves(document: Document, part: Reading) -> List<Reading> {
  if not is_at_deeper_label(document, part) { return [] }
  found = spelled(document, after_gap(part.rest), part.path)
  found.filter(half => {
    // The label's markers don't end at a hyphen that a reading as good takes for a separator.
    for longer in found.filter(other => other.rest.size < half.rest.size) {
      left = conventional(document.levels, [half, longer], part.path, ", ", found)
      if half.rest.starts_with("-") and left.has(longer) { return false }
    }

    half.top < part.path.size <= (half.named else 0)
      and half.path.starts_with(part.path)
      and gets_to_link(document, half)
  })
}

fn goes_on(longer: Reading, shorter: Reading) -> Bool {
  longer.top == shorter.top
    and longer.path != shorter.path
    and longer.path.starts_with(shorter.path)
}

// The spelled readings that end where an item can, each with any second halves that it has.
fn ended(document: Document, spellings: [Reading], previous: [Int], link: Str) -> List<Reading> {
  found = hyphenated(document, spellings, previous, link)
  var left = List<Reading>()
  var first_halves = List<Reading>()
  for reading in found {
    if first_halves.any(first => goes_on(reading, first)) { continue }

    halves = second_halves(document, reading)
    if not halves.is_empty() {
      first_halves.push(reading)
      if may_stand_apart(document, reading, halves) { left.push(reading) }
      whole = ended(document, halves, reading.path, ", ")
      left += conventional(document.levels, whole, reading.path, ", ")
        .map(half => Reading { ..reading, path: half.path, rest: half.rest })
      continue
    }

    is_longest = not found.any(other => goes_on(other, reading))
    if is_longest or reading.rest.starts_with("-") or is_restated(document, reading) {
      left.push(reading)
    }
  }

  Set.of(left).keys()
}

// A range's end, with any digits that its first marker lacks copied from the front of the start's.
fn written_out(document: Document, take end: Reading, text: Str, start: [Int]) -> Reading {
  front = missing_digits(document.levels[end.top], start.get(end.top) else 0, text)
  digits = text[..text.bytes.find_where(byte => not byte.is_digit()) else text.size]
  if front != "" and "{front}{digits}".to_int() is some(number) { end.path[end.top] = number }
  end
}

fn meanings(document: Document, text: Str, previous: [Int], link: Str) -> List<Reading> {
  spellings = spelled(document, text, previous)
  var found = ended(document, spellings, previous, link)
  if is_dash(link) {
    whole = spellings.map(end => written_out(document, end, text, previous))
    found = found.filter(end => end.path.size < previous.size)
      + ended(document, whole, previous, link).filter(end => end.path.size >= previous.size)
  }

  conventional(document.levels, found, previous, link)
    .filter(reading => may_exist(document, reading.path))
}

pub fn count_readings(document: Document, text: Str, previous: [Int], link: Str) -> Size {
  meanings(document, text, previous, link).size
}

fn range_ends(document: Document, start: Reading) -> List<Reading> {
  link = link_at(start.rest) else return []
  meanings(document, start.rest[link.size..], start.path, link)
    .filter(end => start.path < end.path and not end.path.starts_with(start.path))
}

fn starts(document: Document, text: Str, previous: [Int], link: Str) -> List<Reading> {
  var left = meanings(document, text, previous, link)
  keep_if_any(edit left, start => not starts_range(start) or range_ends(document, start).size > 0)
  left
}

// Whether some choice of readings gets to the end of the text.
fn can_be_read(document: Document, text: Str, previous: [Int], link: Str) -> Bool {
  for first in starts(document, text, previous, link) {
    ends = if starts_range(first) { range_ends(document, first) } else { [first] }
    for end in ends.filter(reading => not starts_range(reading)) {
      next = link_at(end.rest) else return true
      if can_be_read(document, end.rest[next.size..], end.path, next) { return true }
    }
  }

  false
}

// Expects that the citation is one of the readings, and returns that one. It's flagged with the
// rest, unless it has a choice.
fn chosen(
  readings: [Reading],
  previous: [Int],
  citation: Citation,
  text: Str,
  choices: [Choice],
) -> Reading {
  paths = [citation.path] + citation.alternatives
  if choices.first_where(choice => choice.start == citation.span.start) is some(choice) {
    expect paths == [choice.path]
  } else {
    expect Set.of(paths) == Set.of(readings.map(each => each.path))
  }

  matching = readings.filter(reading => {
    reading.path == citation.path
      and min(reading.top, previous.size) == citation.inherited
      and reading.rest == text[citation.span.end..]
  })

  expect matching.size == 1
  matching[0]
}

fn expect_agreement(document: Document, text: Str) {
  references = document.outline.parse(text) catch _ {
    expect not can_be_read(document, text, [], "; ")
    return
  }

  expect_readings(document, text, references, [])
}

fn expect_readings(document: Document, text: Str, references: [Reference], choices: [Choice]) {
  var rest = copy text, previous = List<Int>(), link = "; "
  for reference in references {
    expect text[reference.span.start..] == rest
    var end =
      chosen(starts(document, rest, previous, link), previous, reference.first, text, choices)
    expect starts_range(end) == (reference.last is not none)
    if reference.last is some(last) {
      end = chosen(range_ends(document, end), end.path, last, text, choices)
    }

    link = link_at(end.rest) else ""
    (rest, previous) = (end.rest[link.size..], end.path)
  }

  expect rest == ""
}

// A list that leaves out levels as a person might, with no care for whether it stays clear.
fn random_list(edit rng: Rng, document: Document) -> Text {
  parts = Set.of(document.parts).keys().sorted()
  var text = "", previous = List<Int>()
  for path in parts[rng.below(parts.size)..].first_items(2 + rng.below(2)) {
    link = if text.is_empty() { "" } else { pick(edit rng, links) }
    shared = path[..path.size - 1].common_prefix(previous).size
    top = pick(edit rng, [shared, rng.below(shared + 1)])
    text.add(link + random_item(edit rng, document.levels, path, top, rng.below(3) == 0))
    previous = path
  }

  text
}

test "each citation has just the readings that a search finds" (seed: u64) {
  var rng = random.new(seed)
  for _ in 0..5 {
    document = random_document(edit rng)
    for _ in 0..8 { expect_agreement(document, random_list(edit rng, document)) }
  }
}

test "a list of parts and their subparts has just the readings that a search finds" (seed: u64) {
  var rng = random.new(seed)
  for _ in 0..3 {
    document = lookalike_document(edit rng)
    for _ in 0..5 { expect_agreement(document, nested_list(edit rng, document)) }
  }
}

test "a list whose parts skip levels has just the readings that a search finds" (seed: u64) {
  var rng = random.new(seed)
  for _ in 0..2 {
    document = skipping_document(edit rng)
    for _ in 0..3 {
      expect_agreement(document, random_list(edit rng, document))
      expect_agreement(document, nested_list(edit rng, document))
    }
  }
}

test "a list with shortened ends has just the readings that a search finds" (seed: u64) {
  var rng = random.new(seed)
  for _ in 0..3 {
    document = rhyming_document(edit rng)
    for _ in 0..5 {
      expect_agreement(document, shortened_list(edit rng, document))
    }
  }
}

test "a list that leaves out commas has just the readings that a search finds" (seed: u64) {
  var rng = random.new(seed)
  for _ in 0..2 {
    document = varied_document(edit rng)
    for _ in 0..4 { expect_agreement(document, stepped_list(edit rng, document)) }
  }
}

// Each way to read the whole text, as a choice for every citation.
fn routes(
  document: Document,
  text: Str,
  at: Size,
  previous: [Int],
  link: Str,
) -> List<List<Choice>> {
  var found = List<List<Choice>>()
  for first in starts(document, text[at..], previous, link) {
    ends = if starts_range(first) { range_ends(document, first) } else { [first] }
    for end in ends.filter(reading => not starts_range(reading)) {
      var own: List<Choice> = [Choice { start: at, path: first.path }]
      if starts_range(first) {
        own.push(Choice { start: next_start(text, first), path: end.path })
      }

      if link_at(end.rest) is some(next) {
        found += routes(document, text, next_start(text, end), end.path, next)
          .map(rest => own + rest)
      } else {
        found.push(own)
      }
    }
  }

  found
}

fn next_start(text: Str, reading: Reading) -> Size {
  text.size - reading.rest.size + (link_at(reading.rest) else "").size
}

test "choices are obeyed if some way through the list has them all, and else refused" (seed: u64) {
  var rng = random.new(seed)
  document = lookalike_document(edit rng)
  expect_choices_obeyed(edit rng, document)
}

test "choices are obeyed in the same way where parts skip levels" (seed: u64) {
  var rng = random.new(seed)
  document = skipping_document(edit rng)
  expect_choices_obeyed(edit rng, document)
}

fn expect_choices_obeyed(edit rng: Rng, document: Document) {
  for _ in 0..5 {
    text = nested_list(edit rng, document)
    ways = routes(document, text, 0, [], "; ")
    stray = Choice { start: rng.below(text.size), path: pick(edit rng, document.parts) }
    offered = ways.flat_map(way => way) + [stray]
    for _ in 0..3 {
      choices = List.filled_by(1 + rng.below(3), _ => pick(edit rng, offered))
      if ways.any(way => choices.all(choice => way.has(choice))) {
        expect_readings(document, text, document.outline.parse_with(text, choices), choices)
      } else {
        expect document.outline.parse_with(text, choices) fails TextError { .. }
      }
    }
  }
}

// What each reference's ends may mean, or none if the text is refused.
fn paths_in(outline: Outline, text: Str) -> List<List<SectionPath>>? {
  references = outline.parse(text) catch _ { return none }
  references.flat_map(reference => [
    [reference.first.path] + reference.first.alternatives,
    if reference.last is some(last) { [last.path] + last.alternatives } else { [] },
  ])
}

test "it doesn't matter which hyphen a list is typed with" (seed: u64) {
  var rng = random.new(seed)
  document = random_document(edit rng)
  for _ in 0..8 {
    text = random_list(edit rng, document)
    typeset = text.replace("-", pick(edit rng, ["\u{2010}", "\u{2011}"]))
    expect paths_in(document.outline, typeset) == paths_in(document.outline, text)
  }
}

fn has_nested_readings(citation: Citation) -> Bool {
  paths = [citation.path] + citation.alternatives
  paths.any(outer => paths.count(path => path.starts_with(outer)) > 1)
}

test "a hyphen that's read as a dash means just what a dash does" (seed: u64) {
  var rng = random.new(seed)
  for _ in 0..5 {
    document = random_document(edit rng)
    for _ in 0..20 {
      text = random_list(edit rng, document).replace("–", "-")
      references = document.outline.parse(text) catch _ { continue }
      for reference in references {
        // After a comma that's flagged as perhaps ending a path, a hyphen may be either.
        ends = [reference.first, reference.last else reference.first]
        if text.contains(",") and ends.any(has_nested_readings) { break }

        after = text[reference.first.span.end..].strip_prefix("-") else continue
        dashed = "{text[..reference.first.span.end]}–{after}"
        expect paths_in(document.outline, text) == paths_in(document.outline, dashed)
      }
    }
  }
}

// Whether the part that a list begins with has a second half.
fn has_repeat(document: Document, text: Str) -> Bool {
  spelled(document, text, []).any(part => second_halves(document, part).size > 0)
}

test "a part isn't lost for being listed in front of another full path" (seed: u64) {
  var rng = random.new(seed)
  for _ in 0..5 {
    document = random_document(edit rng)
    Document { levels, outline, parts, .. } = document
    for part in parts {
      (first, second) = (copy part[..1 + rng.below(part.size)], pick(edit rng, parts))
      written = random_item(edit rng, levels, second, 0, true)

      // Not every label can stand in front of a full path.
      if paths_in(outline, written) != paths_in(outline, outline.format(second)) { continue }

      // A labeled level lasts, so the second path may be taken for a part that isn't there.
      text = "{outline.format(first)}, {written}"
      if levels[first.size - 1].is_labeled() and not can_be_read(document, text, [], "; ") {
        continue
      }

      // With a deeper level's label, a subpart takes the part's place.
      has_deeper_label = levels[first.size..].any(
        level => level.labels.any(label => written.starts_with("{label} "))
      )
      meant = if has_deeper_label and second.starts_with(first) { second } else { first }

      cited = outline.parse(text)[0].first
      expect cited.path == meant or cited.alternatives.has(meant)
    }
  }
}

test "a path is only split at a comma if what follows can restate its levels" (seed: u64) {
  var rng = random.new(seed)
  for _ in 0..5 {
    document = random_document(edit rng)
    Document { levels, parts, .. } = document
    outline = Outline(levels)
    for path in parts.filter(part => part.size > 1) {
      cut = 1 + rng.below(path.size - 1)
      label = levels[cut].labels.first() else continue
      markers = random_item(edit rng, levels, path, cut, false)
      text = "{outline.format(path[..cut])}, {label} {markers}"

      // Markers that happen to repeat the part mean a shallower one, which the rest may not follow.
      if has_repeat(document, text)
          and not can_be_read(Document { ..document, has_contents: false }, text, [], "; ") {
        continue
      }

      references = outline.parse(text)
      if references[0].first.path == path[..cut] {
        next = references[1].first
        expect next.inherited < cut or not next.alternatives.is_empty()
      }
    }
  }
}

// Random documents seldom flag a dotted number, and this one often does.
fn crowded_document(has_contents: Bool) -> Document {
  levels: List<Level> = [
    Level { style: :decimal, labels: ["§"] },
    Level { style: :decimal },
    Level { style: :decimal, labels: ["clause"] },
    Level { style: :lower_letter, notation: :parentheses, labels: ["para."] },
    Level { style: :lower_roman, notation: :parentheses },
  ]

  parts =
    Outline(levels).expand("1.1.1; 1.1.2(h)(i); 1.1.2(i)(v); 1.1.2(v); 1.2.1; 1.2.2; 2.1; 2.2.2")
  outline = if has_contents { Outline(levels).with_contents(parts) } else { Outline(levels) }
  Document { levels, outline, parts, has_contents }
}

test "dotted numbers, labels and a range's ends have every reading, with or without contents" {
  document = crowded_document(each(false, true))
  items = ["1", "2", "1.2", "2.2", "2.2.2", "2(i)", "(i)", "(v)", "§ 2", "clause 2.2", "para. (i)"]
  previous = each("1", "1.1", "1.1.1", "1.1.2(h)", "1.1.2(h)(i)")
  link = each(", ", "; ", " and ")
  for first in items {
    expect_agreement(document, "{previous}{link}{first}")
    for last in items { expect_agreement(document, "{previous}{link}{first}–{last}") }
  }
}

test "a list with several flags is refused only if no choice of readings works" (seed: u64) {
  var rng = random.new(seed)
  document = crowded_document(rng.below(2) == 0)
  for _ in 0..5 {
    var text = "1.1.2(h)"
    for _ in 0..2 + rng.below(3) {
      text.add(pick(edit rng, [", ", ", ", "–"]))
      text.add(pick(edit rng, ["1", "2", "1.2", "(i)", "(v)", "clause 2"]))
    }

    expect_agreement(document, text)
  }
}
