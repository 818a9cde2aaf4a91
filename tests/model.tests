// A slow model of the parser, which searches for every reading of an item. It shares no reader with
// the parser: it finds a marker by writing out each one that could be there.

import sectionrefs { Choice, Level, SectionPath, skipped }
import ./documents { Document, links, missing_digits }

pub data Reading {
  path: SectionPath,
  // The level of its first marker.
  top: Int,
  // Whether it begins at the top, or else has a label or brackets to show its level.
  shows_level: Bool,
  // The level of the label in front of it.
  named: Int?,
  // How deep its path is, without the levels that a second half adds.
  own_depth: Int,
  // The text after the item.
  rest: Text,
  // Whether that text begins with a marker of the next level.
  could_go_on: Bool,
}

// Each number that one of the document's numerals could stand for, in any style.
fn candidates(document: Document) -> List<Int> {
  small = List.filled_by(27, number => number)
  Set.of(small + [50, 100, 500, 1000] + document.parts.flat_map(path => path)).keys()
}

fn is_whole_numeral(level: Level, rest: Str) -> Bool {
  next = rest.char_list().first() else return true
  if " ,;.:-/–()[]".contains("{next}") { return true }
  level.style is not :listed(_) and next.is_digit() != level.style.uses_digits()
}

fn find_numeral(document: Document, level: Level, text: Str) -> (Int, Text)? {
  for number in candidates(document).filter(number => level.style.can_write(number)) {
    digits: List<Text> = ["{number}", "0{number}"]
    for numeral in if level.style.uses_digits() { digits } else { [level.style.write(number)] } {
      rest = text.strip_prefix(numeral) else continue
      if is_whole_numeral(level, rest) { return (number, rest) }
    }
  }

  none
}

fn after_gap(text: Str) -> Str { text.trim_prefix(",").trim_prefix(" ") }

// Finds a marker after the separator or label `before`. Its own label can stand in for brackets.
fn find_marker(document: Document, level: Level, before: Str, text: Str) -> (Int, Text)? {
  if not text.lower_ascii().starts_with(before.lower_ascii()) { return none }
  marker = text[before.size..]
  has_own_label = level.labels.any(label => after_gap(before) == "{label} ")
  if has_own_label and find_numeral(document, level, marker) is some(found) { return found }
  (number, rest) = try find_numeral(document, level, try marker.strip_prefix(level.notation.open))
  (number, try rest.strip_prefix(level.notation.close))
}

// The reading, and each that has more of the text's markers at any deeper levels.
fn with_more_markers(document: Document, reading: Reading) -> List<Reading> {
  var longer = List<Reading>()
  for index in reading.path.size..document.levels.size {
    passed = document.levels[reading.path.size..index]
    if not passed.all(each => each.is_optional) { continue }

    level = document.levels[index]
    var joins = List<Text>()
    if level.notation is not :labeled { joins.push(level.notation.separator) }
    if level.notation.open != "" { joins.push(" ") }
    if reading.path.size > (reading.named else reading.top) {
      for name in level.labels { joins.append([", {name} ", " {name} ", "{name} "]) }
    }

    markers = joins.filter_map(join => find_marker(document, level, join, reading.rest))
    (number, rest) = markers.first() else continue
    path = reading.path + passed.map(_ => skipped) + [number]
    longer += with_more_markers(document, Reading { ..reading, path, own_depth: index + 1, rest })
  }

  [Reading { ..reading, could_go_on: not longer.is_empty() }] + longer
}

// The readings that go on from the path `above`, after a label of the level `named`, if any.
fn find_readings(
  document: Document,
  text: Str,
  above: [Int],
  label: Str,
  named: Int?,
) -> List<Reading> {
  top = above.size
  (first, after_first) = find_marker(document, document.levels[top], label, text) else return []
  start = Reading {
    path: above + [first],
    top,
    shows_level: top == 0 or named == top or document.levels[top].notation.open != "",
    named,
    own_depth: top + 1,
    rest: after_first,
    could_go_on: false,
  }

  // The item might end after any of its markers, once it has one at the label's level.
  with_more_markers(document, start)
    .filter(reading => top <= (named else top) < reading.path.size)
    .filter(reading => reading.path[named else top] != skipped)
    .filter(reading => is_at_link(reading) or is_at_deeper_label(document, reading))
}

fn is_at_link(reading: Reading) -> Bool {
  reading.rest.is_empty() or link_at(reading.rest) is not none
}

fn is_at_deeper_label(document: Document, reading: Reading) -> Bool {
  document.levels[reading.path.size..].any(
    level => level.labels.any(label => after_gap(reading.rest).starts_with("{label} "))
  )
}

// Markers that stop short of a link are only read if a second half takes them to one.
fn gets_to_link(document: Document, reading: Reading) -> Bool {
  is_at_link(reading) or not second_halves(document, reading).is_empty()
}

pub fn link_at(text: Str) -> Text? { links.first_where(link => text.starts_with(link)) }

fn is_dash(link: Str) -> Bool { link is "–" | "- " | "-" }

pub fn starts_range(reading: Reading) -> Bool { is_dash(link_at(reading.rest) else "") }

// Every way to spell the start of the text, below some of the previous path.
fn spelled(document: Document, text: Str, previous: [Int]) -> List<Reading> {
  // A label is a label even at a level that the previous path doesn't reach, so that's padded.
  padded = previous + List.filled(document.levels.size, skipped)
  parents = List.filled_by(document.levels.size, top => padded[..top])
  var found = List<Reading>()
  for named, level in document.levels {
    for label in Set.of(level.labels) {
      found += parents.flat_map(above => find_readings(document, text, above, "{label} ", named))
    }
  }

  // A word that works as a label is one, even if it begins with a numeral.
  if not found.any(
    each => is_at_link(each) or (follows(document, each, padded) and gets_to_link(document, each))
  ) {
    found = parents.flat_map(above => find_readings(document, text, above, "", none))
  }

  found.filter(reading => follows(document, reading, padded))
}

fn follows(document: Document, reading: Reading, padded: [Int]) -> Bool {
  (reading.shows_level or padded[reading.top] != skipped) and every index in 0..reading.top {
    reading.path[index] != skipped or document.levels[index].is_optional
  }
}

fn keep_if_any(edit readings: List<Reading>, passes: fn(Reading) -> Bool) {
  if readings.any(passes) { readings.retain(passes) }
}

// The readings left by the rules that settle an item. `others` has any more of the same text's.
fn conventional(
  levels: [Level],
  take left: List<Reading>,
  previous: [Int],
  link: Str,
  others: [Reading] = [],
) -> List<Reading> {
  can_be_full = (left + others).any(reading => reading.top == 0)
  keep_if_any(edit left, reading => {
    if reading.top == 0 or levels[reading.top].notation.open != "" { return true }
    if reading.shows_level and not can_be_full { return true }
    if (previous.get(reading.top) else skipped) == skipped { return false }
    written = List
      .filled_by(reading.own_depth, index => index)
      .filter(index => index > reading.top and reading.path[index] != skipped)

    // It's as if the previous path had ended above a level that it skips and these numbers go into.
    depth = written.first_where(index => previous.get(index) == skipped) else previous.size
    if reading.own_depth <= depth { return true }
    between = written[..=written.count(index => index < depth)]
    between.any(index => levels[index].notation is not :dot | :colon | :hyphen | :slash)
  })

  keep_if_any(edit left, reading => {
    if link == "; " { return reading.top == 0 }
    if (reading.named else reading.top) != reading.top { return false }
    reading.top + 1 == previous.size and levels[reading.top].notation is :labeled
  })

  shortest_rest = left.map(reading => reading.rest.size).min()
  left.filter(reading => reading.rest.size == shortest_rest or not reading.rest.starts_with("-"))
}

// The spelled readings, less those that get to no link, or end at a hyphen that separates levels.
fn hyphenated(
  document: Document,
  spellings: [Reading],
  previous: [Int],
  link: Str,
) -> List<Reading> {
  found = spellings.filter(reading => gets_to_link(document, reading))
  whole = conventional(document.levels, found.filter(each => not each.could_go_on), previous, link)
  found.filter(reading => {
    if not reading.could_go_on or not reading.rest.starts_with("-") { return true }
    whole.all(other => other.rest.size >= reading.rest.size)
  })
}

// The items that the text after the reading's comma can be.
fn following(document: Document, reading: Reading) -> List<Reading> {
  text = reading.rest.strip_prefix(", ") else return []
  found = spelled(document, text, reading.path)
  conventional(document.levels, hyphenated(document, found, reading.path, ", "), reading.path, ", ")
}

// Whether one of those states one of its levels again.
fn is_restated(document: Document, reading: Reading) -> Bool {
  following(document, reading).any(next => next.top < reading.path.size)
}

fn may_exist(document: Document, path: [Int]) -> Bool {
  not document.has_contents or document.parts.any(part => part.starts_with(path))
}

// Whether the halves repeat only the end of the part, and could be a different full path.
fn may_stand_apart(document: Document, part: Reading, halves: [Reading]) -> Bool {
  halves.all(half => half.top > 0) and following(document, part).any(next => {
    next.top == 0
      and halves.any(half => half.rest == next.rest and half.path != next.path)
      and may_exist(document, next.path)
  })
}

// What follows the part and any comma, if it has a deeper level's label, and repeats the last of
// the part's markers before it goes deeper.
fn second_halves(document: Document, part: Reading) -> List<Reading> {
  if not is_at_deeper_label(document, part) { return [] }
  found = spelled(document, after_gap(part.rest), part.path)
  found.filter(half => {
    // The label's markers don't end at a hyphen that a reading as good takes for a separator.
    for longer in found.filter(other => other.rest.size < half.rest.size) {
      left = conventional(document.levels, [half, longer], part.path, ", ", found)
      if half.rest.starts_with("-") and left.has(longer) { return false }
    }

    half.top < part.path.size <= (half.named else 0)
      and half.path.starts_with(part.path)
      and gets_to_link(document, half)
  })
}

fn goes_on(longer: Reading, shorter: Reading) -> Bool {
  longer.top == shorter.top
    and longer.path != shorter.path
    and longer.path.starts_with(shorter.path)
}

// The spelled readings that end where an item can, each with any second halves that it has.
fn ended(document: Document, spellings: [Reading], previous: [Int], link: Str) -> List<Reading> {
  found = hyphenated(document, spellings, previous, link)
  var left = List<Reading>()
  var first_halves = List<Reading>()
  for reading in found {
    if first_halves.any(first => goes_on(reading, first)) { continue }

    halves = second_halves(document, reading)
    if not halves.is_empty() {
      first_halves.push(reading)
      if may_stand_apart(document, reading, halves) { left.push(reading) }
      whole = ended(document, halves, reading.path, ", ")
      left += conventional(document.levels, whole, reading.path, ", ")
        .map(half => Reading { ..reading, path: half.path, rest: half.rest })
      continue
    }

    is_longest = not found.any(other => goes_on(other, reading))
    if is_longest or reading.rest.starts_with("-") or is_restated(document, reading) {
      left.push(reading)
    }
  }

  Set.of(left).keys()
}

// A range's end, with any digits that its first marker lacks copied from the front of the start's.
fn written_out(document: Document, take end: Reading, text: Str, start: [Int]) -> Reading {
  front = missing_digits(document.levels[end.top], start.get(end.top) else 0, text)
  digits = text[..text.bytes.find_where(byte => not byte.is_digit()) else text.size]
  if front != "" and "{front}{digits}".to_int() is some(number) { end.path[end.top] = number }
  end
}

pub fn item_readings(document: Document, text: Str, previous: [Int], link: Str) -> List<Reading> {
  spellings = spelled(document, text, previous)
  var found = ended(document, spellings, previous, link)
  if is_dash(link) {
    whole = spellings.map(end => written_out(document, end, text, previous))
    found = found.filter(end => end.path.size < previous.size)
      + ended(document, whole, previous, link).filter(end => end.path.size >= previous.size)
  }

  conventional(document.levels, found, previous, link)
    .filter(reading => may_exist(document, reading.path))
}

pub fn range_ends(document: Document, start: Reading) -> List<Reading> {
  link = link_at(start.rest) else return []
  item_readings(document, start.rest[link.size..], start.path, link)
    .filter(end => start.path < end.path and not end.path.starts_with(start.path))
}

pub fn starts(document: Document, text: Str, previous: [Int], link: Str) -> List<Reading> {
  var left = item_readings(document, text, previous, link)
  keep_if_any(edit left, start => not starts_range(start) or range_ends(document, start).size > 0)
  left
}

// Whether some choice of readings gets to the end of the text.
pub fn can_be_read(document: Document, text: Str, previous: [Int], link: Str) -> Bool {
  for first in starts(document, text, previous, link) {
    ends = if starts_range(first) { range_ends(document, first) } else { [first] }
    for end in ends.filter(reading => not starts_range(reading)) {
      next = link_at(end.rest) else return true
      if can_be_read(document, end.rest[next.size..], end.path, next) { return true }
    }
  }

  false
}

// Each way to read the whole text, as a choice for every citation.
pub fn routes(
  document: Document,
  text: Str,
  at: Size,
  previous: [Int],
  link: Str,
) -> List<List<Choice>> {
  var found = List<List<Choice>>()
  for first in starts(document, text[at..], previous, link) {
    ends = if starts_range(first) { range_ends(document, first) } else { [first] }
    for end in ends.filter(reading => not starts_range(reading)) {
      var own: List<Choice> = [Choice { start: at, path: first.path }]
      if starts_range(first) {
        own.push(Choice { start: next_start(text, first), path: end.path })
      }

      if link_at(end.rest) is some(next) {
        found += routes(document, text, next_start(text, end), end.path, next)
          .map(rest => own + rest)
      } else {
        found.push(own)
      }
    }
  }

  found
}

fn next_start(text: Str, reading: Reading) -> Size {
  text.size - reading.rest.size + (link_at(reading.rest) else "").size
}

// Whether the part that a list begins with has a second half.
pub fn has_repeat(document: Document, text: Str) -> Bool {
  spelled(document, text, []).any(part => second_halves(document, part).size > 0)
}
