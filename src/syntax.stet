// Finds what an item could say, going by its spelling alone.
//
// There's no separate pass that splits the text into items, because where an item ends can depend
// on the level that it begins at: a hyphen or a comma may either go on to the next level or end it.

import ./scheme { Level, Notation, Scheme }
import ./words { Link, is_tail, skip_spaces }

// One way to read an item's markers. The first is at `level`, and each other is one level deeper.
pub data Item {
  level: Size,
  numbers: List<Int>,
  // Whether a label names the first marker's level.
  has_label: Bool,
  // The item's length in bytes.
  size: Size,
  // Whether a hyphen comes straight after it, which this reading takes for a range's dash.
  ends_at_hyphen: Bool,
} where numbers.size >= 1

// Each of the item's numbers is one that its level has, and it runs up to a link or the end.
pub spec fn Item.fits(self, scheme: Scheme, text: Str) -> Bool {
  scheme.has_numbers(@level, @numbers)
    and @size > 0
    and text.is_boundary(@size)
    and is_item_end(text[@size..])
}

// Returns every way to read the item that the text begins with.
pub fn scan_items(scheme: Scheme, text: Str) -> List<Item> {
  claim every item in result { item.fits(scheme, text) }

  // There's an item for each level that the markers can be read from, and for no other.
  claim is_each_level(scheme, text, text, none, result)
    or (scheme.scan_label(text) is some((level, markers))
      and result.size >= 1
      and is_each_level(scheme, text, markers, level, result))

  // A word that works as a label is one, so "X-ref 1" isn't the start of a range from X.
  if scheme.scan_label(text) is some((named, after_label)) {
    labeled = scan_at_each_level(scheme, text, after_label, named)
    if not labeled.is_empty() { return labeled }
  }

  scan_at_each_level(scheme, text, text, none)
}

spec fn is_each_level(scheme: Scheme, text: Str, markers: Str, named: Int?, items: [Item]) -> Bool {
  all_are_read = every item in items {
    item.level < scheme.levels.size
      and scan_markers(scheme, markers, item.level, named) is some((numbers, rest))
      and item.numbers == numbers
      and item.size == text.size - rest.size
  }

  none_is_missed = every level in 0..scheme.levels.size {
    scan_markers(scheme, markers, level, named) is none or any item in items { item.level == level }
  }

  all_are_read and none_is_missed
}

// `markers` is the text without its label.
fn scan_at_each_level(scheme: Scheme, text: Str, markers: Str, named: Int?) -> List<Item> {
  proved require text.ends_with(markers)
  claim every item in result { item.fits(scheme, text) }
  claim is_each_level(scheme, text, markers, named, result)

  var items = List<Item>()
  for level in 0..scheme.levels.size {
    (numbers, rest) = scan_markers(scheme, markers, level, named) else continue
    items.push(Item {
      level,
      numbers,
      has_label: named == level,
      size: text.size - rest.size,
      ends_at_hyphen: words.strip_hyphen(rest) is not none,
    })
  }

  items
}

// Reads markers from the level `top` down, to the end of the item. `named` is the level of the
// label before them, which may be that of any of them, as in "Section 4.2(a)" and "paragraph
// 4.2(a)".
fn scan_markers(scheme: Scheme, text: Str, top: Size, named: Int?) -> (List<Int>, Str)? {
  from text
  require top < scheme.levels.size
  claim if result is some((numbers, rest)) {
    scheme.has_numbers(top, numbers) and is_tail(rest, text)
  }

  claim if result is some((numbers, _)) {
    scan_marker(scheme.levels[top], text, named == top) is some((number, _))
      and numbers.first() == number
  }

  (first, after_first) = try scan_marker(scheme.levels[top], text, named == top)
  var numbers: List<Int> = [first], rest = after_first
  for level in top + 1..scheme.levels.size {
    // "Section 3, Section 4" isn't section 4 of chapter 3.
    may_have_label = (named else top) < level
    (number, after) = scan_next_marker(scheme, rest, level, may_have_label) else break
    numbers.push(number)
    rest = after
  }

  if named is some(level) and not (top <= level < top + numbers.size) { return none }
  if is_item_end(rest) { (numbers, rest) } else { none }
}

// Reads a marker that follows another, such as ".2", " (a)" or ", Section 2".
fn scan_next_marker(scheme: Scheme, text: Str, index: Size, may_have_label: Bool) -> (Int, Str)? {
  from text
  require index < scheme.levels.size
  claim if result is some((number, rest)) {
    scheme.levels[index].style.can_write(number) and is_tail(rest, text)
  }

  level = scheme.levels[index]
  if scan_separated_marker(level, text) is some(found) { return found }
  if not may_have_label { return none }

  (named, after_label) = try scheme.scan_label(skip_spaces(text.trim_prefix(",")))
  if named == index { scan_marker(level, after_label, true) } else { none }
}

fn scan_separated_marker(level: Level, text: Str) -> (Int, Str)? {
  from text

  if level.is_labeled() { return none }
  rest = try strip_separator(level.notation, text)
  scan_marker(level, if level.has_brackets() { skip_spaces(rest) } else { rest }, false)
}

fn strip_separator(notation: Notation, text: Str) -> Str? {
  if notation is :hyphen { words.strip_hyphen(text) } else { text.strip_prefix(notation.separator) }
}

// Reads a numeral in its level's brackets. A label can stand in for those, as in "paragraph c".
fn scan_marker(level: Level, text: Str, has_label: Bool) -> (Int, Str)? {
  from text
  claim if result is some((number, rest)) { level.style.can_write(number) and is_tail(rest, text) }

  if has_label and level.style.scan(text) is some(found) { return found }
  (number, rest) = try level.style.scan(try text.strip_prefix(level.notation.open))
  (number, try rest.strip_prefix(level.notation.close))
}

pub fn is_item_end(rest: Str) -> Bool { is_list_end(rest) or scan_link(rest) is not none }

// A list may end with its sentence's full stop.
pub fn is_list_end(rest: Str) -> Bool { skip_spaces(rest.trim_prefix(".")).is_empty() }

// Reads what's between two items, and returns the text from the second one on.
pub fn scan_link(text: Str) -> (Link, Str)? {
  claim if result is some((_, rest)) { is_tail(rest, text) }

  // A linking word can't be the tail of another word, as in "4to".
  if words.starts_with_word(text) { return none }
  (link, after_link) = try words.scan_link(skip_spaces(text))
  rest = skip_spaces(after_link)
  if link is :comma | :semicolon and words.scan_link(rest) is some((:conjunction, after)) {
    return (link, skip_spaces(after))
  }

  (link, rest)
}

// The length of an item that can't be read, which is taken to run up to the next link.
pub fn unreadable_size(text: Str) -> Size {
  claim text.is_boundary(result)

  var rest = text
  while not is_item_end(rest) {
    invariant text.ends_with(rest)
    decreases rest.size

    rest = skip_spaces(rest)
    (word, _) = words.split_word(rest)
    (_, char_size) = rest.decode_char(0) else break
    rest = rest[max(word.size, char_size)..]
  }

  text.size - rest.size
}
