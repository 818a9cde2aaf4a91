// Finds what an item could say, going by its spelling alone.
//
// There's no separate pass that splits the text into items, because where an item ends can depend
// on the level that it begins at: a hyphen or a comma may either go on to the next level or end it.

import unicode
import ./paths
import ./scheme { Level, Notation, Scheme }
import ./words { Link, is_tail, skip_spaces }

// What comes after an item's last marker.
pub type Ending =
  // The end of the list, or any link but a hyphen that touches the marker.
  | link
  // Such a hyphen, which this reading takes for a range's dash.
  | hyphen
  // A deeper level's label, with no comma. The item is then *open*. It can only be a first half, as
  // the "Chapter 3" in "Chapter 3 Section 3.2" is.
  | deeper_label

// One way to read an item's markers. The first is at `level`, and `numbers` has an entry for each
// level from there down to the last, which is a skip where the markers pass over it.
pub data Item {
  level: Size,
  numbers: List<Int>,
  // How many of those come from a second half, as the 2 does in "Chapter 3, Section 3.2".
  joined: Size = 0,
  // The level of the label that it begins with.
  label: Int?,
  // The item's length in bytes.
  size: Size,
  ending: Ending,
  // Whether a marker of a deeper level could come next instead, after a hyphen or a label, with or
  // without a comma.
  could_go_on: Bool,
} where joined < numbers.size

pub fn Item.is_open(self) -> Bool { @ending is :deeper_label }

// Whether a label names the first marker's level.
pub fn Item.has_own_label(self) -> Bool { @label == @level }

// Each of the item's numbers is one that its level has. Unless it's open, it runs up to a link or
// the end.
pub spec fn Item.fits(self, scheme: Scheme, text: Str) -> Bool {
  scheme.has_numbers(@level, @numbers)
    and @size > 0
    and text.is_boundary(@size)
    and @is_open() != is_item_end(text[@size..])
}

// At a level in digits, the first number is what any digits at the front of the text spell.
pub spec fn Item.has_leading_number(self, scheme: Scheme, text: Str) -> Bool {
  level = scheme.levels.get(@level) else return false
  not level.style.uses_digits() or words.is_leading_number(@numbers[0], text)
}

pub spec fn Item.with_first(self, number: Int) -> Item {
  if not Int.min_value() <= number <= Int.max_value() { return self }
  Item { ..self, numbers: @numbers.with_item_at(0, number) }
}

// Whether this reading has the other's markers at the same levels, and then more.
pub fn Item.goes_on_from(self, other: Item) -> Bool {
  @level == other.level and @size > other.size and @numbers.starts_with(other.numbers)
}

// Returns the ways to read the item that the text begins with, taking its first word for a marker.
pub fn scan_unlabeled_items(scheme: Scheme, text: Str) -> List<Item> {
  claim every item in result { item.fits(scheme, text) }
  claim every item in result { item.has_leading_number(scheme, text) }

  // These are the items that each level's markers can be read as, and no others.
  claim every item: Item {
    result.has(item) == is_at_its_level(scheme, text, text, none, item)
  }

  scan_at_each_level(scheme, text, text, none)
}

// Returns the ways to read the item that take its first word for a label.
pub fn scan_labeled_items(scheme: Scheme, text: Str) -> List<Item> {
  claim every item in result { item.fits(scheme, text) }
  claim every item in result {
    scheme.scan_label(text) is some((level, _)) and level < item.level + item.numbers.size
  }

  claim if scheme.scan_label(text) is some((level, markers)) {
    every item: Item {
      result.has(item) == is_at_its_level(scheme, text, markers, level, item)
    }
  }

  (named, after_label) = scheme.scan_label(text) else return []
  scan_at_each_level(scheme, text, after_label, named)
}

spec fn is_at_its_level(scheme: Scheme, text: Str, markers: Str, named: Int?, item: Item) -> Bool {
  text.ends_with(markers)
    and item.level < scheme.levels.size
    and scan_at_level(scheme, text, markers, item.level, named).has(item)
}

// `markers` is the text without its label.
fn scan_at_each_level(scheme: Scheme, text: Str, markers: Str, named: Int?) -> List<Item> {
  proved require text.ends_with(markers)
  claim every item in result { item.fits(scheme, text) }
  claim every item: Item {
    result.has(item) == is_at_its_level(scheme, text, markers, named, item)
  }

  var items = List<Item>()
  for top in 0..scheme.levels.size { items += scan_at_level(scheme, text, markers, top, named) }
  items
}

// The entries that an item has so far, and the text after them.
data Partial { numbers: List<Int>, rest: Str }

spec fn Partial.fits(self, scheme: Scheme, text: Str, top: Size, first: Int) -> Bool {
  scheme.has_numbers(top, @numbers) and @numbers[0] == first and is_tail(@rest, text)
}

// Reads markers from the level `top` down, and returns an item for each place where they could end.
// `named` is the level of the label before them, which may be that of any of them, as in "Section
// 4.2(a)" and "paragraph 4.2(a)".
fn scan_at_level(scheme: Scheme, text: Str, markers: Str, top: Size, named: Int?) -> List<Item> {
  proved require text.ends_with(markers) and top < scheme.levels.size
  claim every item in result { item.level == top and item.fits(scheme, text) }
  claim every item in result { (named else top) < top + item.numbers.size }
  claim every item in result {
    scan_marker(scheme.levels[top], markers, named == top) is some((number, _))
      and item.numbers.first() == number
  }

  if named is some(level) and level < top { return [] }

  (first, after_first) = scan_marker(scheme.levels[top], markers, named == top) else return []
  var items = List<Item>()
  var partials: List<Partial> = [Partial { numbers: [first], rest: after_first }]

  // Each round reads one more marker, which may fit several levels if some are optional.
  for _ in top..scheme.levels.size {
    invariant every partial in partials { partial.fits(scheme, text, top, first) }

    var longer = List<Partial>()
    for partial in take partials {
      invariant every item in items {
        item.level == top and item.fits(scheme, text) and item.numbers[0] == first
      }

      next = partial.extended(scheme, top, named else top)
      depth = top + partial.numbers.size
      if (named else top) < depth and scan_ending(scheme, partial.rest, depth) is some(ending) {
        items.push(Item {
          level: top,
          numbers: partial.numbers,
          label: named,
          size: text.size - partial.rest.size,
          ending,
          could_go_on: not next.is_empty(),
        })
      }

      longer += next
    }

    partials = longer
  }

  items
}

// Returns none if an item of that depth can't stop in front of this text.
fn scan_ending(scheme: Scheme, rest: Str, depth: Int) -> Ending? {
  if is_item_end(rest) {
    return if words.strip_hyphen(rest) is none { :link } else { :hyphen }
  }

  if has_label_from(scheme, rest, depth) { :deeper_label } else { none }
}

// Each way to read one more marker. It may pass over optional levels, but not the `named` one.
fn Partial.extended(self, scheme: Scheme, top: Size, named: Int) -> List<Partial> {
  proved require scheme.has_numbers(top, @numbers)
  claim every other in result { other.fits(scheme, @rest, top, @numbers[0]) }

  depth = top + @numbers.size
  var longer = List<Partial>()
  for level in depth..scheme.levels.size {
    // There's no other label until the first one's level, since "Section 3, Section 4" isn't
    // section 4 of chapter 3.
    if scan_next_marker(scheme, @rest, level, named < depth) is some((number, rest)) {
      longer.push(Partial { numbers: paths.joined_at(@numbers, level - top, [number]), rest })
    }

    if level == named or not scheme.levels[level].is_optional { break }
  }

  longer
}

// Reads a marker that follows another, such as ".2", " (a)" or ", Section 2".
fn scan_next_marker(scheme: Scheme, text: Str, index: Size, may_have_label: Bool) -> (Int, Str)? {
  from text
  claim if result is some((number, rest)) {
    index < scheme.levels.size
      and scheme.levels[index].style.can_write(number)
      and is_tail(rest, text)
  }

  level = try scheme.levels.get(index)
  if scan_separated_marker(level, text) is some(found) { return found }
  if not may_have_label { return none }

  (named, after_label) = try scheme.scan_label(skip_comma(text))
  if named == index { scan_marker(level, after_label, true) } else { none }
}

fn scan_separated_marker(level: Level, text: Str) -> (Int, Str)? {
  from text

  if level.is_labeled() { return none }
  rest = try strip_separator(level.notation, text)
  scan_marker(level, if level.has_brackets() { skip_spaces(rest) } else { rest }, false)
}

fn strip_separator(notation: Notation, text: Str) -> Str? {
  if notation is :hyphen { words.strip_hyphen(text) } else { text.strip_prefix(notation.separator) }
}

// Reads a numeral in its level's brackets. A label can stand in for those, as in "paragraph c".
fn scan_marker(level: Level, text: Str, has_label: Bool) -> (Int, Str)? {
  from text
  claim if result is some((number, rest)) { level.style.can_write(number) and is_tail(rest, text) }
  claim if level.style.uses_digits() and result is some((number, _)) {
    words.is_leading_number(number, text)
  }

  if has_label and level.style.scan(text) is some(found) { return found }
  (number, rest) = try level.style.scan(try text.strip_prefix(level.notation.open))
  (number, try rest.strip_prefix(level.notation.close))
}

pub fn is_item_end(rest: Str) -> Bool { is_list_end(rest) or scan_link(rest) is not none }

// A list may end with its sentence's full stop.
pub fn is_list_end(rest: Str) -> Bool { skip_spaces(rest.trim_prefix(".")).is_empty() }

// Reads what's between two items, and returns the text from the second one on.
pub fn scan_link(text: Str) -> (Link, Str)? {
  claim if result is some((_, rest)) { is_tail(rest, text) }

  // A linking word can't be the tail of another word, as in "4to".
  if words.starts_with_word(text) { return none }
  (link, after_link) = try words.scan_link(skip_spaces(text))
  rest = skip_spaces(after_link)
  if link is :comma | :semicolon and words.scan_link(rest) is some((:conjunction, after)) {
    return (link, skip_spaces(after))
  }

  (link, rest)
}

// Whether the label of that level or a deeper one comes next, after any comma.
pub fn has_label_from(scheme: Scheme, text: Str, level: Int) -> Bool {
  scheme.scan_label(skip_comma(text)) is some((named, _)) and named >= level
}

// Skips any spaces, and a comma if there's one among them.
pub fn skip_comma(text: Str) -> Str {
  claim text.ends_with(result)

  skip_spaces(skip_spaces(text).trim_prefix(","))
}

// How long a list would be with no space before each comma, and one after it.
pub fn evenly_spaced_size(text: Str) -> Size {
  var size = 0, rest = text
  while rest.find(',') is some(comma) {
    decreases rest.size

    size += unicode.trim(rest[..comma]).size + ", ".size
    rest = skip_spaces(rest[comma + 1..])
  }

  size + rest.size
}

// The length of an item that can't be read, which is taken to run up to the next link.
pub fn unreadable_size(text: Str) -> Size {
  claim text.is_boundary(result)

  var rest = text
  while not is_item_end(rest) {
    invariant text.ends_with(rest)
    decreases rest.size

    rest = skip_spaces(rest)
    (word, _) = words.split_word(rest)
    (_, char_size) = rest.decode_char(0) else break
    rest = rest[max(word.size, char_size)..]
  }

  text.size - rest.size
}
