// The levels of a document, and how a path through them is written.

import ./paths { skipped }
import ./style { Style }
import ./words

// How a level's numeral is set off from the one above it. An item that begins at this level leaves
// the separator out, but keeps the brackets. A level that's `labeled` is written with its first
// label, as in "Article IV, Section 2".
pub table Notation | separator: Str | open: Str | close: Str {
  dot              | "."            | ""        | ""
  colon            | ":"            | ""        | ""
  hyphen           | "-"            | ""        | ""
  slash            | "/"            | ""        | ""
  attached         | ""             | ""        | ""
  parentheses      | ""             | "("       | ")"
  square_brackets  | ""             | "["       | "]"
  labeled          | ", "           | ""        | ""
}

pub data Level {
  style: Style,
  notation: Notation = :dot,
  // The words that name this level, such as "Section", "Sections" and "§". Case and a final full
  // stop don't matter when they're read.
  labels: List<Text> = [],
  // Whether a path may skip this level, as 7(a) does where others look like 4.2(a).
  is_optional: Bool = false,
}

pub fn Level.allows(self, entry: Int) -> Bool {
  if entry == skipped { @is_optional } else { @style.can_write(entry) }
}

pub fn Level.has_brackets(self) -> Bool { not @notation.open.is_empty() }

// Whether a sign alone joins its numeral to the one above, as in 4.2 and 3:16.
pub fn Level.is_joined_by_sign(self) -> Bool { @notation is :dot | :colon | :hyphen | :slash }

pub fn Level.is_labeled(self) -> Bool { @notation is :labeled }

// Whether the two levels' markers are spelled alike, once their separators are left out.
pub fn Level.looks_like(self, other: Level) -> Bool {
  @notation.open == other.notation.open
    and (@style == other.style or (@style.uses_digits() and other.style.uses_digits()))
}

// Most of these would leave some path with no text that reads back. Levels count from 0.
pub type LevelError =
  | no_levels
  | missing_label(Int)
  | runs_together(Int)
  | bad_label(Text)
  | shared_label(Text)
  | bad_numeral(Text)
  | cannot_be_optional(Int)

pub LevelError is Shown {
  fn text(self) -> Text {
    match self {
      :no_levels => "an outline needs at least one level"
      :missing_label(level) => "level {level} is written with a label, but has none"
      :runs_together(level) => "level {level} can't be told apart from the one it's attached to"
      :bad_label(label) => "the label \"{label}\" isn't one word or sign, or is a linking word"
      :shared_label(label) => "the label \"{label}\" names two levels"
      :bad_numeral(numeral) =>
        "the numeral \"{numeral}\" isn't one word, is a linking word, or is repeated"
      :cannot_be_optional(level) =>
        "level {level} is the first or the last, so it can't be optional"
    }
  }
}

// Levels that have been checked.
pub type Scheme { pub readonly levels: List<Level>, level_by_label: Map<Text, Int> }
  claim @levels.size >= 1 and not @levels[0].is_optional
  claim every level in @levels { not level.is_labeled() or level.labels.size >= 1 }

pub fn Scheme.new(levels: [Level]) -> Scheme fails LevelError {
  if levels.is_empty() { fail :no_levels }

  var level_by_label = Map<Text, Int>()
  for index, level in levels {
    if level.is_labeled() and level.labels.is_empty() { fail :missing_label(index) }
    if level.is_optional and (index == 0 or index == levels.size - 1) {
      fail :cannot_be_optional(index)
    }

    for above in reverse levels[..index] {
      if runs_together(above, level) { fail :runs_together(index) }
      if not above.is_optional { break }
    }

    if level.style is :listed(numerals) { check_numerals(numerals) }

    for label in level.labels {
      (name, rest) = words.split_label(label)
      if not is_whole_word(name, rest) { fail :bad_label(label) }
      if level_by_label.get_or_insert(words.label_key(name), index) != index {
        fail :shared_label(label)
      }
    }
  }

  Scheme { levels: copy levels, level_by_label }
}

// "16b" splits where the digits end, but nothing would split "162".
fn runs_together(above: Level, level: Level) -> Bool {
  changes_kind = (above.style.uses_digits() and level.style.uses_letters())
    or (above.style.uses_letters() and level.style.uses_digits())

  level.notation is :attached and not above.has_brackets() and not changes_kind
}

fn check_numerals(numerals: [Text]) fails LevelError {
  var seen = Set<Text>()
  for numeral in numerals {
    (word, rest) = words.split_word(numeral)
    if not is_whole_word(word, rest) or seen.has(word) { fail :bad_numeral(numeral) }
    seen.add(word)
  }
}

fn is_whole_word(word: Str, rest: Str) -> Bool {
  not word.is_empty() and rest.is_empty() and words.scan_link(word) is none
}

// Reads the label that the text begins with, and returns its level and the text after it.
pub fn Scheme.scan_label(self, text: Str) -> (Int, Str)? {
  from text
  claim if result is some((_, rest)) { text.ends_with(rest) }
  claim result is none or words.split_digits(text).0.is_empty()

  (name, rest) = words.split_label(text)
  if name.is_empty() { return none }
  level = try @level_by_label.get(words.label_key(name))
  after_spaces = words.skip_spaces(rest)
  if after_spaces.starts_with(",") { return none }

  // Where "v." is a label and V is a numeral, "V.2" is a path, and "v. 2" has a label.
  is_numeral = after_spaces.size == rest.size
    and @levels.any(other => not other.has_brackets() and other.style.scan(text) is not none)

  if is_numeral { none } else { (level, after_spaces) }
}

// Whether there's a level for each of the entries, from `top` down, that allows it. Neither the
// first nor the last is a skip.
pub spec fn Scheme.has_numbers(self, top: Size, numbers: [Int]) -> Bool {
  1 <= numbers.size <= @levels.size - top
    and numbers[0] != skipped
    and numbers[numbers.size - 1] != skipped
    and every i in 0..numbers.size { @levels[top + i].allows(numbers[i]) }
}

pub fn Scheme.can_write(self, path: [Int]) -> Bool {
  1 <= path.size <= @levels.size
    and path[path.size - 1] != skipped
    and every i in 0..path.size { @levels[i].allows(path[i]) }
}

// The path doesn't end in a skip, or skip a level that isn't optional.
pub spec fn Scheme.skips_only_optional(self, path: [Int]) -> Bool {
  paths.ends_in_number(path) and every index in 0..path.size {
    path[index] != skipped or (index < @levels.size and @levels[index].is_optional)
  }
}

// Writes a path without its first `inherited` levels, and with no label in front.
pub fn Scheme.write_bare(self, path: [Int], inherited: Size) -> Text {
  proved require @can_write(path)

  var text = ""
  for index in inherited..path.size {
    if path[index] == skipped { continue }
    level = @levels[index]
    if index > inherited {
      text.add(level.notation.separator)
      if level.is_labeled() { text.add("{level.labels[0]} ") }
    }

    text.add("{level.notation.open}{level.style.write(path[index])}{level.notation.close}")
  }

  text
}

// The same with a label in front, or none if that level has no label.
pub fn Scheme.write_labeled(self, path: [Int], inherited: Size) -> Text? {
  proved require @can_write(path) and inherited < path.size

  label = try @levels[inherited].labels.first()
  "{label} {@write_bare(path, inherited)}"
}

pub fn Scheme.write_full(self, path: [Int]) -> Text {
  proved require @can_write(path)

  if @levels[0].is_labeled() and @write_labeled(path, 0) is some(text) { return text }
  @write_bare(path, 0)
}
