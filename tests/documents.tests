// Makes random documents, whose labels and numerals are chosen to collide, and lists of their
// parts.

import random { Rng }
import sectionrefs { Level, Notation, Outline, SectionPath, Style, skipped }

const styles: List<Style> = [
  :decimal,
  :decimal,
  :two_digits,
  :lower_letter,
  :upper_letter,
  :lower_roman,
  :upper_roman,
  :listed(["1", "1a", "i", "s1", "v", "Part", "to1", "β", "A", "sub"]),
  :listed(["3", "02", "2", "x", "a", "धारा"]),
]

const labels: List<Text> = [
  "Part", "§", "§§", "#", "v.", "a", "i", "s", "sub-a", "β", "X-ref", "c-", "ii", "धारा",
]

// Letters that are roman numerals, roman numerals that are letters, and each style's limits.
const numbers: List<Int> = [
  0, 1, 1, 1, 2, 2, 2, 3, 3, 4, 5, 9, 10, 12, 13, 22, 24, 26, 50, 99, 100, 500, 1000, 3999,
  9_223_372_036_854_775_805, 9_223_372_036_854_775_807,
]

// `parts` is some of the outline's paths. If it has a table of contents, that's made from them.
pub data Document {
  levels: List<Level>,
  outline: Outline,
  parts: List<SectionPath>,
  has_contents: Bool,
}

pub fn pick<T: Copy>(edit rng: Rng, choices: [T]) -> T { choices[rng.below(choices.size)] }

pub fn random_document(edit rng: Rng) -> Document {
  levels = random_levels(edit rng, 1 + rng.below(8))
  parts = random_parts(edit rng, levels)
  has_contents = rng.below(2) == 0
  outline = if has_contents { Outline(levels).with_contents(parts) } else { Outline(levels) }
  Document { levels, outline, parts, has_contents }
}

fn random_levels(edit rng: Rng, depth: Int) -> List<Level> {
  // With few styles and notations in one outline, its levels often look alike.
  own_styles = List.filled_by(1 + rng.below(depth + 1), _ => pick(edit rng, styles))
  notations = List.filled_by(1 + rng.below(depth + 1), _ => pick(edit rng, Notation.all))

  var levels = List<Level>()
  while levels.size < depth {
    level = Level {
      style: pick(edit rng, own_styles),
      notation: pick(edit rng, notations + [pick(edit rng, Notation.all)]),
      labels: List.filled_by(rng.below(4), _ => pick(edit rng, labels)),
    }

    _ = Outline(levels + [level]) catch _ { continue }
    levels.push(level)
  }

  levels
}

// Paths that often share parents with the one before, or are its next siblings.
fn random_parts(edit rng: Rng, levels: [Level]) -> List<SectionPath> {
  var parts = List<SectionPath>(), path = List<Int>()
  while parts.size < 20 {
    depth = 1 + rng.below(levels.size)
    path.truncate(rng.below(depth))
    for level in levels[path.size..depth] {
      path.push(pick(edit rng, numbers.filter(number => level.style.can_write(number))))
    }

    parts.push(path)
    for _ in 0..pick(edit rng, [0, 0, 0, 1, 2, 3]) {
      next = path[depth - 1].checked_add(1) else break
      if not levels[depth - 1].style.can_write(next) { break }
      path[depth - 1] = next
      parts.push(path)
    }
  }

  parts
}

// A document whose levels all have labels and much the same few numerals, so that its lists are
// full of flags and repeats.
pub fn lookalike_document(edit rng: Rng, own_numbers: [Int] = [1, 1, 2, 9]) -> Document {
  own_styles: List<Style> = if rng.below(3) == 0 {
    [:lower_letter, :lower_roman]
  } else {
    [:decimal]
  }

  notations =
    List.filled_by(2, _ => pick(edit rng, [Notation.dot, :hyphen, :parentheses, :labeled]))
  levels = ["Part", "ch.", "§", "clause", "item"].first_items(2 + rng.below(4)).map(label => Level {
    style: pick(edit rng, own_styles),
    notation: pick(edit rng, notations + [:dot]),
    labels: [label],
  })

  parts = List.filled_by(
    2 + rng.below(12),
    _ => List.filled_by(1 + rng.below(levels.size), _ => pick(edit rng, own_numbers)),
  )

  has_contents = rng.below(2) == 0
  outline = if has_contents { Outline(levels).with_contents(parts) } else { Outline(levels) }
  Document { levels, outline, parts, has_contents }
}

// A document of either kind, with some optional levels that some of its parts skip.
pub fn skipping_document(edit rng: Rng) -> Document {
  document = if rng.below(2) == 0 {
    random_document(edit rng)
  } else {
    lookalike_document(edit rng)
  }

  with_skips(edit rng, document)
}

// A document whose longer numbers end in its shorter ones. Its parts may skip levels.
pub fn rhyming_document(edit rng: Rng) -> Document {
  document = lookalike_document(edit rng, [1, 2, 11, 11, 12, 12, 22])
  if rng.below(2) == 0 { document } else { with_skips(edit rng, document) }
}

// A document of any of those kinds.
pub fn varied_document(edit rng: Rng) -> Document {
  match rng.below(4) {
    0 => random_document(edit rng)
    1 => lookalike_document(edit rng)
    2 => skipping_document(edit rng)
    else => rhyming_document(edit rng)
  }
}

fn with_skips(edit rng: Rng, take document: Document) -> Document {
  Document { levels: all_required, parts: unskipped, has_contents, .. } = take document
  var levels = all_required, parts = unskipped
  for index in 0..levels.size {
    levels[index].is_optional = rng.below(3) > 0
    _ = Outline(levels) catch _ { levels[index].is_optional = false }
  }

  // Taking a part away from all of its subparts keeps them siblings.
  var is_taken_away = Map<SectionPath, Bool>()
  for edit path in parts {
    for index in 0..path.size - 1 {
      if not levels[index].is_optional { continue }
      if is_taken_away.get_or_insert(path[..=index], rng.below(2) == 0) { path[index] = skipped }
    }
  }

  outline = if has_contents { Outline(levels).with_contents(parts) } else { Outline(levels) }
  Document { levels, outline, parts, has_contents }
}

// Random documents seldom flag a dotted number, and this one often does.
pub fn crowded_document(has_contents: Bool) -> Document {
  levels: List<Level> = [
    Level { style: :decimal, labels: ["§"] },
    Level { style: :decimal },
    Level { style: :decimal, labels: ["clause"] },
    Level { style: :lower_letter, notation: :parentheses, labels: ["para."] },
    Level { style: :lower_roman, notation: :parentheses },
  ]

  parts =
    Outline(levels).expand("1.1.1; 1.1.2(h)(i); 1.1.2(i)(v); 1.1.2(v); 1.2.1; 1.2.2; 2.1; 2.2.2")
  outline = if has_contents { Outline(levels).with_contents(parts) } else { Outline(levels) }
  Document { levels, outline, parts, has_contents }
}

// A part and its parents, from the top down.
pub fn lineage(path: [Int]) -> List<SectionPath> {
  List.filled_by(path.size, last => copy path[..=last]).filter(part => part.last() != skipped)
}

// Writes a path from the level `top` down, perhaps after the label of any of those levels.
pub fn random_item(
  edit rng: Rng,
  levels: [Level],
  path: [Int],
  top: Int,
  may_have_label: Bool,
) -> Text {
  names = pick(edit rng, levels[top..path.size]).labels
  var text = if may_have_label and names.size > 0 { "{pick(edit rng, names)} " } else { "" }
  for index in top..path.size {
    if path[index] == skipped { continue }
    level = levels[index]
    if path[top..index].any(entry => entry != skipped) {
      text.add(level.notation.separator)
      if level.notation is :labeled { text.add("{level.labels[0]} ") }
    }

    text.add("{level.notation.open}{level.style.write(path[index])}{level.notation.close}")
  }

  text
}

// The links that random lists have, and that the slow model knows.
pub const links: List<Text> = [", ", "; ", " and ", "–", "- ", "-"]

// A list that leaves out levels as a person might, with no care for whether it stays clear.
pub fn random_list(edit rng: Rng, document: Document) -> Text {
  parts = Set.of(document.parts).keys().sorted()
  var text = "", previous = List<Int>()
  for path in parts[rng.below(parts.size)..].first_items(2 + rng.below(2)) {
    link = if text.is_empty() { "" } else { pick(edit rng, links) }
    shared = path[..path.size - 1].common_prefix(previous).size
    top = pick(edit rng, [shared, rng.below(shared + 1)])
    text.add(link + random_item(edit rng, document.levels, path, top, rng.below(3) == 0))
    previous = path
  }

  text
}

// A list that often goes from a part to one of its own subparts, with a comma and a label.
pub fn nested_list(edit rng: Rng, document: Document) -> Text {
  var text = "", previous = List<Int>()
  for _ in 0..2 + rng.below(4) {
    inside = document.parts.filter(part => part.starts_with(previous) and part != previous)
    part =
      pick(edit rng, if inside.is_empty() or rng.below(3) == 0 { document.parts } else { inside })
    path = pick(edit rng, lineage(part))
    top = rng.below(path[..path.size - 1].common_prefix(previous).size + 1)
    if not text.is_empty() {
      text.add(pick(edit rng, [", ", ", ", ", ", ", ", "; ", " and ", "–", "-"]))
    }

    text.add(random_item(edit rng, document.levels, path, top, rng.below(2) == 0))
    previous = path
  }

  text
}

// The same, with the first digit left out of some ranges' ends.
pub fn shortened_list(edit rng: Rng, document: Document) -> Text {
  with_short_ends(nested_list(edit rng, document).replace(" and ", "–"))
}

fn with_short_ends(text: Str) -> Text { text.replace("–12", "–2").replace("–11", "–1") }

// A list whose items go down through a part's parents, with a deeper label at each step, and often
// no comma, as in "Chapter 3 Section 3.2, Subsection 1".
pub fn stepped_list(edit rng: Rng, document: Document) -> Text {
  var text = "", previous = List<Int>()
  for _ in 0..1 + rng.below(3) {
    if not text.is_empty() {
      text.add(pick(edit rng, [", ", ", ", ", ", "; ", " and ", "–", "-"]))
    }

    steps = lineage(pick(edit rng, document.parts))
    first = rng.below(steps.size)
    path = steps[first]
    top = rng.below(path[..path.size - 1].common_prefix(previous).size + 1)
    text.add(random_item(edit rng, document.levels, path, top, rng.below(2) == 0))
    previous = path

    for deeper in steps[first + 1..] {
      names = pick(edit rng, document.levels[previous.size..deeper.size]).labels
      if names.is_empty() or rng.below(4) == 0 { continue }
      markers = random_item(edit rng, document.levels, deeper, rng.below(previous.size + 1), false)
      text.add("{pick(edit rng, [" ", " ", ", "])}{pick(edit rng, names)} {markers}")
      previous = deeper
    }
  }

  text
}

// The digits at the front of a start's number that a range's end, written as `end`, leaves out.
pub fn missing_digits(level: Level, start: Int, end: Str) -> Text {
  count = end.bytes.find_where(byte => not byte.is_digit()) else end.size
  if count == 0 or level.style is not :decimal | :two_digits { return "" }
  whole = "{start}"
  whole[..max(whole.size - count, 0)]
}
