// Tries the rules on random outlines.

import random { Rng }
import sectionrefs { Choice, Level, Outline, SectionPath, Style }
import ./documents {
  Document, lineage, missing_digits, pick, random_document, random_item, skipping_document,
  varied_document,
}
import ./shown { citations, meanings }

test "compressed text reads back as the same paths" (seed: u64) {
  var rng = random.new(seed)
  for _ in 0..10 {
    Document { outline, parts, .. } = random_document(edit rng)
    in_order = Set.of(parts).keys().sorted()
    leaves = in_order.filter(path => in_order.count(other => other.starts_with(path)) == 1)
    parents = parts.map(path => copy path[..1 + rng.below(path.size)])
    scattered = List.filled_by(20, _ => pick(edit rng, parts))
    for list in [parts, in_order, leaves, parents, scattered] {
      expect outline.expand(outline.compress(list)) == list
    }

    expect outline.expand(parts.map(path => outline.format(path)).join("; ")) == parts
  }
}

// Whether the whole of the path's text can be read as another of the outline's parts.
fn is_written_alike(outline: Outline, path: [Int]) -> Bool {
  text = outline.format(path)
  cited = outline.parse(text)[0].first
  meanings(cited).any(other => {
    references = outline.parse_with(text, [Choice { start: 0, path: other }]) catch _ {
      return false
    }

    other != path and references[0].first.span.end == text.size
  })
}

test "paths that skip levels compress, unless one is written like another part" (seed: u64) {
  var rng = random.new(seed)
  for _ in 0..3 {
    Document { outline, parts, .. } = skipping_document(edit rng)
    in_order = Set.of(parts.flat_map(part => lineage(part))).keys().sorted()
    leaves = in_order.filter(path => in_order.count(other => other.starts_with(path)) == 1)
    scattered = List.filled_by(20, _ => pick(edit rng, in_order))
    distinct = in_order.filter(path => not is_written_alike(outline, path))
    for list in [parts, leaves, scattered, distinct] {
      text = outline.compress(list) catch :written_alike(path) {
        expect list.has(path) and is_written_alike(outline, path)
        continue
      }

      expect outline.expand(text) == list
    }
  }
}

test "a run becomes a range, whose end is no longer than a clear one that's written by hand" (
  seed: u64,
) {
  var rng = random.new(seed)
  for _ in 0..3 {
    Document { levels, outline, parts, .. } = varied_document(edit rng)
    for first in parts {
      var last = copy first
      level = first.size - 1
      last[level] = first[level].checked_add(2 + rng.below(3)) else continue
      if not levels[level].style.can_write(last[level]) { continue }

      // Ends with brackets, and full ones with no label, are free of the other rules for
      // compressing.
      top = if levels[level].notation.open != "" { level } else { 0 }
      if levels[top].notation is :labeled { continue }
      end = random_item(edit rng, levels, last, top, false)
      by_hand = "{outline.format(first)}–{end}"
      run = outline.expand(by_hand, max_paths: 5) catch _ { continue }
      if run.size < 3 or run[0] != first or run.last() != last { continue }
      if outline.parse(by_hand).size > 1 { continue }

      text = outline.compress(run)
      expect text.split_text("–").list() is [_, own_end] and own_end.size <= end.size
    }
  }
}

const insertions: List<Text> = [" ", ",", ";", "-", "–", ".", "(", ")", "1", "i", " and ", "§", "é"]

fn damaged(edit rng: Rng, text: Str) -> Text {
  var pieces = text.char_list().map(c => "{c}")
  for _ in 0..rng.below(3) {
    at = rng.below(pieces.size)
    pieces[at] = if rng.below(2) == 0 { "" } else { pieces[at] + pick(edit rng, insertions) }
  }

  pieces.join("")
}

const links: List<Text> = [",", ";", "and", ",and", ";and", "to", "-", "–"]

test "damaged text is refused, or its spans cover all but the links" (seed: u64) {
  var rng = random.new(seed)
  for _ in 0..20 {
    Document { levels, outline, parts, .. } = random_document(edit rng)
    text = damaged(edit rng, outline.compress(parts[..5].sorted()))
    found = citations(outline.parse(text)) catch e {
      expect text.slice(e.span.start, e.span.end) is not none
      continue
    }

    var end = 0, previous = SectionPath()
    for citation in found {
      gap = text[end..citation.span.start].replace(" ", "").lower_ascii()
      expect if end == 0 { gap == "" } else { links.has(gap) }
      end = citation.span.end

      // A citation that inherits nothing means the same by itself, once it has all of its digits.
      if citation.inherited == 0 {
        own = text[citation.span.start..end]
        may_be_short = gap is "to" | "-" | "–" and citation.path.size >= previous.size
        front = if may_be_short { missing_digits(levels[0], previous[0], own) } else { "" }
        expect outline.expand(front + own) == [citation.path]
      }

      previous = citation.path
    }

    expect text[end..].trim() is "" | "."
  }
}

test "a bracketed marker is read at every level that it fits" {
  outline = Outline([Style.lower_letter, :lower_roman, :lower_letter].map(style => Level {
    style,
    notation: :parentheses,
  }))

  previous = List.filled(each(1..=3), 8)
  marker = each("(a)", "(c)", "(i)", "(ii)", "(l)", "(v)", "(x)", "(xl)", "(z)")

  // Searches for the paths that are some of the previous one followed by the marker.
  var fitting = List<SectionPath>()
  for kept in 0..=previous.size {
    for number in 1..=100 {
      path = previous[..kept] + [number]
      written = outline.format(path) catch _ { continue }
      if written.ends_with(marker) { fitting.push(path) }
    }
  }

  citation = outline.parse("{outline.format(previous)}, {marker}")[1].first
  expect meanings(citation).sorted() == fitting.sorted()
}
