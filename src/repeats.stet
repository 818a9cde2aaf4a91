// Joins the two halves of a citation such as "Chapter 3, Section 3.2", whose second half repeats
// the end of the first one's path and then goes deeper.

part of sectionrefs

// The ways to read the text after `first` as its second half.
fn Outline.second_halves(self, first: Item, text: Str, previous: [Int]) -> List<Item> {
  proved require first.fits(@scheme, text)
  claim result.is_empty() or @precedes_deeper_label(first, text)
  claim every half in result {
    repeats(half, path_after(previous, first))
      and half.level + half.numbers.size > first.level + first.numbers.size
      and syntax.strip_comma(text[first.size..]) is some(rest)
      and half.fits(@scheme, rest)
  }

  // A labeled level's marker comes straight after its label, so there's no room for a repeat.
  depth = first.level + first.numbers.size
  below = @scheme.levels.get(depth) else return []
  if (below.is_labeled() and not below.is_optional) or not @can_follow(first, previous) {
    return []
  }

  rest = syntax.strip_comma(text[first.size..]) else return []
  (named, _) = @scheme.scan_label(rest) else return []
  if named < depth { return [] }

  path = path_after(previous, first)
  context = Context { start: 0, link: :comma, previous: path }
  items = @able_to_follow(syntax.scan_labeled_items(@scheme, rest), path)
  items.filter(item => repeats(item, path) and not @stops_at_separator(item, items, context))
}

fn repeats(item: Item, path: [Int]) -> Bool {
  item.level < path.size and item.numbers.starts_with(path[item.level..])
}

// A repeat doesn't turn a separator into a dash, as it would if "2-3, Subsection 3-4-5" ran from
// 2-3-4 to 2-3-5.
fn Outline.stops_at_separator(self, item: Item, others: [Item], context: Context) -> Bool {
  proved require @has_levels_for(item) and every other in others { @has_levels_for(other) }

  is_cut_short(item, others.filter(other => @doubt(other, context) <= @doubt(item, context)))
}

fn Outline.is_first_half(self, item: Item, text: Str, previous: [Int]) -> Bool {
  proved require item.fits(@scheme, text)

  not @second_halves(item, text, previous).is_empty()
}

// Whether a first half could also be a citation by itself. It can if the label's markers repeat
// only the end of its path, and could be a different full path, as in "3.2, clause 2.1.5".
fn Outline.may_stand_apart(self, first: Item, text: Str, previous: [Int]) -> Bool {
  proved require first.fits(@scheme, text)

  halves = @second_halves(first, text, previous)
  if halves.is_empty() or halves.any(half => half.level == 0) { return false }
  path = path_after(previous, first)
  @items_after(first, text, previous).any(next => {
    has_same_markers = halves.any(half => half.size == next.size)
    has_same_markers and next.level == 0 and not repeats(next, path) and @may_exist(next.numbers)
  })
}

fn Outline.first_halves(self, items: [Item], text: Str, previous: [Int]) -> List<Item> {
  proved require every item in items { item.fits(@scheme, text) }
  claim every item in result { items.has(item) and @precedes_deeper_label(item, text) }

  items.filter(item => @is_first_half(item, text, previous))
}

// Whether the item takes repeated markers for new ones, as 3.3.2 does in "Chapter 3, Section 3.2".
fn misses_repeat(item: Item, first_halves: [Item]) -> Bool {
  first_halves.any(first => item.goes_on_from(first))
}

// A second half may have one of its own, as in "Chapter 3, Section 3.2, Subsection 3.2.1".
fn Outline.join_repeats(self, take items: List<Item>, text: Str, previous: [Int]) -> List<Item> {
  proved require every item in items { item.fits(@scheme, text) }
  claim @is_joining_of(result, old items, text)
  claim every item in result { @is_whole(item, text, previous) }

  // Each half adds at least one level.
  var apart = List<Item>()
  for depth in 1..@scheme.levels.size {
    invariant @is_joining_of(items, old items, text)
    invariant every first in apart {
      first.fits(@scheme, text)
        and @is_whole(first, text, previous)
        and any item in old items { @grows_into(item, first, text) }
    }

    invariant every item in items {
      item.numbers.size >= depth or not @is_first_half(item, text, previous)
    }

    if not items.any(item => @is_first_half(item, text, previous)) { break }
    apart += items.filter(item => @may_stand_apart(item, text, previous))
    items = @with_second_halves(items, text, previous)
  }

  prove every item in items { @is_whole(item, text, previous) }
  if apart.is_empty() { items } else { apart + items }
}

// The item doesn't stop short of a subpart that repeats it, unless that could be another full path.
spec fn Outline.is_whole(self, item: Item, text: Str, previous: [Int]) -> Bool {
  opaque

  item.fits(@scheme, text)
    and (not @is_first_half(item, text, previous) or @may_stand_apart(item, text, previous))
}

fn Outline.with_second_halves(self, items: [Item], text: Str, previous: [Int]) -> List<Item> {
  proved require every item in items { item.fits(@scheme, text) }
  claim @is_joining_of(result, items, text)
  claim every whole in result { @is_finished_or_deeper(whole, items, text, previous) }

  var joined = List<Item>()
  for index, item in items {
    invariant @is_joining_of(joined, items[..index], text)
    invariant every whole in joined { @is_finished_or_deeper(whole, items, text, previous) }

    joined += @with_second_half(item, text, previous)
  }

  // Different halves can add up to the same item.
  Set.of(joined).keys()
}

// No item is lost or made up.
spec fn Outline.is_joining_of(self, joined: [Item], items: [Item], text: Str) -> Bool {
  every whole in joined {
    whole.fits(@scheme, text) and any item in items { @grows_into(item, whole, text) }
  }
    and every item in items {
      any whole in joined { @grows_into(item, whole, text) }
    }
}

spec fn Outline.is_finished_or_deeper(
  self,
  whole: Item,
  items: [Item],
  text: Str,
  previous: [Int],
) -> Bool {
  if not (whole.fits(@scheme, text) and @is_first_half(whole, text, previous)) { return true }
  any item in items {
    item.fits(@scheme, text)
      and @is_first_half(item, text, previous)
      and item.numbers.size < whole.numbers.size
  }
}

// Only a first half changes, and it keeps its level and its numbers.
spec fn Outline.grows_into(self, item: Item, whole: Item, text: Str) -> Bool {
  if whole == item { return true }
  @precedes_deeper_label(item, text)
    and whole.level == item.level
    and whole.numbers.starts_with(item.numbers)
    and whole.size > item.size
}

// The item with each second half that the conventions leave, or by itself if it has none.
fn Outline.with_second_half(self, item: Item, text: Str, previous: [Int]) -> List<Item> {
  proved require item.fits(@scheme, text)
  claim result.size >= 1
  claim if @is_first_half(item, text, previous) {
    every whole in result { whole.numbers.size > item.numbers.size }
  }

  claim every whole in result { whole.fits(@scheme, text) and @grows_into(item, whole, text) }

  halves = @second_halves(item, text, previous)
  if halves.is_empty() { return [item] }

  rest = syntax.strip_comma(text[item.size..]) else panic("a second half follows a comma")
  context = Context { start: 0, link: :comma, previous: path_after(previous, item) }
  @apply_conventions(@without_false_ends(halves, rest, context), context).map(half => {
    added = half.numbers[context.previous.size - half.level..]
    Item {
      ..half,
      level: item.level,
      numbers: item.numbers + added,
      joined: item.joined + added.size,
      has_label: item.has_label,
      size: text.size - rest.size + half.size,
    }
  })
}

// Claims say this of a first half. With `is_first_half` in its place, an importer can't prove that
// its calls never panic, which slow/importer.sh tries.
spec fn Outline.precedes_deeper_label(self, item: Item, text: Str) -> Bool {
  text.is_boundary(item.size)
    and syntax.strip_comma(text[item.size..]) is some(rest)
    and @scheme.scan_label(rest) is some((named, _))
    and named >= item.level + item.numbers.size
}
