// Joins the two halves of a citation such as "Chapter 3, Section 3.2", whose second half repeats
// the end of the first one's path and then goes deeper. The comma may be left out.

part of sectionrefs

// The ways to read the text after `first` as its second half.
fn Outline.second_halves(self, first: Item, text: Str, previous: [Int]) -> List<Item> {
  proved require first.fits(@scheme, text)
  claim result.is_empty() or @precedes_deeper_label(first, text)
  claim every half in result { @is_repeat_of(half, first, text, previous) }
  claim every half in result { @can_follow(half, path_after(previous, first)) }

  var halves = @repeats_after(first, text, previous)
  halves.retain(half => @reaches_link(@joined(first, half, text, previous), text, previous))
  halves
}

// Whether the item ends at a link or the list's end, or some chain of later halves does.
//
// This tries every chain, and stops at the first that works. `join_repeats` can't tell that as it
// goes, since it lets the conventions choose each half, and one that leads nowhere mustn't win.
fn Outline.reaches_link(self, item: Item, text: Str, previous: [Int]) -> Bool {
  proved require item.fits(@scheme, text)

  if not item.is_open() { return true }

  // Each half adds at least one level.
  var firsts: List<Item> = [item]
  for _ in 1..@scheme.levels.size {
    invariant every first in firsts { first.fits(@scheme, text) }

    // With a Set here, slow/importer.sh fails, since `keys` isn't known to return.
    var longer = List<Item>()
    for first in firsts {
      for half in @repeats_after(first, text, previous) {
        if not half.is_open() { return true }
        longer.push_unique(@joined(first, half, text, previous))
      }
    }

    firsts = longer
  }

  false
}

// The labeled items after `first` that repeat it, whether or not they reach a link.
fn Outline.repeats_after(self, first: Item, text: Str, previous: [Int]) -> List<Item> {
  proved require first.fits(@scheme, text)
  claim result.is_empty() or @precedes_deeper_label(first, text)
  claim every half in result { @is_repeat_of(half, first, text, previous) }
  claim every half in result { @can_follow(half, path_after(previous, first)) }

  // A labeled level's marker comes straight after its label, so there's no room for a repeat.
  depth = first.level + first.numbers.size
  below = @scheme.levels.get(depth) else return []
  if (below.is_labeled() and not below.is_optional) or not @can_follow(first, previous) {
    return []
  }

  if not syntax.has_label_from(@scheme, text[first.size..], depth) { return [] }

  rest = syntax.skip_comma(text[first.size..])
  path = path_after(previous, first)
  labeled = syntax.scan_labeled_items(@scheme, rest)
  candidates = @candidates(labeled, Context { link: :comma, previous: path })

  // A repeat doesn't turn a separator into a dash, as it would if "2-3, Subsection 3-4-5" ran from
  // 2-3-4 to 2-3-5.
  candidates
    .filter(each => repeats(each.item, path) and not each.is_cut_short(candidates))
    .map(each => each.item)
}

spec fn Outline.is_repeat_of(self, half: Item, first: Item, text: Str, previous: [Int]) -> Bool {
  half.level < first.level + first.numbers.size < half.level + half.numbers.size
    and half.numbers.starts_with(
      (paths.cut_or_padded(previous, first.level) + first.numbers)[half.level..]
    )
    and text.is_boundary(first.size)
    and half.fits(@scheme, syntax.skip_comma(text[first.size..]))
}

fn Outline.joined(self, first: Item, half: Item, text: Str, previous: [Int]) -> Item {
  proved require first.fits(@scheme, text) and @is_repeat_of(half, first, text, previous)
  claim result.fits(@scheme, text) and result.goes_on_from(first)
  claim result.numbers.size > first.numbers.size

  added = half.numbers[first.level + first.numbers.size - half.level..]
  Item {
    ..half,
    level: first.level,
    numbers: first.numbers + added,
    joined: first.joined + added.size,
    label: first.label,
    size: text.size - syntax.skip_comma(text[first.size..]).size + half.size,
  }
}

fn repeats(item: Item, path: [Int]) -> Bool {
  item.level < path.size and item.numbers.starts_with(path[item.level..])
}

fn Outline.is_first_half(self, item: Item, text: Str, previous: [Int]) -> Bool {
  proved require item.fits(@scheme, text)

  not @second_halves(item, text, previous).is_empty()
}

// Whether a first half could also be a citation by itself. It can if the label's markers repeat
// only the end of its path, and could be a different full path, as in "3.2, clause 2.1.5". With no
// comma, the halves are never two items.
fn Outline.may_stand_apart(self, first: Item, text: Str, previous: [Int]) -> Bool {
  proved require first.fits(@scheme, text)

  if first.is_open() { return false }
  halves = @second_halves(first, text, previous)
  if halves.is_empty() or halves.any(half => half.level == 0) { return false }
  path = path_after(previous, first)
  @items_after(first, text, previous).any(next => {
    has_same_markers = halves.any(half => half.size == next.size)
    has_same_markers and next.level == 0 and not repeats(next, path) and @may_exist(next.numbers)
  })
}

fn Outline.first_halves(self, items: [Item], text: Str, previous: [Int]) -> List<Item> {
  proved require every item in items { item.fits(@scheme, text) }
  claim every item in result { items.has(item) and @precedes_deeper_label(item, text) }

  items.filter(item => @is_first_half(item, text, previous))
}

// A second half may have one of its own, as in "Chapter 3, Section 3.2, Subsection 3.2.1".
fn Outline.join_repeats(self, take items: List<Item>, text: Str, previous: [Int]) -> List<Item> {
  proved require every item in items { item.fits(@scheme, text) }
  claim @is_joining_of(result, old items, text)
  claim every item in result { @is_whole(item, text, previous) }

  // Each half adds at least one level.
  var apart = List<Item>()
  for depth in 1..@scheme.levels.size {
    invariant @is_joining_of(items, old items, text)
    invariant every first in apart {
      first.fits(@scheme, text)
        and @is_whole(first, text, previous)
        and any item in old items { @grows_into(item, first, text) }
    }

    invariant every item in items {
      item.numbers.size >= depth or not @is_first_half(item, text, previous)
    }

    if not items.any(item => @is_first_half(item, text, previous)) { break }
    apart += items.filter(item => @may_stand_apart(item, text, previous))
    items = @with_second_halves(items, text, previous)
  }

  prove every item in items { @is_whole(item, text, previous) }
  if apart.is_empty() { items } else { apart + items }
}

// The item doesn't stop short of a subpart that repeats it, unless that could be another full path.
spec fn Outline.is_whole(self, item: Item, text: Str, previous: [Int]) -> Bool {
  opaque

  item.fits(@scheme, text)
    and (not @is_first_half(item, text, previous) or @may_stand_apart(item, text, previous))
}

fn Outline.with_second_halves(self, items: [Item], text: Str, previous: [Int]) -> List<Item> {
  proved require every item in items { item.fits(@scheme, text) }
  claim @is_joining_of(result, items, text)
  claim every whole in result { @is_finished_or_deeper(whole, items, text, previous) }

  var joined = List<Item>()
  for index, item in items {
    invariant @is_joining_of(joined, items[..index], text)
    invariant every whole in joined { @is_finished_or_deeper(whole, items, text, previous) }

    joined += @with_second_half(item, text, previous)
  }

  // Different halves can add up to the same item.
  Set.of(joined).keys()
}

// No item is lost or made up.
spec fn Outline.is_joining_of(self, joined: [Item], items: [Item], text: Str) -> Bool {
  every whole in joined {
    whole.fits(@scheme, text) and any item in items { @grows_into(item, whole, text) }
  }
    and every item in items {
      any whole in joined { @grows_into(item, whole, text) }
    }
}

spec fn Outline.is_finished_or_deeper(
  self,
  whole: Item,
  items: [Item],
  text: Str,
  previous: [Int],
) -> Bool {
  if not (whole.fits(@scheme, text) and @is_first_half(whole, text, previous)) { return true }
  any item in items {
    item.fits(@scheme, text)
      and @is_first_half(item, text, previous)
      and item.numbers.size < whole.numbers.size
  }
}

// Only a first half changes, and it keeps its level and its numbers.
spec fn Outline.grows_into(self, item: Item, whole: Item, text: Str) -> Bool {
  if whole == item { return true }
  @precedes_deeper_label(item, text)
    and whole.level == item.level
    and whole.numbers.starts_with(item.numbers)
    and whole.size > item.size
}

// The item with each second half that the conventions leave, or by itself if it has none. A half
// has a label and reaches a link, so it only needs steps 3 and 4 of endings.stet.
fn Outline.with_second_half(self, item: Item, text: Str, previous: [Int]) -> List<Item> {
  proved require item.fits(@scheme, text)
  claim result.size >= 1
  claim if @is_first_half(item, text, previous) {
    every whole in result { whole.numbers.size > item.numbers.size }
  }

  claim every whole in result { whole.fits(@scheme, text) and @grows_into(item, whole, text) }

  halves = @second_halves(item, text, previous)
  if halves.is_empty() { return [item] }

  rest = syntax.skip_comma(text[item.size..])
  context = Context { link: :comma, previous: path_after(previous, item) }
  ended = @without_false_ends(@without_false_dashes(halves, context), rest, context.previous)
  prove ended.first() is some(half) and @can_follow(half, context.previous)
  meant = @apply_conventions(ended, context)
  meant.map(half => @joined(item, half, text, previous))
}

// Claims say this of a first half. With `is_first_half` in its place, an importer can't prove that
// its calls never panic, which slow/importer.sh tries.
spec fn Outline.precedes_deeper_label(self, item: Item, text: Str) -> Bool {
  text.is_boundary(item.size)
    and syntax.has_label_from(@scheme, text[item.size..], item.level + item.numbers.size)
}
