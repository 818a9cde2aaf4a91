// Decides which levels an item could begin at, given what came before it.

part of sectionrefs

// What came before an item: a path, and the link after it.
data Context { link: Link, previous: SectionPath }

// The items that can follow the previous path, without those that a convention rules out.
fn Outline.apply_conventions(self, items: [Item], context: Context) -> List<Item> {
  proved require every item in items { @has_levels_for(item) }
  claim every item in result { items.has(item) and @may_be_meant(item, items, context) }
  claim every item in items {
    if @may_be_meant(item, items, context) { result.has(item) }
  }

  claim if any item in items { @can_follow(item, context.previous) } { result.size >= 1 }

  // No convention may guess the level of a lone marker in a plain list.
  claim every item in items {
    if @is_lone_marker(item, context) { result.has(item) }
  }

  // After another level's label, only a semicolon, a hyphen or going deeper rules a reading out.
  claim if context.link is not :semicolon and names_other_level(items, context.previous) {
    every item in items {
      result.has(item)
        or not @can_follow(item, context.previous)
        or item.ending is :hyphen
        or @deepens_unmarked(item, context.previous, has_full_path(items))
    }
  }

  possible = @able_to_follow(items, context.previous)
  may_be_full = has_full_path(items)
  best = possible.min_by(item => @doubt(item, context, may_be_full)) else return []
  least_doubt = @doubt(best, context, may_be_full)
  plausible = possible.filter(item => @doubt(item, context, may_be_full) == least_doubt)
  prove every item in possible { least_doubt <= @doubt(item, context, may_be_full) }
  prove items.has(best) and @can_follow(best, context.previous)
  prove every item in items {
    plausible.has(item)
      == (@can_follow(item, context.previous) and @doubt(item, context, may_be_full) <= least_doubt)
  }

  prove every item in items {
    not @may_be_meant(item, items, context) or plausible.has(item)
  }

  prove every item in plausible { items.has(item) }
  prove every item in plausible {
    not (@may_be_meant(item, items, context) and is_cut_short(item, plausible))
  }

  prove plausible.max_by(item => item.size) is some(longest)
    and not is_cut_short(longest, plausible)
  plausible.filter(item => not is_cut_short(item, plausible))
}

fn has_full_path(items: [Item]) -> Bool { items.any(item => item.level == 0) }

// Ranks an item by two conventions, of which the first counts for more. `may_be_full` is whether
// its text can also be read as a full path.
fn Outline.doubt(self, item: Item, context: Context, may_be_full: Bool) -> (Bool, Bool) {
  require @has_levels_for(item)

  (@deepens_unmarked(item, context.previous, may_be_full), not @is_settled(item, context))
}

// The previous path has to have each level that the item leaves out, unless it's optional. It takes
// a label or brackets to begin where that path has no number, so "3, 5" never means 3.5, and
// "7(a), 8" never means 7.8.
fn Outline.can_follow(self, item: Item, previous: [Int]) -> Bool {
  require @has_levels_for(item)

  if @drops_separator(item) {
    return item.level < previous.size and previous[item.level] != skipped
  }

  every index in previous.size..item.level { @scheme.levels[index].is_optional }
}

fn Outline.able_to_follow(self, items: [Item], previous: [Int]) -> List<Item> {
  proved require every item in items { @has_levels_for(item) }

  items.filter(item => @can_follow(item, previous))
}

// Whether nothing marks the level that the item begins at, as when 4.7 is shortened to 7.
fn Outline.drops_separator(self, item: Item) -> Bool {
  require @has_levels_for(item)

  item.level > 0 and not item.has_own_label() and not @scheme.levels[item.level].has_brackets()
}

// A label doesn't mark a plain number's level if it could as well name a later marker of a full
// path, as in "Section 3.5".
fn Outline.is_unmarked(self, item: Item, may_be_full: Bool) -> Bool {
  require @has_levels_for(item)

  @drops_separator(item)
    or (may_be_full and item.level > 0 and not @scheme.levels[item.level].has_brackets())
}

// Whether this reading takes a plain dotted number deeper than the previous path, as it would if
// "4.2, 4.3" meant 4.4.3, or into a level that that path skips. A second half's numbers are marked
// by what it repeats.
fn Outline.deepens_unmarked(self, item: Item, previous: [Int], may_be_full: Bool) -> Bool {
  require @has_levels_for(item)

  if not @is_unmarked(item, may_be_full) { return false }
  for index in 0..item.numbers.size - item.joined {
    if item.numbers[index] == skipped { continue }
    if index > 0 and not @scheme.levels[item.level + index].has_separator() { break }
    if item.level + index >= previous.size or previous[item.level + index] == skipped {
      return true
    }
  }

  false
}

// Whether a convention puts this reading beyond doubt. After a semicolon, what can be a full path
// is one, as in "3:16; 7". Otherwise a level that's written with its label lasts until another
// label, as in "Chapter 3, Sections 2 and 7".
fn Outline.is_settled(self, item: Item, context: Context) -> Bool {
  require @has_levels_for(item)

  if context.link is :semicolon { return item.level == 0 }
  if item.label is some(named) and named != item.level { return false }
  item.level == context.previous.size - 1 and @scheme.levels[item.level].is_labeled()
}

// Whether this reading stops at a hyphen that another takes as a separator, as it would if
// "2-01, 2-09" ended with the range from 2-02 to 2-09.
fn is_cut_short(item: Item, others: [Item]) -> Bool {
  item.ending is :hyphen and others.any(other => other.size > item.size)
}
