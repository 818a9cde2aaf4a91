// Decides which levels an item could begin at, given what came before it. A reading has to be able
// to follow the previous path. Three conventions then choose among those that can, and the first
// that tells two readings apart decides:
//
// 1. Plain numbers don't go deeper (`goes_deeper`).
// 2. A semicolon or a labeled level settles an item (`is_settled`).
// 3. A hyphen that can separate two levels does (`is_cut_short`).

part of sectionrefs

// What came before an item: a path, and the link after it.
data Context { link: Link, previous: SectionPath }

// A reading that can follow the previous path. `doubt` is whether the first and the second
// convention count against it, so less is better.
data Candidate { item: read Item, doubt: (Bool, Bool) }

// The items that can follow the previous path, without those that a convention rules out.
fn Outline.apply_conventions(self, items: [Item], context: Context) -> List<Item> {
  proved require every item in items { @has_levels_for(item) }
  claim every item in result { items.has(item) and @may_be_meant(item, items, context) }
  claim every item in items {
    if @may_be_meant(item, items, context) { result.has(item) }
  }

  claim if any item in items { @can_follow(item, context.previous) } { result.size >= 1 }

  // No convention may guess the level of a lone marker in a plain list.
  claim every item in items {
    if @is_lone_marker(item, context) { result.has(item) }
  }

  // After another level's label, only a semicolon, a hyphen or going deeper rules a reading out.
  claim if context.link is not :semicolon and names_other_level(items, context.previous) {
    every item in items {
      result.has(item)
        or not @can_follow(item, context.previous)
        or item.ending is :hyphen
        or @is_too_deep(item, items, context.previous)
    }
  }

  candidates = @candidates(items, context)
  best = candidates.min_by(each => each.doubt) else return []
  prove every each in candidates {
    @may_be_meant(each.item, items, context)
      == (each.doubt == best.doubt and not each.is_cut_short(candidates))
  }

  prove candidates.filter(each => each.doubt == best.doubt).max_by(each => each.item.size)
      is some(longest)
    and not longest.is_cut_short(candidates)
  candidates
    .filter(each => each.doubt == best.doubt and not each.is_cut_short(candidates))
    .map(each => each.item)
}

// Ranks the readings of one item's text by the first two conventions.
fn Outline.candidates(self, items: [Item], context: Context) -> List<Candidate> {
  from items
  proved require every item in items { @has_levels_for(item) }
  claim every each in result {
    items.has(each.item)
      and @can_follow(each.item, context.previous)
      and each.doubt.0 == @is_too_deep(each.item, items, context.previous)
      and each.doubt.1 != @is_settled(each.item, context)
  }

  claim every item in items {
    if @can_follow(item, context.previous) {
      any each in result { each.item == item }
    }
  }

  // A label lets its own level's numbers go deeper, as in "Chapter 3 and Section 2". It doesn't if
  // it could as well name a later marker of a full path, as in "Section 3.5".
  may_be_full = items.any(item => item.level == 0)

  var candidates = List<Candidate>()
  for item in items {
    if not @can_follow(item, context.previous) { continue }
    is_too_deep = @goes_deeper(item, context.previous) and (may_be_full or not item.has_own_label())
    candidates.push(Candidate { item, doubt: (is_too_deep, not @is_settled(item, context)) })
  }

  candidates
}

// The previous path has to have each level that the item leaves out, unless it's optional. It takes
// a label or brackets to begin where that path has no number, so "3, 5" never means 3.5, and
// "7(a), 8" never means 7.8.
fn Outline.can_follow(self, item: Item, previous: [Int]) -> Bool {
  require @has_levels_for(item)

  if @drops_separator(item) and not item.has_own_label() {
    return item.level < previous.size and previous[item.level] != skipped
  }

  every index in previous.size..item.level { @scheme.levels[index].is_optional }
}

// Whether the item begins below the top with no brackets to show its level, as 7 does for 4.7.
fn Outline.drops_separator(self, item: Item) -> Bool {
  require @has_levels_for(item)

  item.level > 0 and not @scheme.levels[item.level].has_brackets()
}

// Whether this reading takes a plain dotted number deeper than the previous path, as it would if
// "4.2, 4.3" meant 4.4.3, or into a level that that path skips. A second half's numbers don't
// count, since what it repeats shows their levels.
fn Outline.goes_deeper(self, item: Item, previous: [Int]) -> Bool {
  require @has_levels_for(item)

  if not @drops_separator(item) { return false }
  for index in 0..item.numbers.size - item.joined {
    if item.numbers[index] == skipped { continue }
    if index > 0 and not @scheme.levels[item.level + index].is_joined_by_sign() { break }
    if item.level + index >= previous.size or previous[item.level + index] == skipped {
      return true
    }
  }

  false
}

// Whether a convention puts this reading beyond doubt. After a semicolon, what can be a full path
// is one, as in "3:16; 7". Otherwise a level that's written with its label lasts until another
// label, as in "Chapter 3, Sections 2 and 7".
fn Outline.is_settled(self, item: Item, context: Context) -> Bool {
  require @has_levels_for(item)

  if context.link is :semicolon { return item.level == 0 }
  if item.label is some(named) and named != item.level { return false }
  item.level == context.previous.size - 1 and @scheme.levels[item.level].is_labeled()
}

// Whether this reading stops at a hyphen that one as good takes for a separator, as it would if
// "2-01, 2-09" ended with the range from 2-02 to 2-09.
fn Candidate.is_cut_short(self, others: [Candidate]) -> Bool {
  @item.ending is :hyphen
    and others.any(other => other.doubt <= @doubt and other.item.size > @item.size)
}
