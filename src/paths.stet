// Paths, and their order in a document.

// A part's number at each level, from the top down. 4.2(c) is [4, 2, 3]. `<` puts paths in the
// document's order, with a part just ahead of its subparts.
pub type SectionPath = List<Int>

// The entry for a level that a path skips, so 7(a) is [7, skipped, 1]. No numeral is negative, so
// that sorts after 7 and ahead of 7.0.
pub const skipped = -1

pub spec fn ends_in_number(path: [Int]) -> Bool {
  path.size >= 1 and path[path.size - 1] != skipped
}

// The entries above a part's own. They end in a skip if its parent is more than one level up.
pub fn above(path: [Int]) -> [Int] {
  require path.size >= 1

  path[..path.size - 1]
}

// The path's entries above `level`, with a skip for each that it doesn't reach.
pub spec fn cut_or_padded(path: [Int], level: Size) -> [Int] {
  if level <= path.size {
    path[..level]
  } else {
    path + range_list(path.size, level).map(_ => skipped)
  }
}

// The path that has `numbers` from `level` down, and takes what's above them from this one.
pub fn joined_at(path: [Int], level: Size, numbers: [Int]) -> SectionPath {
  claim result == cut_or_padded(path, level) + numbers

  var joined = SectionPath()
  joined.reserve(level + numbers.size)
  joined.extend(path.first_items(level))
  joined.grow_to(level, skipped)
  joined.extend(numbers)
  joined
}

// A part's own number, among its siblings.
pub fn number(path: [Int]) -> Int {
  require path.size >= 1

  path[path.size - 1]
}

// The largest number that any of the paths has at that level, or a skip if there's none.
pub fn largest_at(list: [SectionPath], level: Size) -> Int {
  var largest = skipped
  for path in list {
    if level < path.size { largest = max(largest, path[level]) }
  }

  largest
}

pub fn is_next_sibling(path: [Int], next: [Int]) -> Bool {
  require path.size >= 1 and next.size >= 1

  above(path) == above(next) and number(path).checked_add(1) == number(next)
}

pub spec fn are_siblings(one: [Int], other: [Int]) -> Bool {
  one.size >= 1 and one.size == other.size and one[..one.size - 1] == other[..one.size - 1]
}

// A part and its later siblings, up to the one with that number.
pub spec fn siblings(first: SectionPath, last_number: Int) -> [SectionPath] {
  level = first.size - 1
  if level < 0 { return [] }
  range_list(first[level], last_number + 1).map(own => first.with_item_at(level, own))
}

pub spec fn is_inside(path: [Int], outer: [Int]) -> Bool {
  outer.size < path.size and path[..outer.size] == outer
}

// Whether one part ends before another begins, which it doesn't if it holds the other.
pub spec fn ends_before(earlier: [Int], later: [Int]) -> Bool {
  any level in 0..min(earlier.size, later.size) {
    earlier[..level] == later[..level] and earlier[level] < later[level]
  }
}

pub fn comes_before(earlier: [Int], later: [Int]) -> Bool {
  claim result == ends_before(earlier, later)

  earlier < later and not later.starts_with(earlier)
}

expect comes_before([4, 2, 9], [4, 3]) and comes_before([4], [5, 0])

expect not comes_before([4], [4, 2])
  and not comes_before([4, 2], [4])
  and not comes_before([4], [4])
