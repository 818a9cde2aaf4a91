// A table of contents: the parts that a document really has.

import ./paths { SectionPath, comes_before, ends_before, ends_in_number, is_inside, skipped }

pub type Contents {
  parts: Set<SectionPath>,
  // `layers[depth]` is the whole document in order, cut into parts of that depth. A shallower part
  // with no subparts stands for itself, and so does the first part below a skip at that depth. Any
  // range is then a slice of one layer.
  layers: List<List<SectionPath>>,
  // `endings[level]` has each part's numbers from that level down, for the levels below the top.
  endings: List<Set<List<Int>>>,
  // The largest number at each level.
  largest_numbers: List<Int>,
}
  claim every depth, layer in @layers { is_layer(layer, @parts, depth) }
  claim has_all_parents(@parts)

spec fn has_all_parents(parts: Set<SectionPath>) -> Bool {
  opaque

  every path in parts {
    ends_in_number(path)
      and every depth in 1..path.size { path[depth - 1] == skipped or parts.has(path[..depth]) }
  }
}

spec fn is_layer(layer: [SectionPath], parts: Set<SectionPath>, depth: Int) -> Bool {
  is_in_order(layer)
    and every path: SectionPath { layer.has(path) == belongs_at(parts, path, depth) }
}

// Each part ends before the next begins, so none is repeated or inside another.
pub spec fn is_in_order(parts: [SectionPath]) -> Bool {
  every j in 0..parts.size {
    every i in 0..j { ends_before(parts[i], parts[j]) }
  }
}

spec fn belongs_at(parts: Set<SectionPath>, path: SectionPath, depth: Int) -> Bool {
  parts.has(path)
    and if path.size < depth { not has_subparts(parts, path) } else { is_first_from(path, depth) }
}

// The part is at that depth, or skips each level from there down to its own.
spec fn is_first_from(path: [Int], depth: Int) -> Bool {
  path.size == depth
    or (1 <= depth < path.size
      and every level in depth - 1..path.size - 1 { path[level] == skipped })
}

spec fn has_subparts(parts: Set<SectionPath>, path: SectionPath) -> Bool {
  any other in parts { is_inside(other, path) }
}

// The parent of 7(a) is 7, and there's no part between them.
pub spec fn is_parent(listed: [SectionPath], path: SectionPath) -> Bool {
  ends_in_number(path) and any other in listed { is_inside(other, path) }
}

// The paths may come in any order, and each implies its parents.
pub fn Contents.new(listed: [SectionPath], level_count: Size) -> Contents {
  proved require every path in listed { ends_in_number(path) }
  claim every path: SectionPath {
    result.has(path) == (listed.has(path) or is_parent(listed, path))
  }

  claim result.level_count() == level_count

  parents = parents_of(listed)
  parts = Set.of(listed).union(parents)

  prove every path in parts { parents.has(path) == has_subparts(parts, path) }
  in_order = sorted(parts)
  var layers = List<List<SectionPath>>()
  for depth in 0..level_count + 1 {
    layer = cut(in_order, parents, depth)
    prove every path: SectionPath { layer.has(path) == belongs_at(parts, path, depth) }
    prove is_layer(layer, parts, depth) by { sorted_layer_is_in_order(layer, parts, depth) }
    layers.push(layer)
  }

  endings = List.filled_by(level_count, level => endings_from(in_order, level))
  largest_numbers = List.filled_by(level_count, level => paths.largest_at(listed, level))
  Contents { parts, layers, endings, largest_numbers }
}

fn endings_from(parts: [SectionPath], level: Size) -> Set<List<Int>> {
  var endings = Set<List<Int>>()
  for path in parts {
    if 0 < level < path.size and not endings.has(path[level..]) { endings.add(path[level..]) }
  }

  endings
}

fn parents_of(listed: [SectionPath]) -> Set<SectionPath> {
  claim every path: SectionPath { result.has(path) == is_parent(listed, path) }

  var parents = Set<SectionPath>()
  for index, child in listed {
    for depth in 1..child.size {
      invariant every path: SectionPath {
        parents.has(path)
          == (is_parent(listed[..index], path)
            or (path.size < depth and ends_in_number(path) and is_inside(child, path)))
      }

      if child[depth - 1] != skipped { parents.add(child[..depth]) }
    }
  }

  parents
}

spec fn is_ascending(parts: [SectionPath]) -> Bool {
  every j in 0..parts.size {
    every i in 0..j { parts[i] < parts[j] }
  }
}

// No part of a layer is inside another, so each that sorts before another also ends before it.
proof fn sorted_layer_is_in_order(layer: [SectionPath], parts: Set<SectionPath>, depth: Int) {
  require is_ascending(layer), every path in layer { belongs_at(parts, path, depth) }
  require every path in parts { ends_in_number(path) }
  claim is_in_order(layer)
}

fn sorted(parts: Set<SectionPath>) -> List<SectionPath> {
  claim is_ascending(result)
  claim every path: SectionPath { result.has(path) == parts.has(path) }

  parts.keys().sorted()
}

fn cut(in_order: [SectionPath], parents: Set<SectionPath>, depth: Int) -> List<SectionPath> {
  claim if is_ascending(in_order) { is_ascending(result) }

  in_order.filter(path => if path.size < depth {
    not parents.has(path)
  } else {
    is_cut_at(path, depth)
  })
}

fn is_cut_at(path: [Int], depth: Int) -> Bool {
  claim result == is_first_from(path, depth)

  if not 1 <= depth < path.size { return path.size == depth }
  paths.above(path)[depth - 1..].all(entry => entry == skipped)
}

pub spec fn Contents.level_count(self) -> Int { @layers.size - 1 }

pub fn Contents.has(self, path: [Int]) -> Bool { @parts.has(path) }

// Whether some part has just these numbers from that level down, whatever it has above them.
pub fn Contents.has_ending(self, level: Size, numbers: [Int]) -> Bool {
  if level == 0 { return @has(numbers) }
  @endings.get(level) is some(endings) and endings.has(numbers)
}

// The largest number that a part has at that level, or a skip if none has one.
pub fn Contents.largest(self, level: Size) -> Int { @largest_numbers.get(level) else skipped }

// The parts from the start of `first` to the end of `last`, at the depth of the deeper one.
pub fn Contents.between(self, first: [Int], last: [Int]) -> [SectionPath] {
  from self
  proved require max(first.size, last.size) <= @level_count()
  claim is_in_order(result)
  claim every path: SectionPath {
    result.has(path)
      == (belongs_at(@parts, path, max(first.size, last.size))
        and not comes_before(path, first)
        and not comes_before(last, path))
  }

  // Nothing is left out. Since the parts are in order, nothing is covered twice either.
  claim every leaf in @parts {
    if first.size >= 1 and not has_subparts(@parts, leaf) and is_between(first, leaf, last) {
      any path in result { leaf.starts_with(path) }
    }
  } by {
    if first.size >= 1 and not has_subparts(@parts, leaf) {
      leaf_is_in_layer(@parts, leaf, max(first.size, last.size))
    }
  }

  // No part that's listed takes in anything outside the range.
  claim every path in result {
    if @has(first) and @has(last) { lies_between(first, path, last) }
  } by {
    overlap_lies_between(first, path, last)
  }

  claim if @has(first) and first == last { result.size == 1 and result[0] == first }

  parts = @onward(first, max(first.size, last.size))
  parts[..parts.partition_point(path => not comes_before(last, path))]
}

// The path is one of the two ends, inside one, or after the first and ahead of the last.
spec fn is_between(first: [Int], path: [Int], last: [Int]) -> Bool {
  (path.starts_with(first) or ends_before(first, path))
    and (path.starts_with(last) or ends_before(path, last))
}

// The same goes for all that the part could hold.
spec fn lies_between(first: [Int], path: [Int], last: [Int]) -> Bool {
  every inner: SectionPath {
    if inner.starts_with(path) { is_between(first, inner, last) }
  }
}

// A part that overlaps a range can only stick out of it by holding one of its ends.
proof fn overlap_lies_between(first: [Int], path: [Int], last: [Int]) {
  claim if not (ends_before(path, first) or ends_before(last, path)) {
    is_inside(first, path) or is_inside(last, path) or lies_between(first, path, last)
  }

  prove first < path or path < first or first == path
  prove last < path or path < last or last == path
}

// At any depth, a part with no subparts is listed itself, or else one of its parents is.
proof fn leaf_is_in_layer(parts: Set<SectionPath>, leaf: SectionPath, depth: Int) {
  require has_all_parents(parts), parts.has(leaf), not has_subparts(parts, leaf), depth >= 1
  claim any size in 1..=leaf.size { belongs_at(parts, leaf[..size], depth) }
}

// The parts at one depth, from the start of `first` to the end of the document.
pub fn Contents.onward(self, first: [Int], depth: Size) -> [SectionPath] {
  from self
  proved require depth <= @level_count()
  claim if @has(first) and depth == first.size { result.size >= 1 and result[0] == first }
  claim is_in_order(result)
  claim every path: SectionPath {
    result.has(path) == (belongs_at(@parts, path, depth) and not comes_before(path, first))
  }

  parts = @layers[depth]
  parts[parts.partition_point(path => comes_before(path, first))..]
}
