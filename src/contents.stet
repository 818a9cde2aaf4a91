// A table of contents: the parts that a document really has.

import ./paths { SectionPath, comes_before }

pub type Contents {
  parts: Set<SectionPath>,
  // `layers[depth]` is the whole document in order, cut into parts of that depth. A shallower part
  // with no subparts stands for itself. Any range is then a slice of one layer.
  layers: List<List<SectionPath>>,
}

// The paths may come in any order, and each implies its parents.
pub fn Contents.new(listed: [SectionPath], level_count: Size) -> Contents {
  parents = parents_of(listed)
  parts = Set.of(listed).union(parents)
  in_order = parts.keys().sorted()
  layers = List.filled_by(level_count + 1, depth => layer(in_order, parents, depth))
  Contents { parts, layers }
}

fn parents_of(listed: [SectionPath]) -> Set<SectionPath> {
  var parents = Set<SectionPath>()
  for path in listed {
    for depth in 1..path.size { parents.add(path[..depth]) }
  }

  parents
}

fn layer(in_order: [SectionPath], parents: Set<SectionPath>, depth: Int) -> List<SectionPath> {
  in_order.filter(path => path.size == depth or (path.size < depth and not parents.has(path)))
}

pub fn Contents.has(self, path: [Int]) -> Bool { @parts.has(path) }

// The parts from the start of `first` to the end of `last`, at the depth of the deeper one.
pub fn Contents.between(self, first: [Int], last: [Int]) -> [SectionPath] {
  from self

  parts = @onward(first, max(first.size, last.size))
  parts[..parts.partition_point(path => not comes_before(last, path))]
}

// The parts at one depth, from the start of `first` to the end of the document.
pub fn Contents.onward(self, first: [Int], depth: Int) -> [SectionPath] {
  from self

  parts = @layers[depth]
  parts[parts.partition_point(path => comes_before(path, first))..]
}
