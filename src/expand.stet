// Turns references into the parts that they cover.

part of sectionrefs

// A few bytes such as "1–9999999999" could otherwise ask for all of the caller's memory.
pub const default_max_paths = 1_000_000

// Every part that a text names, in the text's order, with its ranges expanded. A list of paths has
// no room for a flag, so this refuses a marker that `parse` would flag.
pub fn Outline.expand(self, text: Str, max_paths: Size = default_max_paths) -> List<SectionPath>
    fails TextError {
  claim if succeeds {
    every reference in @parse(text) { not reference.is_flagged() }
  }

  claim if succeeds { result == @covered_by_all(@parse(text)) }
  claim if succeeds {
    every path in result { @scheme.skips_only_optional(path) }
  }

  claim if succeeds { result.size <= max_paths }

  // It refuses a text that parses only for a flag, or as `paths_of` would.
  claim if @parse(text) returns parsed and fails {
    any reference in parsed { reference.is_flagged() } or not @can_expand_all(parsed, max_paths)
  }

  references = @parse(text)
  for reference in references {
    check_unflagged(reference.first)
    check_unflagged(reference.end())
  }

  @paths_of(references, max_paths)
}

fn check_unflagged(citation: Citation) fails TextError {
  if not citation.alternatives.is_empty() {
    fail TextError {
      problem: :ambiguous([citation.path] + citation.alternatives),
      span: citation.span,
    }
  }
}

// Every part that the references cover, going by each citation's `path`, whether or not it's
// flagged. To choose one of its alternatives, get the references from `parse_with`.
pub fn Outline.paths_of(
  self,
  references: [Reference],
  max_paths: Size = default_max_paths,
) -> List<SectionPath> fails TextError {
  claim succeeds == @can_expand_all(references, max_paths)
  claim if succeeds { result == @covered_by_all(references) }
  claim if succeeds {
    every path in result { @scheme.skips_only_optional(path) }
  }

  claim if succeeds { result.size <= max_paths }

  var found = List<SectionPath>()
  for index, reference in references {
    invariant found == @covered_by_all(references[..index]) and found.size <= max_paths

    @check_citation(reference.first)
    if reference.last is some(last) { @check_citation(last) }
    @add_parts(edit found, reference, max_paths) catch problem {
      fail TextError { problem, span: reference.span }
    }
  }

  found
}

// The caller may have changed a citation, or parsed it with another outline.
fn Outline.check_citation(self, citation: Citation) fails TextError {
  span = citation.span
  if not @scheme.can_write(citation.path) { fail TextError { problem: :unreadable, span } }
  if not @may_exist(citation.path) { fail TextError { problem: :no_such_part, span } }
}

fn Outline.add_parts(self, edit found: List<SectionPath>, reference: Reference, max_paths: Size)
    fails Problem {
  proved require @has_part(reference.first.path) and @has_part(reference.end().path)
  claim if succeeds { found == old found + @covered_by(reference) }
  claim succeeds
    == (@can_expand(reference) and old found.size + @covered_by(reference).size <= max_paths)

  first = reference.first.path
  last = reference.end().path
  if reference.last is not none and not paths.comes_before(first, last) { fail :backward_range }

  room = max_paths - found.size
  if @table_of_contents is some(known) {
    parts = known.between(first, last)
    if parts.size > room { fail :too_many_paths(max_paths) }
    found.extend(parts)
  } else {
    // Nothing says where one parent's parts stop, so only siblings can be counted.
    if paths.above(first) != paths.above(last) { fail :needs_contents }
    if paths.number(last) - paths.number(first) >= room { fail :too_many_paths(max_paths) }
    for number in paths.number(first)..=paths.number(last) {
      found.push(paths.above(first) + [number])
    }
  }
}

spec fn Reference.is_flagged(self) -> Bool {
  @first.alternatives.size > 0 or (@last is some(last) and last.alternatives.size > 0)
}

spec fn Reference.last_path(self) -> [Int] {
  if @last is some(last) { last.path } else { @first.path }
}

spec fn Outline.can_expand_all(self, references: [Reference], max_paths: Size) -> Bool {
  every reference in references { @can_expand(reference) }
    and @covered_by_all(references).size <= max_paths
}

// Both ends are parts, and a range runs forward. With no table of contents, they're siblings.
spec fn Outline.can_expand(self, reference: Reference) -> Bool {
  (first, last) = (reference.first.path, reference.last_path())
  @has_part(first)
    and @has_part(last)
    and (reference.last is none or paths.comes_before(first, last))
    and (@table_of_contents is not none or paths.are_siblings(first, last))
}

spec fn Outline.covered_by_all(self, references: [Reference]) -> [SectionPath] {
  references.flat_map(reference => @covered_by(reference))
}

// The parts that one reference expands to. The claims of `between` say that those are exactly the
// ones that exist, in order.
spec fn Outline.covered_by(self, reference: Reference) -> [SectionPath] {
  claim every path in result { @scheme.skips_only_optional(path) }

  // A single part stands for itself alone.
  claim if @can_expand(reference) and reference.last is none { result == [reference.first.path] }

  (first, last) = (reference.first.path, reference.last_path())
  if not @can_expand(reference) { return [] }
  if @table_of_contents is some(known) { return known.between(first, last) }
  paths.siblings(first, last[last.size - 1])
}
