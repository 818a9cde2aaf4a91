// Expands shorthand references such as "4.2(a)–(c), (f) and 7" into full paths, and compresses
// paths back into shorthand.

pub module

// A panic would end the caller's program, and the text may come from anyone.
must not panic
must terminate

import ./src/contents { Contents }
import ./src/paths
import ./src/scheme { Scheme }
import ./src/style
import ./src/syntax { Item }
import ./src/words { Link }

part src/parse
part src/readings
part src/conventions
part src/endings
part src/repeats
part src/shortened
part src/shortened_proof
part src/route
part src/choices
part src/marks
part src/marks_proof
part src/rivals
part src/overruns
part src/rules
part src/skips_proof
part src/expand
part src/compress

pub type Level = scheme.Level
pub type LevelError = scheme.LevelError
pub type Notation = scheme.Notation
pub type SectionPath = paths.SectionPath
pub type Style = style.Style

// A path's entry for an optional level that it skips, as in [7, skipped, 1] for 7(a).
pub const skipped = paths.skipped

// How one document numbers its parts, and which parts it has, if that's known.
pub type Outline { scheme: Scheme, table_of_contents: Contents? = none }
  claim if @table_of_contents is some(known) { known.level_count() == @scheme.levels.size }
  claim if @table_of_contents is some(known) {
    every path: SectionPath {
      if known.has(path) { @scheme.skips_only_optional(path) }
    }
  }

// What's wrong with a path that the caller gave.
pub type PathError =
  | outside_levels(SectionPath)
  | no_such_part(SectionPath)
  // `compress` found no text for this path that couldn't also mean another part. That takes an
  // optional level.
  | written_alike(SectionPath)
  // `compress` found no text that reads back, for some other reason. No input is known to cause
  // this, and one that did would be a bug in this package.
  | no_clear_spelling

pub PathError is Shown {
  fn text(self) -> Text {
    match self {
      :outside_levels(path) => "the path {path} doesn't fit the outline's levels"
      :no_such_part(path) => "the path {path} isn't in the table of contents"
      :written_alike(path) =>
        "the path {path} can't be told apart from another that's written alike"
      :no_clear_spelling => "no text was found that reads back as these paths, which is a bug"
    }
  }
}

// The levels go from the top down.
pub fn Outline.new(levels: [Level]) -> Outline fails LevelError {
  Outline { scheme: Scheme.new(levels) }
}

// The same levels with a table of contents, in place of any earlier one. Its paths may come in any
// order, and each implies its parents.
pub fn Outline.with_contents(self, parts: [SectionPath]) -> Outline fails PathError {
  claim succeeds == every path in parts { @scheme.can_write(path) }
  claim if succeeds { identical(result.scheme, @scheme) }
  claim if succeeds {
    every path: SectionPath {
      result.may_exist(path) == (parts.has(path) or contents.is_parent(parts, path))
    }
  }

  for path in parts { @check_levels(path) }
  Outline { scheme: @scheme, table_of_contents: Contents.new(parts, @scheme.levels.size) }
}

// Writes one path in full, as in "4.2(c)".
pub fn Outline.format(self, path: [Int]) -> Text fails PathError {
  @check_levels(path)
  @scheme.write_full(path)
}

fn Outline.check_levels(self, path: [Int]) fails PathError {
  if not @scheme.can_write(path) { fail :outside_levels(copy path) }
}

fn Outline.may_exist(self, path: [Int]) -> Bool {
  if @table_of_contents is some(known) { known.has(path) } else { true }
}

spec fn Outline.has_part(self, path: [Int]) -> Bool { @scheme.can_write(path) and @may_exist(path) }

// What comes before an item is a path, or nothing at the start of a list.
spec fn Outline.can_precede(self, previous: [Int]) -> Bool {
  previous.size == 0 or @scheme.can_write(previous)
}
