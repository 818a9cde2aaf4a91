// Writes paths as shorthand. It proposes spellings, shortest first, and lets the parser say which
// of them can only be read one way.

part of sectionrefs

// Two parts read better as "(a) and (b)".
const shortest_range = 3

// What's written for one reference, and the link before it.
data Entry { link: Link, text: Text }

// Writes a list that `expand` reads back as the same paths. It keeps their order and any repeats,
// so sort them first for the shortest text.
pub fn Outline.compress(self, parts: [SectionPath]) -> Text fails PathError {
  claim if succeeds { @expand(result, max_paths: parts.size) == parts }

  // A path is only blamed if it's at fault.
  claim if fails :outside_levels(path) { parts.has(path) and not @scheme.can_write(path) }
  claim if fails :no_such_part(path) { parts.has(path) and not @may_exist(path) }

  for path in parts {
    @check_levels(path)
    if not @may_exist(path) { fail :no_such_part(path) }
  }

  text = join_entries(@entries(parts))
  if not @reads_back(text, parts) { fail :no_clear_spelling }
  text
}

fn Outline.reads_back(self, text: Str, parts: [SectionPath]) -> Bool {
  expanded = @expand(text, max_paths: parts.size) catch _ { return false }
  expanded == parts
}

fn Outline.entries(self, parts: [SectionPath]) -> List<Entry> {
  proved require every path in parts { @has_part(path) }

  var entries = List<Entry>(), previous: [Int] = [], rest = parts
  while not rest.is_empty() {
    decreases rest.size

    run = rest[..@run_size(rest)]
    rest = rest[run.size..]
    if @range_end(run) is some(end) {
      start = @entry(run[0], previous)
      entries.push(Entry { ..start, text: "{start.text}–{end}" })
      previous = run[run.size - 1]
    } else {
      for path in run {
        entries.push(@entry(path, previous))
        previous = path
      }
    }
  }

  entries
}

// How many paths, from the first, are just what a range with both ends at one depth would cover.
fn Outline.run_size(self, parts: [SectionPath]) -> Int {
  require parts.size >= 1
  proved require every path in parts { @has_part(path) }
  claim 1 <= result <= parts.size

  first = parts[0]
  if @table_of_contents is some(known) {
    run = parts.common_prefix(known.onward(first, first.size))
    for last in reverse 1..run.size {
      if run[last].size == first.size { return last + 1 }
    }

    return 1
  }

  var size = 1
  while size < parts.size and paths.is_next_sibling(parts[size - 1], parts[size]) { size += 1 }
  size
}

// Returns none if the run is too short for a range, or its end has no spelling that's clear.
fn Outline.range_end(self, run: [SectionPath]) -> Text? {
  proved require every path in run { @has_part(path) }

  if run.size < shortest_range { return none }
  @spelling(run[run.size - 1], run[0], :range)
}

fn Outline.entry(self, path: [Int], previous: [Int]) -> Entry {
  proved require @has_part(path) and @can_precede(previous)

  if @spelling(path, previous, :comma) is some(text) { return Entry { link: :comma, text } }
  text = @spelling(path, previous, :semicolon) else fail PathError.no_clear_spelling
  Entry { link: :semicolon, text }
}

// The text with the fewest levels that can only mean this path, after that link.
fn Outline.spelling(self, path: [Int], previous: [Int], link: Link) -> Text? {
  proved require @has_part(path) and @can_precede(previous)

  context = Context { start: 0, link, previous }
  for inherited in reverse 0..paths.above(path).common_prefix(previous).size + 1 {
    text = @shortened(path, inherited, context) else continue
    readings = @readings(text, context) catch _ { continue }
    if readings.all(reading => reading.path == path) { return text }
  }

  none
}

// Writes a path without its first `inherited` levels, unless a person could misread that.
fn Outline.shortened(self, path: [Int], inherited: Size, context: Context) -> Text? {
  proved require @has_part(path) and inherited < path.size and @can_precede(context.previous)

  levels = @scheme.levels
  level = levels[inherited]

  // After 4.2(a), "3(b)" looks like a part of section 3, even though the parser knows better.
  if level.has_separator() and levels[..inherited].any(above => above.looks_like(level)) {
    return none
  }

  if not @needs_label(path, inherited, context.previous) {
    return @scheme.write_bare(path, inherited)
  }

  // Where a path can go on with a comma and a label, a new item mustn't begin with them.
  if context.link is :comma and levels[1..].any(below => below.is_labeled()) { return none }
  @scheme.write_labeled(path, inherited)
}

// A label isn't repeated while it's the last one in both paths, as in "Chapter 3, Section 2 and 7".
fn Outline.needs_label(self, path: [Int], inherited: Size, previous: [Int]) -> Bool {
  proved require @has_part(path) and inherited < path.size and @can_precede(previous)

  below = @scheme.levels[inherited + 1..max(path.size, previous.size)]
  @scheme.levels[inherited].is_labeled()
    and (inherited == previous.size or below.any(level => level.is_labeled()))
}

fn join_entries(entries: [Entry]) -> Text {
  var text = ""
  for index, entry in entries {
    if index > 0 { text.add(link_text(entry.link, index == entries.size - 1)) }
    text.add(entry.text)
  }

  text
}

table link_text(link: Link, is_last: Bool) -> Str {
  :semicolon | _     => "; "
  _          | true  => " and "
  _          | false => ", "
}
