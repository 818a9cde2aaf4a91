// Writes paths as shorthand. It proposes spellings, shortest first, and lets the parser say which
// of them can only be read one way.

part of sectionrefs

// Two parts read better as "(a) and (b)".
const shortest_range = 3

// What's written for one reference, and the link before it.
data Entry { link: Link, text: Text }

// Writes a list that `expand` reads back as the same paths. It keeps their order and any repeats,
// so sort them first for the shortest text.
pub fn Outline.compress(self, parts: [SectionPath]) -> Text fails PathError {
  claim if succeeds { @expand(result, max_paths: parts.size) == parts }

  // A path is only blamed if it's at fault.
  claim if fails :outside_levels(path) { parts.has(path) and not @scheme.can_write(path) }
  claim if fails :no_such_part(path) { parts.has(path) and not @may_exist(path) }
  claim if fails :written_alike(path) { parts.has(path) }

  for path in parts {
    @check_levels(path)
    if not @may_exist(path) { fail :no_such_part(path) }
  }

  text = join_entries(@entries(parts))
  if not @reads_back(text, parts) { fail :no_clear_spelling }
  text
}

fn Outline.reads_back(self, text: Str, parts: [SectionPath]) -> Bool {
  expanded = @expand(text, max_paths: parts.size) catch _ { return false }
  expanded == parts
}

fn Outline.entries(self, parts: [SectionPath]) -> List<Entry> fails PathError {
  proved require every path in parts { @has_part(path) }
  claim if fails PathError(error) {
    error is :no_clear_spelling or (error is :written_alike(path) and parts.has(path))
  }

  var entries = List<Entry>(), previous: [Int] = [], rest = parts
  while not rest.is_empty() {
    decreases rest.size

    run = rest[..@run_size(rest)]
    rest = rest[run.size..]
    if @range_entry(run, previous) is some(range) {
      entries.push(range)
      previous = run[run.size - 1]
    } else {
      for path in run {
        entries.push(@entry(path, previous))
        previous = path
      }
    }
  }

  entries
}

// How many paths, from the first, are just what a range with both ends at one depth would cover.
fn Outline.run_size(self, parts: [SectionPath]) -> Int {
  require parts.size >= 1
  proved require every path in parts { @has_part(path) }
  claim 1 <= result <= parts.size

  first = parts[0]
  if @table_of_contents is some(known) {
    run = parts.common_prefix(known.onward(first, first.size))
    for last in reverse 1..run.size {
      if run[last].size == first.size { return last + 1 }
    }

    return 1
  }

  var size = 1
  while size < parts.size and paths.is_next_sibling(parts[size - 1], parts[size]) { size += 1 }
  size
}

// Returns none if the run is too short for a range, or has no spelling that's clear. A longer end
// may settle a start that a shorter one doesn't.
fn Outline.range_entry(self, run: [SectionPath], previous: [Int]) -> Entry? {
  proved require @can_precede(previous) and every path in run { @has_part(path) }

  if run.size < shortest_range { return none }
  first = run[0]
  last = run[run.size - 1]
  context = Context { link: :range, previous: first }
  for inherited in reverse 0..most_inherited(last, first) + 1 {
    end = @clear_text(last, inherited, context) else continue
    return @entry(first, previous, "–{end}") catch _ { continue }
  }

  none
}

// If the path starts a range, `tail` is the rest of that.
fn Outline.entry(self, path: [Int], previous: [Int], tail: Str = "") -> Entry fails PathError {
  proved require @has_part(path) and @can_precede(previous)
  claim if fails PathError(error) {
    error is :no_clear_spelling or (error is :written_alike(blamed) and blamed == path)
  }

  for link in [Link.comma, :semicolon] {
    if @spelling(path, previous, link) is some(text) { return Entry { link, text: text + tail } }
  }

  Entry { link: :semicolon, text: @told_apart(path, previous, tail) }
}

// Writes a path whose full text isn't clear by itself. A range's end may settle it, as in
// "4.2(i)–(iii)", or else a label, as in "paragraph 4.2(i)".
fn Outline.told_apart(self, path: [Int], previous: [Int], tail: Str) -> Text fails PathError {
  proved require @has_part(path) and @can_precede(previous)

  var texts: List<Text> = [@scheme.write_full(path)]
  for index, entry in reverse path {
    if entry != skipped and @scheme.levels[index].labels.first() is some(label) {
      texts.push("{label} {@scheme.write_bare(path, 0)}")
    }
  }

  // If it's a parent that's written like another part, that one can end at a comma within the path.
  texts += texts.map(text => text.replace(",", ""))

  position = Position { start: 0, context: Context { link: :semicolon, previous } }
  var is_flagged = false
  for text in texts {
    starts = @starts(text + tail, position) catch _ { continue }
    right_count = starts.count(start => start.path == path and start.span.end == text.size)
    if right_count == starts.size { return text + tail }
    if right_count > 0 { is_flagged = true }
  }

  fail if is_flagged { :written_alike(path) } else { :no_clear_spelling }
}

// The text with the fewest levels that can only mean this path, after that link.
fn Outline.spelling(self, path: [Int], previous: [Int], link: Link) -> Text? {
  proved require @has_part(path) and @can_precede(previous)

  context = Context { link, previous }
  for inherited in reverse 0..most_inherited(path, previous) + 1 {
    if @clear_text(path, inherited, context) is some(text) { return text }
  }

  none
}

// How many of a path's levels it could take from the previous one, counting skips below that.
fn most_inherited(path: [Int], previous: [Int]) -> Size {
  require path.size >= 1
  claim result < path.size

  paths.joined_at(previous, path.size - 1, []).common_prefix(path).size
}

// Writes a path without its first `inherited` levels, if that can mean nothing else. A range's end
// can only mean what runs forward from its start.
fn Outline.clear_text(self, path: [Int], inherited: Size, context: Context) -> Text? {
  proved require @has_part(path) and inherited < path.size and @can_precede(context.previous)

  if path[inherited] == skipped { return none }
  text = try @write_inheriting(path, inherited, context)
  var readings = @readings(text, Position { start: 0, context }) catch _ { return none }
  if context.link is :range {
    readings.retain(end => paths.comes_before(context.previous, end.path))
  }

  if readings.is_empty() or readings.any(reading => reading.path != path) { none } else { text }
}

// Writes a path without its first `inherited` levels, unless a person could misread that.
fn Outline.write_inheriting(self, path: [Int], inherited: Size, context: Context) -> Text? {
  proved require @has_part(path) and inherited < path.size and @can_precede(context.previous)

  levels = @scheme.levels
  level = levels[inherited]

  // After 4.2(a), "3(b)" looks like a part of section 3, even though the parser knows better.
  if level.is_joined_by_sign() and levels[..inherited].any(above => above.looks_like(level)) {
    return none
  }

  if not @needs_label(path, inherited, context.previous) {
    return @scheme.write_bare(path, inherited)
  }

  // Where a path can go on with a comma and a label, a new item mustn't begin with them.
  if context.link is :comma and levels[1..].any(below => below.is_labeled()) { return none }
  @scheme.write_labeled(path, inherited)
}

// A label isn't repeated while it's the last one in both paths, as in "Chapter 3, Section 2 and 7".
fn Outline.needs_label(self, path: [Int], inherited: Size, previous: [Int]) -> Bool {
  proved require @has_part(path) and inherited < path.size and @can_precede(previous)

  if not @scheme.levels[inherited].is_labeled() { return false }
  inherited >= previous.size
    or @has_label_below(path, inherited)
    or @has_label_below(previous, inherited)
}

fn Outline.has_label_below(self, path: [Int], level: Size) -> Bool {
  proved require path.size <= @scheme.levels.size

  any index in level + 1..path.size {
    path[index] != skipped and @scheme.levels[index].is_labeled()
  }
}

fn join_entries(entries: [Entry]) -> Text {
  var text = ""
  for index, entry in entries {
    if index > 0 { text.add(link_text(entry.link, index == entries.size - 1)) }
    text.add(entry.text)
  }

  text
}

table link_text(link: Link, is_last: Bool) -> Str {
  :semicolon | _     => "; "
  _          | true  => " and "
  _          | false => ", "
}
