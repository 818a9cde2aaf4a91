// Searches for a way through a list when the likeliest readings lead nowhere. In "3:1, 5, 30", the
// 5 is a verse if there's no chapter 30.

part of sectionrefs

// The readings to prefer, at most one for each item. It only decides which of an item's readings is
// the `path`, so no claim of `parse` depends on the search.
type Route = Set<Citation>

// The search takes a step for each byte of the text, and this many more. Where many levels look
// alike, a short list has millions of routes. The spaces around a comma mustn't decide whether it
// gives up, so they always count as one byte.
const spare_steps = 10_000

// `before` is the position of the step that led here, among those that were taken.
data Step { reading: Citation, ends_range: Bool, before: Int? }

// The route that gets furthest into the text and obeys the choices, trying likelier readings first.
// It fails if a choice is what stops that route.
fn Outline.longest_route(self, text: Str, chosen: ChosenPaths) -> Route fails TextError {
  claim if fails TextError(error) { error.span.is_in(text) }

  first = first_position(text) else return Route()
  var pending = @steps_at(text, first, chosen, none), taken = List<Step>(), seen = Set<Citation>()
  var barred = List<Span>()
  for _ in 0..syntax.evenly_spaced_size(text) + spare_steps {
    invariant every waiting in pending { @can_go_on_from(text, waiting.reading) }
    invariant every span in barred { span.is_in(text) }

    step = pending.pop() else break
    if not seen.add(step.reading) { continue }
    if not step.reading.obeys(chosen) {
      barred.push(step.reading.span)
      continue
    }

    taken.push(step)

    next = position_after(text, step.reading) else break
    if step.ends_range and next.context.link is :range { continue }
    pending += @steps_at(text, next, chosen, taken.size - 1)
  }

  reached = taken.map(step => step.reading.span.end).max() else 0
  if barred.first_where(span => span.start >= reached) is some(span) {
    fail TextError { problem: :bad_choice, span }
  }

  route_to_furthest(taken)
}

spec fn Outline.can_go_on_from(self, text: Str, reading: Citation) -> Bool {
  reading.span.is_in(text) and @scheme.can_write(reading.path)
}

// A step for each reading of the next item, with the likeliest last.
fn Outline.steps_at(
  self,
  text: Str,
  position: Position,
  chosen: ChosenPaths,
  before: Int?,
) -> List<Step> {
  proved require @can_read_at(text, position)
  claim every step in result { @can_go_on_from(text, step.reading) }

  // A start that its range's end rules out isn't a reading to choose.
  ends_range = position.context.link is :range
  is_chosen_start = chosen.has(position.start) and not ends_range
  readings = (if is_chosen_start {
    @starts(text, position)
  } else {
    @readings(text, position)
  }) catch _ {
    return []
  }

  readings
    .filter(
      reading => not ends_range or paths.comes_before(position.context.previous, reading.path)
    )
    .sorted_by(reading => @rank(position.context, reading.path))
    .reversed()
    .map(reading => Step { reading, ends_range, before })
}

fn route_to_furthest(taken: [Step]) -> Route {
  var route = Route()
  var wanted: Int? = taken.find_min_by(step => -step.reading.span.end)
  for index, step in reverse taken {
    if wanted != index { continue }
    route.add(step.reading)
    wanted = step.before
  }

  route
}
