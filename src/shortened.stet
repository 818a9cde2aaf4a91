// Gives a range's end the digits that it leaves out, as the 68 in "1961–68" does.

part of sectionrefs

type PlaceValue = Int where it >= 1

// The place value of the last digit that a range's end could have left out, which is 100 for the 68
// in "1961–68". It's none for any other item, and for an end that doesn't begin with plain digits.
fn missing_place(text: Str, link: Link) -> PlaceValue? {
  if link is not :range { return none }
  digits = words.split_digits(text).0.size
  if digits == 0 { return none }
  try 10.checked_pow(digits)
}

// Whether the end is at a level in digits where `start` has a digit at that place.
fn Outline.lacks_digits(self, item: Item, place: PlaceValue, start: [Int]) -> Bool {
  proved require @has_levels_for(item)

  @scheme.levels[item.level].style.uses_digits()
    and start.get(item.level) is some(number)
    and number >= place
}

// Whether the text begins with a range's end that has fewer digits than `start`, at a level it
// fits.
fn Outline.could_take_digits(self, text: Str, link: Link, start: [Int]) -> Bool {
  place = missing_place(text, link) else return false

  // Most ends are as long as any of the start's numbers, and needn't be scanned.
  start.any(number => number >= place)
    and syntax.scan_unlabeled_items(@scheme, text).any(item => @lacks_digits(item, place, start))
}

// The whole items that a shortened end may be. A second half repeats the whole number, and an end's
// depth isn't known until that's joined on.
fn Outline.whole_short_ends(
  self,
  scanned: [Item],
  text: Str,
  context: Context,
  place: PlaceValue,
) -> List<Item> {
  proved require missing_place(text, context.link) == place
  proved require every item in scanned {
    item.fits(@scheme, text) and item.has_leading_number(@scheme, text)
  }

  claim @are_wholes_of(result, scanned, text, context)
  claim every item in result {
    @is_whole(item, text, context.previous) or runs_backward(item, context)
  }

  start = context.previous
  lengthened = scanned.map(item => @lengthened(item, place, start))
  wholes = @whole_items(lengthened, text, context)
  items = wholes.map(item => @as_written_if_shallow(item, place, start))

  prove every i in 0..scanned.size {
    every k in 0..wholes.size {
      if @grows_into(lengthened[i], wholes[k], text) {
        @is_read_as(scanned[i], items[k], text, context)
          and (identical(items[k], wholes[k]) or runs_backward(items[k], context))
      }
    }
  } by {
    shortening_reads_item(self, scanned[i], wholes[k], text, context, place)
  }

  // An importer's proofs need these steps, as slow/importer.sh shows. They take each claim of
  // `whole_items` from the lengthened items to the scanned ones.
  proof {
    prove every whole in items {
      whole.fits(@scheme, text) and any item in scanned { @is_read_as(item, whole, text, context) }
    }

    prove every i in 0..scanned.size {
      if any whole in wholes { @grows_into(lengthened[i], whole, text) } {
        any whole in items { @is_read_as(scanned[i], whole, text, context) }
      }
    }

    prove every i in 0..scanned.size { lengthened[i].is_open() == scanned[i].is_open() }
    prove every i in 0..scanned.size {
      if gives_way(lengthened[i], lengthened) { gives_way(scanned[i], scanned) }
    }

    prove every i in 0..scanned.size {
      if @runs_into_repeat(lengthened[i], lengthened, text) {
        @runs_into_repeat(scanned[i], scanned, text)
      }
    }

    prove every k in 0..wholes.size {
      identical(items[k], wholes[k]) or runs_backward(items[k], context)
    }
  }

  items
}

// The item with the start's first digits in front of its own, unless that's too large for an Int.
fn Outline.lengthened(self, take item: Item, place: PlaceValue, start: [Int]) -> Item {
  proved require @scheme.has_numbers(item.level, item.numbers)
  claim @scheme.has_numbers(result.level, result.numbers)

  if not @lacks_digits(item, place, start) { return item }
  front = start[item.level] - start[item.level] % place
  if front.checked_add(item.numbers[0]) is some(whole) { item.numbers[0] = whole }
  item
}

// An end that's shallower than its start can't be shortened, so it gives those digits back.
fn Outline.as_written_if_shallow(self, take item: Item, place: PlaceValue, start: [Int]) -> Item {
  proved require @scheme.has_numbers(item.level, item.numbers)
  claim @scheme.has_numbers(result.level, result.numbers)

  if item.level + item.numbers.size >= start.size { return item }
  if @lacks_digits(item, place, start) { item.numbers[0] %= place }
  item
}

// `whole` is the scanned item with any second halves, and with the number that its first marker
// stands for. Its deeper markers are taken as written.
spec fn Outline.is_read_as(self, item: Item, whole: Item, text: Str, context: Context) -> Bool {
  opaque

  number = @first_number(item, whole.level + whole.numbers.size, text, context)
  whole.numbers[0] == number and @grows_into(item.with_first(whole.numbers[0]), whole, text)
}

// What an item's first marker stands for in a path of that depth. In a range's end that's at least
// as deep as its start, plain digits replace as many of the last digits of the start's number.
spec fn Outline.first_number(self, item: Item, depth: Int, text: Str, context: Context) -> Int {
  own = item.numbers[0]
  level = @scheme.levels.get(item.level) else return own
  start = context.previous.get(item.level) else return own
  digits = words.split_digits(text).0.size
  if context.link is not :range or depth < context.previous.size { return own }
  if digits == 0 or level.style is not :decimal | :two_digits { return own }
  if start < 10.power(digits) { return own }

  whole = start - start % 10.power(digits) + own
  if whole <= Int.max_value() { whole } else { own }
}

// The item is a range's end that comes before its start, so it's never cited.
spec fn runs_backward(item: Item, context: Context) -> Bool {
  context.link is :range
    and context.previous.get(item.level) is some(start)
    and item.numbers[0] < start
}
