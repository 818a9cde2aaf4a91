// Gives a range's end the digits that it leaves out, as the 68 in "1961–68" does.

part of sectionrefs

// How many plain digits a range's end begins with. It's 0 for any other item.
fn end_digits(text: Str, link: Link) -> Size {
  if link is :range { words.split_digits(text).0.size } else { 0 }
}

// The place value of the last digit that an end could take from `start`, such as 100 in "1961–68".
// It's none if there's no digit to take. `digits` is how many the end begins with.
fn Outline.missing_place(self, item: Item, digits: Size, start: [Int]) -> Int? {
  require @has_levels_for(item)

  if digits == 0 or not @scheme.levels[item.level].style.uses_digits() { return none }
  place = try 10.checked_pow(digits)
  if (try start.get(item.level)) >= place { place } else { none }
}

// Whether the text begins with a range's end that has fewer digits than `start`, at a level it
// fits.
fn Outline.could_take_digits(self, text: Str, link: Link, start: [Int]) -> Bool {
  digits = end_digits(text, link)
  digits > 0 and syntax.scan_items(@scheme, text).any(item => @lacks_digits(item, digits, start))
}

fn Outline.lacks_digits(self, item: Item, digits: Size, start: [Int]) -> Bool {
  require @has_levels_for(item)

  @missing_place(item, digits, start) is not none
}

// The item with the start's first digits in front of its own, unless that's too large for an Int.
fn Outline.lengthened(self, take item: Item, digits: Size, start: [Int]) -> Item {
  require @has_levels_for(item)

  place = @missing_place(item, digits, start) else return item
  front = start[item.level] / place * place
  if front.checked_add(item.numbers[0]) is some(whole) { item.numbers[0] = whole }
  item
}

// An end that's shallower than its start can't be shortened, so it gives those digits back.
fn Outline.as_written_if_shallow(self, take item: Item, digits: Size, start: [Int]) -> Item {
  require @has_levels_for(item)

  if item.level + item.numbers.size >= start.size { return item }
  if @missing_place(item, digits, start) is some(place) { item.numbers[0] %= place }
  item
}
