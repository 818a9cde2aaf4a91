// Why lengthening every item, and then undoing that for the shallow ones, follows the rule.

part of sectionrefs

proof fn remainder_is_written(start: Int, place: Int, own: Int) {
  require start >= 0, 0 <= own < place
  claim (start - start % place + own) % place == own
  claim own % place == own
}

proof fn full_number_reads_item(
  outline: Outline,
  item: Item,
  whole: Item,
  text: Str,
  context: Context,
) {
  require text.size <= Size.max_items()
  require item.fits(outline.scheme, text), whole.fits(outline.scheme, text)
  require if missing_place(text, context.link) is some(place) {
    not outline.lacks_digits(item, place, context.previous)
  }

  claim if outline.grows_into(item, whole, text) { outline.is_read_as(item, whole, text, context) }
}

proof fn shortening_reads_item(
  outline: Outline,
  item: Item,
  whole: Item,
  text: Str,
  context: Context,
  place: PlaceValue,
) {
  require text.size <= Size.max_items()
  require item.fits(outline.scheme, text), item.has_leading_number(outline.scheme, text)
  require whole.fits(outline.scheme, text)
  require missing_place(text, context.link) == place

  spec meant = outline.as_written_if_shallow(whole, place, context.previous)

  claim if outline.grows_into(outline.lengthened(item, place, context.previous), whole, text) {
    outline.is_read_as(item, meant, text, context)
      and (identical(meant, whole) or runs_backward(meant, context))
  }

  if outline.lacks_digits(item, place, context.previous) {
    remainder_is_written(context.previous[item.level], place, item.numbers[0])
  }
}
