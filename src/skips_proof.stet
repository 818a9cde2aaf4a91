// Why a list that was read has no skip where it mustn't.

part of sectionrefs

proof fn list_has_sound_skips(
  outline: Outline,
  text: Str,
  references: [Reference],
  chosen: ChosenPaths,
) {
  require text.size <= Size.max_items()
  require outline.is_list_of(text, references, chosen), has_due_marks(references, chosen)
  claim outline.has_sound_skips(references)

  prove every i in 0..references.size {
    outline.is_soundly_cited(references[i].first)
      and outline.is_soundly_cited(references[i].last else references[i].first)
  } by {
    if position_of(text, references.get(i - 1), references[i].first) is some(position) {
      reference_has_sound_skips(
        outline,
        text,
        position,
        references[i],
        ends_certain(references.get(i - 1)),
        chosen,
      )
    }
  }
}

// Each alternative is a reading, which fits the levels, and a chosen citation has none.
proof fn reference_has_sound_skips(
  outline: Outline,
  text: Str,
  position: Position,
  reference: Reference,
  follows_certain: Bool,
  chosen: ChosenPaths,
) {
  require text.size <= Size.max_items()
  require outline.is_reference_at(text, position, reference, chosen),
    reference.has_due_marks(follows_certain, chosen)
  claim outline.is_soundly_cited(reference.first)
  claim outline.is_soundly_cited(reference.last else reference.first)
}
