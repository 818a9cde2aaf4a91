// A comma may end a path, or go on with it. These try it on random paths, and only ask the slow
// model which texts can't be read at all.

import random
import sectionrefs { Outline }
import ./documents { Document, pick, random_document, random_item }
import ./model { can_be_read, has_repeat }
import ./shown { paths_in }

test "a part isn't lost for being listed in front of another full path" (seed: u64) {
  var rng = random.new(seed)
  for _ in 0..5 {
    document = random_document(edit rng)
    Document { levels, outline, parts, .. } = document
    for part in parts {
      (first, second) = (copy part[..1 + rng.below(part.size)], pick(edit rng, parts))
      written = random_item(edit rng, levels, second, 0, true)

      // Not every label can stand in front of a full path.
      if paths_in(outline, written) != paths_in(outline, outline.format(second)) { continue }

      // A labeled level lasts, so the second path may be taken for a part that isn't there.
      text = "{outline.format(first)}, {written}"
      if levels[first.size - 1].is_labeled() and not can_be_read(document, text, [], "; ") {
        continue
      }

      // With a deeper level's label, a subpart takes the part's place.
      has_deeper_label = levels[first.size..].any(
        level => level.labels.any(label => written.starts_with("{label} "))
      )
      meant = if has_deeper_label and second.starts_with(first) { second } else { first }

      cited = outline.parse(text)[0].first
      expect cited.path == meant or cited.alternatives.has(meant)
    }
  }
}

test "a path is only split at a comma if what follows can restate its levels" (seed: u64) {
  var rng = random.new(seed)
  for _ in 0..5 {
    document = random_document(edit rng)
    Document { levels, parts, .. } = document
    outline = Outline(levels)
    for path in parts.filter(part => part.size > 1) {
      cut = 1 + rng.below(path.size - 1)
      label = levels[cut].labels.first() else continue
      markers = random_item(edit rng, levels, path, cut, false)
      text = "{outline.format(path[..cut])}, {label} {markers}"

      // Markers that happen to repeat the part mean a shallower one, which the rest may not follow.
      if has_repeat(document, text)
          and not can_be_read(Document { ..document, has_contents: false }, text, [], "; ") {
        continue
      }

      references = outline.parse(text)
      if references[0].first.path == path[..cut] {
        next = references[1].first
        expect next.inherited < cut or not next.alternatives.is_empty()
      }
    }
  }
}
