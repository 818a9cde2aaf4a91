// A hyphen may separate two levels, or be a range's dash. These try it on random lists.

import random
import sectionrefs { Citation }
import ./documents { pick, random_document, random_list }
import ./shown { meanings, paths_in }

test "it doesn't matter which hyphen a list is typed with" (seed: u64) {
  var rng = random.new(seed)
  document = random_document(edit rng)
  for _ in 0..8 {
    text = random_list(edit rng, document)
    typeset = text.replace("-", pick(edit rng, ["\u{2010}", "\u{2011}"]))
    expect paths_in(document.outline, typeset) == paths_in(document.outline, text)
  }
}

fn has_nested_readings(citation: Citation) -> Bool {
  paths = meanings(citation)
  paths.any(outer => paths.count(path => path.starts_with(outer)) > 1)
}

test "a hyphen that's read as a dash means just what a dash does" (seed: u64) {
  var rng = random.new(seed)
  for _ in 0..5 {
    document = random_document(edit rng)
    for _ in 0..20 {
      text = random_list(edit rng, document).replace("–", "-")
      references = document.outline.parse(text) catch _ { continue }
      for reference in references {
        // After a comma that's flagged as perhaps ending a path, a hyphen may be either.
        ends = [reference.first, reference.last else reference.first]
        if text.contains(",") and ends.any(has_nested_readings) { break }

        after = text[reference.first.span.end..].strip_prefix("-") else continue
        dashed = "{text[..reference.first.span.end]}–{after}"
        expect paths_in(document.outline, text) == paths_in(document.outline, dashed)
      }
    }
  }
}
