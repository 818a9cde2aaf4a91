// Runs one random test on each kind of document, with its own share of the draws. The kinds in
// one test share its time, so `stet test --thorough` only gives each of them 200 seeds. That's why
// one seed draws many documents.

import random { Rng }
import ./documents {
  Document, lookalike_document, nested_list, random_document, random_list, rhyming_document,
  shortened_list, skipping_document, stepped_list, varied_document,
}

pub type DocumentKind = random | lookalike | mostly_lookalike | skipping | rhyming | varied
pub type ListKind = random | nested | shortened | stepped

// For one seed, this draws that many `documents`. Each gets that many `rounds` of the `lists`.
pub data Draw { kind: DocumentKind, documents: Int, lists: List<ListKind>, rounds: Int }

// Each document, with its lists.
pub fn Draw.samples(self, edit rng: Rng) -> List<(Document, List<Text>)> {
  var samples = List<(Document, List<Text>)>()
  for _ in 0..@documents {
    document = draw_document(edit rng, @kind)
    var texts = List<Text>()
    for _ in 0..@rounds {
      for kind in @lists { texts.push(draw_list(edit rng, kind, document)) }
    }

    samples.push((document, texts))
  }

  samples
}

fn draw_document(edit rng: Rng, kind: DocumentKind) -> Document {
  match kind {
    :random => random_document(edit rng)
    :lookalike => lookalike_document(edit rng)
    :mostly_lookalike if rng.below(4) == 0 => random_document(edit rng)
    :mostly_lookalike => lookalike_document(edit rng)
    :skipping => skipping_document(edit rng)
    :rhyming => rhyming_document(edit rng)
    :varied => varied_document(edit rng)
  }
}

fn draw_list(edit rng: Rng, kind: ListKind, document: Document) -> Text {
  match kind {
    :random => random_list(edit rng, document)
    :nested => nested_list(edit rng, document)
    :shortened => shortened_list(edit rng, document)
    :stepped => stepped_list(edit rng, document)
  }
}
