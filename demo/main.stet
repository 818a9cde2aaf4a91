// Looks up a reference in a small lease. Pass your own as an argument, such as "4.2(e) to 5.1".

import sectionrefs { Citation, Level, Outline }

const sample = "4.2(a)–(c), (f) and 7"

fn lease() -> Outline {
  outline = Outline([
    Level { style: :decimal, labels: ["Section", "Sections", "§"] },
    Level { style: :decimal, notation: :dot },
    Level { style: :lower_letter, notation: :parentheses, labels: ["paragraph"] },
  ])

  // A table of contents can itself be written in shorthand.
  outline.with_contents(outline.expand("1–3; 4.1; 4.2(a)–(c), (e), (f); 4.3; 5.1; 5.2; 7"))
}

fn describe(outline: Outline, text: Str, citation: Citation) -> Text {
  meanings = ([citation.path] + citation.alternatives).map(path => outline.format(path))
  doubt = if citation.rests_on_guess { ", going by an earlier guess" } else { "" }
  "{text[citation.span.start..citation.span.end]} means {meanings.join(" or ")}{doubt}"
}

fn report(text: Str) -> Text {
  outline = lease()
  references = outline.parse(text)

  var lines = List<Text>()
  for reference in references {
    lines.push(describe(outline, text, reference.first))
    if reference.last is some(last) {
      lines.push("{describe(outline, text, last)}, ending a range")
    }
  }

  parts = outline.paths_of(references)
  lines.push("Parts: {parts.map(path => outline.format(path)).join(" ")}")
  lines.push("Shorthand: {outline.compress(parts)}")
  lines.join("\n")
}

fn main() {
  text = Env.args().map(argument => argument.utf8_lossy()).join(" ")
  Console.print(report(if text.is_empty() { sample } else { text }))
}

expect report(sample) == """
  4.2(a) means 4.2(a)
  (c) means 4.2(c), ending a range
  (f) means 4.2(f)
  7 means 7
  Parts: 4.2(a) 4.2(b) 4.2(c) 4.2(f) 7
  Shorthand: 4.2(a)–(c), (f) and 7
  """

expect report("4.1, 2, (a)").contains("(a) means 4.2(a), going by an earlier guess")
