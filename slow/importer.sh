#!/bin/sh
# Checks that a program that imports this package can prove that its calls never panic, and end.
# That proves the package's claims again, and can fail where `stet prove` here passes.
#
# It checks each of the programs below, or just those that you name, as in `slow/importer.sh parse`.
set -eu

package=$(cd "$(dirname "$0")/.." && pwd)
work=$(mktemp -d)
trap 'rm -rf "$work"' EXIT

# A cache can keep a proof through edits, though a new search wouldn't find it. So this starts with
# none, and each program gets its own copy of what `stet add` leaves.
mkdir "$work/new"
cd "$work/new"
export STET_CACHE="$work/new/cache"
stet new importer tool empty > /dev/null
cd importer
stet add "$package" docs/sectionrefs > /dev/null

wanted=$*
passed=
failed=

# `check NAME OUTPUT` reads a program, which has to pass its proofs and then print OUTPUT.
check() {
  case " ${wanted:-$1} " in *" $1 "*) ;; *) return ;; esac
  echo "importer: checking $1"

  cp -Rp "$work/new" "$work/$1"
  STET_CACHE="$work/$1/cache"
  cd "$work/$1/importer"
  cat > src/main.stet
  echo "$2" > "$work/expected"

  if stet prove src/main.stet && stet run > "$work/printed" && diff "$work/expected" "$work/printed"
  then passed="$passed $1"
  else failed="$failed $1"
  fi
}

check expand 8 <<'END'
import docs/sectionrefs { Level, Outline }

fn count_paths(outline: Outline, text: Str) -> Int {
  claim never panics
  claim terminates

  outline.expand(text).size
}

fn main() { Console.print("{count_paths(Outline([Level { style: :decimal }]), "1961–68")}") }
END

check parse 2 <<'END'
import docs/sectionrefs { Level, Outline }

fn count_references(outline: Outline, text: Str) -> Int {
  claim never panics
  claim terminates

  outline.parse(text).size
}

fn main() {
  Console.print("{count_references(Outline([Level { style: :decimal }]), "1961–68, 1970")}")
}
END

check compress '1–3 and 5' <<'END'
import docs/sectionrefs { Level, Outline, SectionPath }

fn cite(outline: Outline, parts: [SectionPath]) -> Text {
  claim never panics
  claim terminates

  outline.compress(parts)
}

fn main() { Console.print(cite(Outline([Level { style: :decimal }]), [[1], [2], [3], [5]])) }
END

check shorten '1–3 and 1–3' <<'END'
import docs/sectionrefs { Choice, Level, Outline }

fn shorten(outline: Outline, text: Str, choices: [Choice]) -> Text {
  claim never panics
  claim terminates

  outline.compress(outline.expand(text) + outline.paths_of(outline.parse_with(text, choices)))
}

fn main() { Console.print(shorten(Outline([Level { style: :decimal }]), "1, 2, 3", [])) }
END

check format 7 <<'END'
import docs/sectionrefs { Level, Outline }

fn cite(outline: Outline, path: [Int]) -> Text {
  claim never panics
  claim terminates

  outline.format(path)
}

fn main() { Console.print(cite(Outline([Level { style: :decimal }]), [7])) }
END

# Each of the package's public calls belongs here, with any value for each of its parameters.
check every_call '1–3, from 1' <<'END'
import docs/sectionrefs { Choice, Level, Outline, Reference, SectionPath }

data Request {
  levels: List<Level>,
  parts: List<SectionPath>,
  text: Text,
  choices: List<Choice> = [],
  references: List<Reference> = [],
  max_paths: Size = 10,
}

fn make_every_call(request: Request) -> Text {
  outline = Outline(request.levels).with_contents(request.parts)
  _ = outline.parse(request.text)
  _ = outline.parse_with(request.text, request.choices)
  _ = outline.paths_of(request.references, request.max_paths)
  first = outline.expand(request.text, request.max_paths).first() else return "nothing"
  "{outline.compress(request.parts)}, from {outline.format(first)}"
}

// The claims also cover writing each error's message.
fn answer(request: Request) -> Text {
  claim never panics
  claim terminates

  make_every_call(request) catch error { "{error}" }
}

fn main() {
  request = Request { levels: [Level { style: :decimal }], parts: [[1], [2], [3]], text: "1–2" }
  Console.print(answer(request))
}
END

echo "importer: passed:${passed:- none}; failed:${failed:- none}"
[ -n "$passed" ] && [ -z "$failed" ]
