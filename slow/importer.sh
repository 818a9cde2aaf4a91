#!/bin/sh
# Checks that a program that imports this package can prove that its calls never panic, and end.
# That proves the package's claims again, and can fail where `stet prove` here passes.
set -eu

package=$(cd "$(dirname "$0")/.." && pwd)
work=$(mktemp -d)
trap 'rm -rf "$work"' EXIT

mkdir "$work/package"
cp -r "$package/package.stet" "$package/sectionrefs.stet" "$package/src" "$work/package"
stet new "$work/importer" tool empty
cd "$work/importer"
stet add "$work/package" docs/sectionrefs

cat > src/main.stet <<'END'
import docs/sectionrefs { Choice, Level, Outline }

fn shorten(outline: Outline, text: Str, choices: [Choice]) -> Text {
  claim never panics
  claim terminates

  outline.compress(outline.expand(text) + outline.paths_of(outline.parse_with(text, choices)))
}

fn main() { Console.print(shorten(Outline([Level { style: :decimal }]), "1, 2, 3", [])) }
END

stet prove src/main.stet
