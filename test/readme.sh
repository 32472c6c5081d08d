#!/bin/sh
# Adds the package to a new program, as a user would, and expects each of the README's examples to
# print what the README says. The program also has to pass `stet prove`, which proves some of the
# package's claims again, without the help of proofs/found, and two uses of its lemmas on shuffling.
set -e
package=$PWD
work=$(mktemp -d)
trap 'rm -rf "$work"' EXIT

# Prints the README's block number $2 in the language $1.
block() {
  awk -v fence="\`\`\`$1" -v wanted="$2" \
    '/^```/ { inside = ($0 == fence && ++seen == wanted); next } inside' "$package/README.md"
}

cd "$work"
mkdir src
cp "$package/package.stet" .
block stet 1 > src/main.stet
cat >> src/main.stet <<'END'

fn position(pixel: Pixel) -> dots.Point { dots.Point { x: F64(pixel.column), y: F64(pixel.row) } }

pub fn have_equal_loops(given: [Pixel], shuffled: [Pixel], limits: dots.Limits) -> Bool {
  proved require is_permutation(given, shuffled)

  claim if succeeds { result }

  proof dots.shuffling_keeps_curves(given, shuffled, position, limits)
  dots.join(given, position, limits).loops.size == dots.join(shuffled, position, limits).loops.size
}

pub fn have_equal_chains(given: [dots.Point], shuffled: [dots.Point], limits: dots.Limits) -> Bool {
  proved require is_permutation(given, shuffled)

  claim if succeeds { result }

  proof dots.shuffling_keeps_indexed_curves(given, shuffled, limits)
  dots.join_indexes(given, limits).chains.size == dots.join_indexes(shuffled, limits).chains.size
}
END
stet add "$package" local/dots
stet prove
for example in 1 2 3; do
  block stet $example > src/main.stet
  stet build --dev -o example
  ./example > printed
  block text $example | diff - printed
done
