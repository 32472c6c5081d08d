#!/bin/sh
# Adds the package to a new program, as a user would, and expects each of the README's examples to
# print what the README says. The program also has to pass `stet prove`, which proves some of the
# package's claims again, without the help of proofs/found.
set -e
package=$PWD
work=$(mktemp -d)
trap 'rm -rf "$work"' EXIT

# Prints the README's block number $2 in the language $1.
block() {
  awk -v fence="\`\`\`$1" -v wanted="$2" \
    '/^```/ { inside = ($0 == fence && ++seen == wanted); next } inside' "$package/README.md"
}

cd "$work"
mkdir src
cp "$package/package.stet" .
block stet 1 > src/main.stet
stet add "$package" local/dots
stet prove
for example in 1 2 3; do
  block stet $example > src/main.stet
  stet build --dev -o example
  ./example > printed
  block text $example | diff - printed
done
