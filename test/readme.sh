#!/bin/sh
# Adds the package to a new program, as a user would, and expects the README's example to print
# what the README says. That program also has to pass `stet prove`, which proves some of the
# package's claims again, without the help of proofs/found.
set -e
package=$PWD
work=$(mktemp -d)
trap 'rm -rf "$work"' EXIT

block() { awk -v fence="\`\`\`$1" '/^```/ { inside = ($0 == fence); next } inside' "$package/README.md"; }

cd "$work"
mkdir src
cp "$package/package.stet" .
block stet > src/main.stet
stet add "$package" local/dots
stet prove
stet build --dev -o example
./example > printed
block text | diff - printed
