#!/bin/sh
# Runs README.md's programs as they're shown, and checks that each prints what the page says.
set -e

mkdir -p tmp
work=$(mktemp -d tmp/readme_XXXXXX)
trap 'rm -rf "$work"' EXIT

# Takes a language and a number, n, and prints the page's nth block in that language.
block() {
  awk -v language="$1" -v wanted="$2" \
    '/^```/ { inside = $0 ~ language && ++seen == wanted; next } inside' README.md
}

for number in 1 2 3; do
  block stet $number > "$work/main.stet"
  stet build "$work/main.stet" --dev -o "$work/main"
  "$work/main" > "$work/printed"
  block text $number | diff - "$work/printed"
done
