#!/bin/sh
# Runs README.md's programs as they're shown, apart from the scope that an importer gives the package.
set -e

mkdir -p tmp
work=$(mktemp -d tmp/readme_XXXXXX)
trap 'rm -rf "$work"' EXIT

# Runs the nth program.
run() {
  awk -v wanted="$1" '/^```/ { inside = /stet/ && ++seen == wanted; next } inside' README.md |
    sed 's|acme/oblivious|oblivious|' > "$work/main.stet"
  stet build "$work/main.stet" --dev -o "$work/main"
  "$work/main" > "$work/printed"
}

run 1
printf 'applicant 103\napplicant 102\npadding\npadding\n' | diff - "$work/printed"

run 2
echo 'all fit' | diff - "$work/printed"

run 3
sed -n 's/^It prints `\(.*\)`\.$/\1/p' README.md | diff - "$work/printed"
