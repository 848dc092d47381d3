#!/bin/sh
# Checks placing in large tables in an optimized build, with each width of vector that this
# processor has.
set -e

work=$(mktemp -d)
trap 'rm -rf "$work"' EXIT

stet build tests/programs/large_placing.stet -o "$work/widest"
"$work/widest"

stet build tests/programs/large_placing.stet --no-avx512 -o "$work/narrower"
"$work/narrower"
