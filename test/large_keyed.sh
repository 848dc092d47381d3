#!/bin/sh
# Checks large totals and matches in an optimized build, with each width of vector that this
# processor has.
set -e

work=$(mktemp -d)
trap 'rm -rf "$work"' EXIT

stet build tests/programs/large_keyed.stet -o "$work/widest"
"$work/widest"

stet build tests/programs/large_keyed.stet --no-avx512 -o "$work/narrower"
"$work/narrower"
