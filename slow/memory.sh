#!/bin/sh
# Checks that expanding or scattering takes at most one block more than its slots and its scratch
# space. The measurements depend on the machine, so run it by hand, from the project's folder. It
# takes a few minutes.
set -e

work=$(mktemp -d)
trap 'rm -rf "$work"' EXIT
stet build tests/programs/memory.stet -o "$work/memory"

failures=0

# Takes the table's origin, its old and new sizes, and its block size in MiB.
check() {
  for call in expand_packed expand scatter; do
    "$work/memory" $call "$1" "$2" "$3" $(($4 * 1024 * 1024)) || failures=$((failures + 1))
  done
}

check pushed 1048640 1048640 32
check pushed 8388672 8388672 256
check padded 1000000 1048577 32

# Tables that end early or late in their first block or a later one keep their size, grow a little,
# or grow just into another block.
block=1048576
for origin in pushed padded copied; do
  for size in $((block / 4 + 64)) $((block / 2 + 64)) $((block - 64)) $((block + 64)) \
    $((2 * block - 64)) $((4 * block + 64)); do
    for new_size in $size $((size + 64)) $(((size / block + 1) * block + 1)); do
      check $origin $size $new_size 32
    done
  done
done

echo "$failures took too much memory"
test $failures = 0
