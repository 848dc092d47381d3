#!/bin/sh
# The recorder shows what the source does. This checks the machine code: for inputs of one size, the
# built program has to run the same instructions and touch the same addresses, in the same order.
# That includes calls that are refused, each time for a different fault.
# Valgrind doesn't offer AVX-512, so addresses_avx512.sh covers that version.
set -e

if ! command -v valgrind > /dev/null; then
  echo "valgrind isn't installed" > "$SKIP_FILE"
  exit 0
fi

. test/support/addresses_setup.sh

# Prints a checksum of every address that the program runs, reads or writes.
trace() {
  input=$1
  shift
  valgrind --tool=lackey --trace-mem=yes --log-file="$work/log" "$work/program" "$@" \
    < "$work/$input" > "$work/$input.out"
  grep -v '^==' "$work/log" | cksum
}

for width in narrow wide keyed; do
  padding=$(trace padding $width)
  ties=$(trace ties $width)
  mixed=$(trace mixed $width)
  echo "$width traces: $padding, $ties, $mixed"
  test "$padding" = "$ties"
  test "$padding" = "$mixed"
  test "$(cksum < "$work/ties.out")" != "$(cksum < "$work/mixed.out")"
done

# Both kinds of leak have to be caught, or the comparisons above would show nothing.
for leak in sort index; do
  ties=$(trace ties $leak)
  mixed=$(trace mixed $leak)
  test "$ties" != "$mixed"
done
