#!/bin/sh
# The same check as addresses.sh, of the AVX-512 code. It steps through the program on the real
# processor, which is slow, so the inputs run side by side, and it only takes one width of record.
set -e

width=${WIDTH:-narrow}

skip() {
  echo "$1" > "${SKIP_FILE:-/dev/stderr}"
  exit 0
}

grep -qs avx512vl /proc/cpuinfo || skip "this processor doesn't have AVX-512"
for tool in python3 objdump; do
  command -v $tool > /dev/null || skip "$tool isn't installed"
done

. test/support/addresses_setup.sh

trace() {
  input=$1
  shift
  python3 tests/programs/single_step.py "$work/$input.trace" "$work/program" "$@" \
    < "$work/$input" > "$work/$input.out"
}

trace padding index || test $? != 77 || skip "this machine doesn't let one process trace another"

# Both kinds of leak have to be caught, or the comparisons below would show nothing.
for leak in sort index; do
  trace ties $leak
  trace mixed $leak
  test "$(cat "$work/ties.trace")" != "$(cat "$work/mixed.trace")"
done

runs=
for input in padding ties mixed; do
  trace $input "$width" &
  runs="$runs $!"
done

for run in $runs; do wait $run; done

cat "$work/padding.trace"
cmp "$work/padding.trace" "$work/ties.trace"
cmp "$work/padding.trace" "$work/mixed.trace"
test "$(cksum < "$work/ties.out")" != "$(cksum < "$work/mixed.out")"

# It has to be the AVX-512 version that ran.
read -r _ _ wide_instructions < "$work/mixed.trace"
test "$wide_instructions" -gt 100000
