# The scripts for large tables source this.

work=$(mktemp -d)
trap 'rm -rf "$work"' EXIT

# Runs a program in an optimized build, with each width of vector that this processor has.
run_optimized() {
  stet build "$1" -o "$work/widest"
  "$work/widest"

  stet build "$1" --no-avx512 -o "$work/narrower"
  "$work/narrower"
}
