#!/bin/sh
# Checks large totals and matches.
set -e

. test/support/run_optimized.sh
run_optimized tests/programs/large_keyed.stet
