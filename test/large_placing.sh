#!/bin/sh
# Checks placing in large tables.
set -e

. test/support/run_optimized.sh
run_optimized tests/programs/large_placing.stet
