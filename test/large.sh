#!/bin/sh
# Checks sorting, compacting and spreading large tables.
set -e

. test/support/run_optimized.sh
run_optimized tests/programs/large.stet
