#!/bin/sh
# Checks sorting, compacting and spreading large tables.
exec test/support/run_optimized.sh tests/programs/large.stet
