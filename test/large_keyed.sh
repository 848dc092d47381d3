#!/bin/sh
# Checks large totals and matches.
exec test/support/run_optimized.sh tests/programs/large_keyed.stet
