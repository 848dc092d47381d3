#!/bin/sh
# Checks placing in large tables.
exec test/support/run_optimized.sh tests/programs/large_placing.stet
