#!/bin/sh
# Watches the addresses of the AVX-512 code for totals and matches.
WIDTH=keyed exec test/addresses_avx512.sh
