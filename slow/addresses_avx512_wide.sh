#!/bin/sh
# Watches the addresses of the AVX-512 code for wide records. Run it from the project's folder.
WIDTH=wide exec test/addresses_avx512.sh
