#!/bin/sh
# Runs the benchmark's batch, which has up to ten million records. The checksums are those that the
# package gave before it was tuned.
set -e

work=$(mktemp -d)
trap 'rm -rf "$work"' EXIT

stet build bench/batch.stet -o "$work/batch"
"$work/batch" > "$work/checksums"
diff - "$work/checksums" <<END
10,000,019 of three words: checksum 17741949316007428524
3,000,017 of eight words: checksum 9537451257331865453
500 times about 5,000 of three words: checksum 14516664060374432792
END
