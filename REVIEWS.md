# Reviews

## 2027-01-08, at 297da15: no bug found

### What was tried
- **Results.** About 23,000 random runs of 14 steps, mixing every call, all agreed with a plain list. They had records of 1, 4, 5, 7, 8 and 17 words, tables from empty to hundreds of thousands of slots, and block sizes from 0 to 2^56 bytes. They included many ties, extreme values, sums that overflow, keys of up to three words, full tables, spreads to a smaller size, and refused calls. Shorter runs agreed in JavaScript and with AVX turned off, and records of 30,000 words ran too.
- **Traces.** At 5 words, each run was made twice with different private data, and the traces had the same hash.
- **Machine code.** Four different inputs ran, read and wrote the same addresses in each of these: plain and `--min` builds with AVX2 (1, 3, 4, 8, 16 and 40 words), AVX turned off (those up to 16), a `--dev` build (1), and an importer's release with AVX2 (1, 3 and 4) and AVX-512 (3). Totals and matches did too, in all but the last, where they weren't run. arm64 and Wasm weren't tried.
- **Secrets.** A caller can't print or compare a table, print or index by the number from `place`, or branch on a match's marks, without `reveal`. `trace` shows no slot.
- **Time.** With four million slots, no block size made a call more than about four times slower than the default does.

### Gaps for the owner to decide
Both are already named in README.md.

1. **Placing until `place` is refused reveals the exact number of records.** Each call reveals one bit, but the bits add up. With 97, 98 and 100 records in 100 slots, a caller that stopped at the first refusal placed 3, 2 and 0 records, and left traces of 1,288, 1,208 and 1,048 accesses. It had no `reveal` of its own, so the compiler gave no warning. README.md's way with an extra slot gave 1,512 accesses for all three, but it drops a record that doesn't fit, and only the secret slot number says so. Is a visible refusal what you want for a full table? That's the open question in NOTES.md.
2. **A JavaScript build isn't protected.** It builds and runs, with just a note from the compiler. A rough timing of `compact` showed no clear leak, which doesn't rule one out. Is a warning enough?
