# Reviews

## 2027-01-08, at 297da15: no bug found

### What was tried
- **Results.** About 23,000 random runs of 14 steps, mixing every call, all agreed with a plain list. They had records of 1, 4, 5, 7, 8 and 17 words, tables from empty to hundreds of thousands of slots, and block sizes from 0 to 2^56 bytes. They included many ties, extreme values, sums that overflow, keys of up to three words, full tables, spreads to a smaller size, and refused calls. Shorter runs agreed in JavaScript and with AVX turned off, and records of 30,000 words ran too.
- **Traces.** At 5 words, each run was made twice with different private data, and the traces had the same hash.
- **Machine code.** Four different inputs ran, read and wrote the same addresses in each of these: plain and `--min` builds with AVX2 (1, 3, 4, 8, 16 and 40 words), AVX turned off (those up to 16), a `--dev` build (1), and an importer's release with AVX2 (1, 3 and 4) and AVX-512 (3). Totals and matches did too, in all but the last, where they weren't run. arm64 and Wasm weren't tried.
- **Secrets.** A caller can't print or compare a table, print or index by the number from `place`, or branch on a match's marks, without `reveal`. `trace` shows no slot.
- **Time.** With four million slots, no block size made a call more than about four times slower than the default does.

### Gaps for the owner to decide
Both are already named in README.md.

1. **Placing until `place` is refused reveals the exact number of records.** Each call reveals one bit, but the bits add up. With 97, 98 and 100 records in 100 slots, a caller that stopped at the first refusal placed 3, 2 and 0 records, and left traces of 1,288, 1,208 and 1,048 accesses. It had no `reveal` of its own, so the compiler gave no warning. README.md's way with an extra slot gave 1,512 accesses for all three, but it drops a record that doesn't fit, and only the secret slot number says so. Is a visible refusal what you want for a full table? That's the open question in NOTES.md.
2. **A JavaScript build isn't protected.** It builds and runs, with just a note from the compiler. A rough timing of `compact` showed no clear leak, which doesn't rule one out. Is a warning enough?

## 2027-01-08, at 2389f01: no bug found
This review looked where the one above didn't.

### What was tried
- **arm64 and Wasm.** An importer made every call, including refused spreads and totals and matches in every way, at 1, 2, 4, 7, 9 and 33 words. Four different inputs gave x86-64's answers, with the same branches and addresses as each other. A planted leak was caught on both. These were plain builds. arm64 ran in a small emulator, and Wasm was watched at its own instructions, so neither a real Arm processor nor an engine's machine code was tried.
- **Releases.** That importer's release passed at those widths and at 8, some with a `Recorder` or an observer of its own. The four inputs had the same addresses with AVX2, and at 4 words with AVX-512, now including totals and matches. So did a build that was optimized from a profile of nothing but ties.
- **Known answers.** Sorts, compactions, spreads, totals and matches were right at two lengths for every multiple of 64 up to 33,280, with six block sizes and five patterns of marks, such as only the last record, or all but the first. They were right at 140 million slots too. Sorts, compactions and spreads were also right at 70 million with the smallest block, at 190 million in one block of over 4 GB, and at 17 million in Wasm.
- **Other callers.** Tables worked in tasks, on several cores at once, and behind a Python export. Records of 100,000 words ran on x86-64. The 30,000 that README.md names need 13 MiB of stack, so a Wasm build refuses them, and from Python each call raises an exception. 1,500 words worked in both.
- **Memory and time.** With eight million slots and the default block size, each sort, spread, total and match took the memory that README.md says. Growing or shrinking a slot at a time stayed cheap, as did reusing a large table that had been cut to ten slots.
- **Messages.** In a `--dev` build, the messages for wrong arguments and a refused `scatter` showed no record or destination.

### Gaps for the owner to decide
1. **The first gap above isn't only about `place`.** The refusals of `pad_to` and `expand` add up in the same way, and can show who qualified. Of the incomes 52, 18, 64, 29, 90, 11, 75 and 41, those up to 30 were secretly marked. After `compact`, shortening with `pad_to` until it was refused printed the count, 3. With the unmarked slots made padding, giving `expand` a destination of -1 for each slot in turn printed slots 1, 3 and 5. The caller had no `reveal`. The second takes intent, but the first could be written by someone who just wants the shortest table that fits. README.md says that a failure reveals one bit. Should it also warn against retrying after one?
2. **With a large block size, `expand` can double a table's memory,** even on the path where README.md says that it needs none. With 1,048,640 records of three words and `block_bytes` of 32 MiB, sorting and then expanding to the same size took the peak from 42 MB to 75 MB. With 8,388,672 records and 256 MiB, it went from 335 MB to 604 MB. That's about one more block, so it's negligible at the default size, and README.md advises against blocks this large. Is that worth a sentence there?
