# Notes

## Open questions about the spec
None.

## Rules that must always hold
1. Someone who watches the storage learns only public sizes: inputs with the same public sizes produce identical sequences of reads and writes.
2. Compaction keeps exactly the marked records, in their original order.
3. Sorting puts the records in order, and none is lost, repeated or mixed with another.
4. Expansion puts every record in the slot that was given for it, and padding in every other slot.
5. Padding is never mistaken for a real record, nor a record for padding, whatever the record holds.
6. Any length works, including zero and lengths that aren't powers of two.
7. A call that would lose a record by accident is refused, and changes no slot.
8. A combined value comes from exactly the records with that key, each counted once, and never from padding or another key.
9. No trace, of a total, a match or a later call, shows which keys are equal, how many groups or matches there are, or whether a sum overflowed.
10. Matching loses and moves no record in either table.
11. Nothing private makes a total or a match fail. A sum past 2^64 - 1 gives 2^64 - 1.
12. Placing a record leaves every record that was in the table in its slot, unchanged.
13. `place` says true exactly when it stored the record. That record takes exactly one slot: the lowest that was free, whose number is returned.
14. Tables that have had the same calls leave the same trace when records are placed in them, however many of those fit. A caller can't learn from placing whether a table was full, except by revealing it.
15. A refusal to pad, expand or scatter is the only thing that the package itself reveals.
16. Expanding or scattering takes at most one block more than the table's slots and the scratch space that README.md lists.

## Other rules
- What's public is a table's number of slots, the width of its records, its block size, and which calls are made, with their sizes, their positions, the word and order to sort by, and the word numbers and ways of combining of a total or a match. Records, marks, destinations, and which slots are padding are private.
- Both values that `place` returns are `secret`, since they show which slots were padding. No trace shows either, of that call or a later one.
- A trace may depend on which calls came before. `expand` skips closing the gaps if `compact`, `sort_by` or `total_by` has been called since the last `push`, `set`, `expand` or `scatter`, even one that was refused. `place` makes no difference to that, and nor does `match_by`, in either table.
- A refusal of `pad_to`, `expand` or `scatter` shows. A refused call makes the same array accesses as one that succeeds, but it fails, and keeps the old size, which later accesses show. Those answers add up over calls, and nothing stops or warns a caller who retries.
- The sort is stable, so applicants who tie stay in the order in which they applied.
- Dropped records needn't be wiped from memory.
- A key may name a word more than once, and a match may fill several words from the same word of the second table.
- A count that a match fills in has to name a word that the second table has, though its values make no difference.
- In a match, the first table's observer sees every access, with the second table's as `:second_table`. The second table's own observer sees just the reads of that table, as `:table`.
- The marks that a total or a match works out appear in a trace as `:argument`. A match's scratch space has the first table's block size.
- Padding reads as a record of zeros, with `is_record` false. What `set` was given for it is dropped.
- `truncate` to more than a table's size does nothing.
- A refusal from `expand` or `scatter` doesn't say which destination was wrong, or how, since that's private.
- `expand` and `scatter` accept records with padding between them, and a new size that's smaller than the old one.
- The block size changes the order of the accesses, so only traces of tables with the same block size can be compared. It never changes a result.
- Every call runs on one thread, so that its accesses have one order.
- A trace's index counts 64-byte rows, each of which holds one word of eight slots. For marks and destinations, it counts items.
