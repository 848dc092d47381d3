# Notes

## Open questions about the spec
None.

## Rules that must always hold
1. Someone who watches the storage learns only what's public: tables with the same public sizes that have had the same calls leave identical traces. So no trace shows which keys are equal, whether a sum overflowed, or whether a placed record fit.
2. A refusal to pad, expand or scatter is the only thing that the package itself reveals. Nothing private makes any other call fail, and every private answer is `secret`.
3. A call that would lose a record by accident is refused, and changes no slot.
4. Padding is never mistaken for a real record, nor a record for padding, whatever the record holds.
5. Any length works, including zero and lengths that aren't powers of two.
6. Compaction keeps exactly the marked records, in their original order.
7. Sorting puts the records in order, and none is lost, repeated or mixed with another.
8. Expansion puts every record in the slot that was given for it, and padding in every other slot.
9. A combined value comes from exactly the records with that key, each counted once, and never from padding or another key. A sum never wraps.
10. Matching loses and moves no record in either table.
11. `place` says true exactly when it stored the record. That takes just the lowest free slot, whose number is returned, and every other record stays in its slot, unchanged.
12. Expanding or scattering takes at most one block more than the table's slots and the scratch space that README.md lists.

## Other rules
- `truncate` to more than a table's size does nothing.
- `expand` and `scatter` accept records with padding between them, and a new size that's smaller than the old one.
- A refusal from `expand` or `scatter` doesn't say which destination was wrong, or how, since that's private.
- A key may name a word more than once, and a match may fill several words from the same word of the second table.
- A count that a match fills in has to name a word that the second table has, though its values make no difference.
- The block size changes the order of the accesses, but never a result. A match's scratch space has the first table's block size.
- A trace's index counts 64-byte rows, each of which holds one word of eight slots. For marks and destinations, it counts items.
- The marks that a total or a match works out appear in a trace as `:argument`.
