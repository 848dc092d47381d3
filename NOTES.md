# Notes

## Open questions about the spec
- **What is public?** The spec says "public sizes". Here those are a table's number of slots, the width of its records, its block size, and which calls are made, with their sizes, positions, and the word and order to sort by. Records, marks, destinations, and which slots are padding are private. So a sort's trace shows which word it was by. Hiding that would take reading and writing every word while the ranks are set and undone.
- **May a trace depend on earlier calls?** `expand`'s does. It skips closing the gaps if `compact` or `sort_by` has been called since the last `push`, `set`, `expand` or `scatter`, even one that was refused. That shows nothing but which calls were made.
- **May a refusal reveal something?** Padding to too short a length, or spreading records to slots that clash, can only be seen from private data. Such a call fails, which reveals that one bit, since losing a record silently seemed worse. It makes the same array accesses as a call that succeeds, but leaves the old size. So if it asked for another size, later accesses show that it was refused. The alternative is a call that always takes the new size, drops the records that don't fit, and returns a secret verdict.
- **Is the sort stable?** The spec doesn't say, and a bitonic network isn't. This one is, so that applicants who tie stay in the order in which they applied.

## Rules that must always hold
1. Someone who watches the storage learns only public sizes: inputs with the same public sizes produce identical sequences of reads and writes.
2. Compaction keeps exactly the marked records, in their original order.
3. Sorting puts the records in order, and none is lost, repeated or mixed with another.
4. Expansion puts every record in the slot that was given for it, and padding in every other slot.
5. Padding is never mistaken for a real record, nor a record for padding, whatever the record holds.
6. Any length works, including zero and lengths that aren't powers of two.
7. A call that would lose a record by accident is refused, and changes no slot.

## Other rules
- Padding reads as a record of zeros, with `is_record` false. What `set` was given for it is dropped.
- `truncate` to more than a table's size does nothing.
- A refusal from `expand` or `scatter` doesn't say which destination was wrong, or how, since that's private.
- `expand` and `scatter` accept records with padding between them, and a new size that's smaller than the old one.
- The block size changes the order of the accesses, so only traces of tables with the same block size can be compared. It never changes a result.
- Every call runs on one thread, so that its accesses have one order.
- A trace's index counts 64-byte rows, each of which holds one word of eight slots. For marks and destinations, it counts items.
