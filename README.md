# oblivious

Sorts, compacts, expands and pads private records, with array accesses that depend only on public sizes. Someone who watches the memory learns how many slots there are, but not what's in them, which were marked or where they went.

Add it with `stet add DIR acme/oblivious`, and write `may reveal` below its entry in package.stet, which any package needs in order to be given secrets.

```stet
import acme/oblivious { Table }

fn main() {
  // Each record is two 64-bit words: an id and an income.
  var table = Table<2>()
  table.push([101, 52_000])
  table.push([102, 28_000])
  table.push([103, 19_000])

  // A table returns `secret` values, so the compiler won't let your code branch on them either.
  var qualifies: secret List<Bool> = []
  for position in 0..table.size {
    (_, record) = table.get(position)
    qualifies.push(record[1] <= 30_000)
  }

  table.compact(qualifies)  // 102, 103, padding
  table.sort_by(1)          // 103, 102, padding
  table.pad_to(4)           // 103, 102, padding, padding

  for position in 0..table.size {
    (is_record, record) = reveal table.get(position)
    Console.print(if is_record { "applicant {record[0]}" } else { "padding" })
  }
}
```

demo/main.stet is a longer example, which `stet build demo/main.stet -o tmp/demo && tmp/demo` runs.

## Calls
A `Table<words>` is a list of slots, each of which is padding or a record of `words` u64s. Padding has a flag of its own, so a record may hold any values. A table may have any length.

Records of up to 200 words are tested, and take no longer to build than those of eight. Some steps keep several groups of eight records on the stack, so somewhere above 30,000 words the compiler refuses the program.

| Call | What it does | Work |
|-|-|-|
| `push(record)` | Adds a record at the end. | 1 |
| `get(position)`, `set(position, record, is_record)` | Read or replace the slot at a public position. | 1 |
| `size`, `count()` | The number of slots, which is public, and of records, which is secret. | 1, n |
| `sort_by(word, order)` | Sorts by one word, unsigned, `:ascending` by default or `:descending`. Ties keep their order, and padding goes last. | n log² n |
| `compact(marks)` | Moves the marked records to the front, in order. The other slots become padding. | n log n |
| `expand(destinations, size)` | Makes the table `size` slots long, with slot i's record at `destinations[i]` and padding elsewhere. Fails unless the destinations increase and are below `size`. | n log n |
| `scatter(destinations, size)` | The same, for different destinations in any order. | n log² n |
| `pad_to(size)` | Makes the table `size` slots long, by adding or removing padding at the end. Fails if that would cut off a record. | n |
| `truncate(size)` | Drops the slots from `size` on, even records. | 1 |

There's one mark or destination for each slot, and those of padding are ignored. A call that fails changes nothing, and makes the same accesses as one that succeeds. **The failure itself reveals one bit.** If it's private whether the records fit, use `truncate`.

## Comparing traces
A `Table<2, Recorder>` keeps each of its reads and writes in `table.observer.accesses`, and `a.observer.first_difference(b.observer)` is none if two traces are identical. Compare tables that have had the same calls. The recorder sees the table, its scratch space and your marks or destinations. It doesn't see prefetches, or the allocator copy a small table that grows, and neither depends on private data. A trace takes far more memory than its table, so for a large one, write an `Observer` that hashes or counts the accesses. A table with no observer pays nothing for this.

## Speed
The sort is a bitonic network, and compaction makes one shift for each bit of the length. Expansion packs the records at the front, and then spreads them with the steps of one merge. They all work on eight slots at a time in vector registers, on one thread. A table is stored and worked on in blocks of at most 320 KB, which `Table<2>(block_bytes: n)` changes. Two blocks should fit in a core's cache.

Every call works in place. A slot takes 8 bytes more than its record, and a table keeps its memory when it's shortened. While they run, `scatter` needs another 8 bytes for each of the old slots, and `expand` needs 16. But after `compact` or `sort_by`, `expand` needs none and is several times faster, as long as the table has only been read, padded or truncated since.

These are bench/main.stet's times for records of three words, on one core of a shared EPYC with AVX-512. They vary by a third with the machine's load. With only AVX2, the sort takes about three times as long.

| Records | `sort_by` | `compact` | `expand` to twice the size | `scatter` to twice the size | std's sort, which isn't oblivious |
|-|-|-|-|-|-|
| 1 million | 47 ms | 9 ms | 34 ms | 63 ms | 38 ms |
| 30 million | 2.0 s | 0.36 s | 1.4 s | 3.2 s | 1.6 s |

bench/batch.stet takes a portal's applications through a whole batch of calls. That takes 1.25 s and 390 MB for 10 million records of three words, 0.64 s for 3 million of eight words, and 0.17 ms for 5,000 of three words. Work is done 64 slots at a time, so a smaller table costs nearly as much as one of 64.

## What's checked
- **By the compiler, for every input:** no branch, index, loop bound or recorded access in the source depends on a record, a mark, a destination or which slots are padding. The package's only `reveal` is of whether a call fails.
- **Proved,** for a sample width of record: `push` and `truncate` leave the right `size`, and `pad_to`, `expand` and `scatter` leave the size that was asked for, or the old one if they fail. `pad_to` never fails when it lengthens a table. `first_difference` finds the first difference between two traces, and is none only if they're identical.
- **Only tested:** what the slots hold after each call, and which calls are refused. That's compared with plain versions at every small length, on generated inputs, and in a build with up to two million records. A batch of ten million is compared with known checksums. The blocking is tested against a model cache.
- **Only tested:** that the machine code is oblivious too. test/addresses.sh compares every address that a build runs, reads and writes on different inputs. It covers the AVX2 code, and test/addresses_avx512.sh covers the AVX-512 code. Both include refused calls.
- **Checked at run time:** positions, word numbers, the number of marks or destinations, and the package's own indexes. A wrong one panics. All of those are public.

The package doesn't encrypt or wipe memory, and does nothing about power or speculation. Someone who can read the memory's contents, and not just watch its addresses, sees the records.
