# oblivious

Sorts, compacts, expands, pads, places, totals and matches private records, with array accesses that depend only on public sizes. Someone who watches the memory learns how many slots there are, but not what's in them, which were marked, which share a key or where they went.

Add it with `stet add DIR acme/oblivious`, and write `may reveal` below its entry in package.stet, which any package needs in order to be given secrets. `stet add` says that it has 52 unproved guards. They're tested as it runs, but all except a count of the slots are [proved never to fail](#whats-checked) for some widths of record, from claims that `stet add` doesn't use.

```stet
import acme/oblivious { Table }

fn main() {
  // Each record is two 64-bit words: an id and an income.
  var table = Table<2>()
  table.push([101, 52_000])
  table.push([102, 28_000])
  table.push([103, 19_000])

  // A table returns `secret` values, so the compiler won't let your code branch on them either.
  var qualifies: secret List<Bool> = []
  for position in 0..table.size {
    (_, record) = table.get(position)
    qualifies.push(record[1] <= 30_000)
  }

  table.compact(qualifies)  // 102, 103, padding
  table.sort_by(1)          // 103, 102, padding
  table.pad_to(4)           // 103, 102, padding, padding

  for position in 0..table.size {
    (is_record, record) = reveal table.get(position)
    Console.print(if is_record { "applicant {record[0]}" } else { "padding" })
  }
}
```

demo/main.stet is a longer example, which `stet build demo/main.stet -o tmp/demo && tmp/demo` runs.

## Calls
A `Table<words>` is a list of slots, each of which is padding or a record of `words` u64s. Padding has a flag of its own, so a record may hold any values. A table may have any length.

Records of up to 1,500 words are tested, and the width makes little difference to how long a build takes. The sort's stack frame grows with the width, so the compiler accepts 30,000 words, and refuses 200,000.

| Call | What it does | Work |
|-|-|-|
| `push(record)` | Adds a record at the end. | 1 |
| `get(position)`, `set(position, record, is_record)` | Read or replace the slot at a public position. | 1 |
| `place(record)` | Puts the record in the first slot that's padding, and returns true and that slot's number, or false and `size` if there's none. Both are secret. No other slot changes. | n |
| `size`, `count()` | The number of slots, which is public, and of records, which is secret. | 1, n |
| `sort_by(word, order)` | Sorts by one word, unsigned, `:ascending` by default or `:descending`. Ties keep their order, and padding goes last. | n log² n |
| `compact(marks)` | Moves the marked records to the front, in order. The other slots become padding. | n log n |
| `expand(destinations, size)` | Makes the table `size` slots long, with slot i's record at `destinations[i]` and padding elsewhere. Fails unless the destinations increase and are below `size`. | n log n |
| `scatter(destinations, size)` | The same, for different destinations in any order. | n log² n |
| `total_by(key, totals)` | Moves the first record with each key to the front, in order, with the chosen words combined over all that had its key. The other slots become padding. | n log² n |
| `match_by(key, edit second, second_key, fills)` | Fills words of each record from all of the second table's records with its key, and returns secret marks of those that found any. No record moves. | n log² n, in both tables' slots |
| `pad_to(size)` | Makes the table `size` slots long, by adding or removing padding at the end. Fails if that would cut off a record. | n |
| `truncate(size)` | Drops the slots from `size` on, even records. | 1 |

There's one mark or destination for each slot, and those of padding are ignored. A call that fails changes no slot, and makes the same array accesses as one that succeeds.

### Refusals show, and they add up
**Each call of `pad_to`, `expand` or `scatter` that could be refused shows whether it was, even when it succeeds.** After a refusal other code runs, and the table keeps its old size, which later accesses show. Those answers add up, and can give away the number of records, or which slots hold them. Padding to one slot fewer until that's refused gives the count, and trying one bad destination at a time gives the slots. Your code needs no `reveal` for that, and **you get no warning. So don't retry these calls, or search with them.**

To show nothing:
- **Cut to a public length** with `truncate`, after a `compact` or a `sort_by`. To learn whether all the records fit, compare the secret `count()` with that length beforehand. `pad_to` is never refused if it doesn't shorten the table.
- **Give destinations that are valid whatever the records hold,** and whichever slots are padding, such as slot i to 2i in a table of twice the size.

```stet
import acme/oblivious { Table }

fn main() {
  var table = Table<1>()
  for income in [52, 18, 64, 29, 90, 11, 75, 41] { table.push([u64(income)]) }

  var qualifies: secret List<Bool> = []
  for position in 0..table.size { qualifies.push(table.get(position).1[0] <= 30) }
  table.compact(qualifies)

  // None of these can be refused, however many qualified.
  do_all_fit = table.count() <= 4
  table.truncate(4)              // 18, 29, 11, padding
  table.expand([0, 2, 4, 6], 8)

  // Only this line shows anything.
  Console.print(if reveal do_all_fit { "all fit" } else { "some were dropped" })
}
```

## Placing a late record
`(is_placed, slot) = table.place(record)` never fails. It reads and rewrites every slot, so its accesses don't show which one was free, or whether any was. A full or zero-length table gives false and its size, and no slot changes. **The record then isn't stored, and only these values say so.**

Both are secret. You can keep them in another record, as `u64(is_placed)` and `u64.wrap(slot)`. Printing either, branching on it, stopping a loop by it or passing it to `get` takes a `reveal`. Revealing `slot` shows that all those before it were taken, and placing until a revealed `is_placed` is false shows how many were free. To show nothing, place every late record, whether or not the earlier ones fit.

## Totaling and matching
This means test drops repeated applications, and adds up each household's incomes from another table.

```stet
import acme/oblivious { Fill, Table, Total }

fn main() {
  // An application has an id, a household, and room for its income and how often it applied.
  var applications = Table<4>()
  applications.push([101, 7, 0, 0])
  applications.push([102, 3, 0, 0])
  applications.push([103, 7, 0, 0])
  applications.push([104, 9, 0, 0])

  // An income has a household and an amount.
  var incomes = Table<2>()
  incomes.push([7, 12_000])
  incomes.push([3, 52_000])
  incomes.push([7, 9_000])

  applications.total_by([1], [Total { word: 3, way: :count }])  // 101, 102, 104, padding
  is_known = applications.match_by([1], edit incomes, [0], [Fill { word: 2, from: 1, way: :sum }])

  // 104 found no match, so its income is still 0. Its mark keeps it from qualifying.
  var qualifies: secret List<Bool> = []
  for position in 0..applications.size {
    (_, record) = applications.get(position)
    qualifies.push(is_known[position] & (record[2] <= 30_000))
  }

  applications.compact(qualifies)

  for position in 0..applications.size {
    (is_record, record) = reveal applications.get(position)
    if is_record { Console.print("{record[0]}: income {record[2]}, applied {record[3]} times") }
  }
}
```

It prints `101: income 21000, applied 2 times`.

A key is a public list of one or more word numbers, and records have the same key if all of those words are equal, in order. Padding has no key. The ways to combine a word are `:first` (from the lowest slot), `:sum`, `:least`, `:greatest` and `:count`. Values are unsigned, and a sum past 2^64 - 1 gives 2^64 - 1. Leave out `totals` just to drop repeats, or `fills` just to get the marks, which `compact` accepts as they are.

The second table may have another width, size and block size, and keys may repeat in either table. A record with no match is left as it was. A word of the key may be filled, and the keys from before the call decide the matches. The second table is only passed with `edit` so that its observer can see its reads.

Nothing private makes either call fail. These mistakes are public, and stop the program: an empty key, keys of different lengths, a word out of range, the same word written twice, and totaling into a word of the key.

## Comparing traces
A `Table<2, Recorder>` keeps each of its reads and writes in `table.observer.accesses`, and `a.observer.first_difference(b.observer)` is none if two traces are identical. Compare tables that have had the same calls. The recorder sees the table, its scratch space and the marks or destinations. In a match it also sees the other table's reads, as `:second_table`, and that table's own recorder sees them as `:table`. A recorder doesn't see prefetches, or the allocator copy a small table that grows, and neither depends on private data. A trace takes far more memory than its table, so for a large one, write an `Observer` that hashes or counts the accesses. A table with no observer pays nothing for this.

## Speed
The sort is a bitonic network, and compaction makes one shift for each bit of the length. Expansion packs the records at the front, and then spreads them with the steps of one merge. They all work on eight slots at a time in vector registers, on one thread. A table is stored and worked on in blocks of at most 320 KB, which `Table<2>(block_bytes: n)` changes. But a block has at least 64 slots, so it's larger for records of 640 words or more. Two blocks should fit in a core's cache.

Every call but `total_by` and `match_by` works in place. A slot takes 8 bytes more than its record, and a table keeps its memory when it's shortened. While they run, `scatter` needs another 8 bytes for each of the old slots, and `expand` needs 16. But after `compact` or `sort_by`, `expand` doesn't need those and is several times faster, as long as the table has only been read, padded, truncated or given records by `place` since.

**Beyond that, `expand` and `scatter` may take at most one more block, and the table keeps that memory afterwards,** for when it grows. That's because they round a new size of more than a block up to whole blocks while they work, even on the faster path. Further calls reuse that block. A refused call takes and keeps as much as one that succeeds. So with blocks of 32 MiB, expanding 1,048,640 sorted records of three words to the same size takes another 34 MB, and scattering them about 42 MB.

These figures leave out what it costs to allocate each block, which adds a few percent at the default size, and about 13% at the smallest. In a release as a library for another language, Stet can't reserve an exact size, so a table that grows may take one block more again.

These are bench/main.stet's times for records of three words, on one core of a shared EPYC with AVX-512. They vary by a third with the machine's load. With only AVX2, the sort takes about three times as long.

| Records | `sort_by` | `compact` | `expand` to twice the size | `scatter` to twice the size | std's sort, which isn't oblivious |
|-|-|-|-|-|-|
| 1 million | 47 ms | 9 ms | 34 ms | 63 ms | 38 ms |
| 30 million | 2.0 s | 0.36 s | 1.4 s | 3.2 s | 1.6 s |

bench/batch.stet takes a portal's applications through a whole batch of calls. That takes 1.25 s and 390 MB for 10 million records of three words, 0.64 s for 3 million of eight words, and 0.17 ms for 5,000 of three words. Work is done 64 slots at a time, so a smaller table costs nearly as much as one of 64.

`place` needs no more memory. Among a million records of three words it takes about 4 ms, on one core of a shared Xeon with AVX-512, which is a quarter of what `compact` takes there.

`total_by` and `match_by` copy just the key and the words to combine into scratch space, sort that by the key, scan it, and sort it back. While they run, they need another 32 bytes for each slot (of both tables, in a match), however wide the records or long the key, and a byte for each mark. Those two sorts are enough for a key of one word and two combined words. Each further word of the key takes three more sorts, and each further pair of combined words takes two.

These are bench/main.stet's times for one sum, on one core of a shared Xeon with AVX-512, where the machine's load can double them. A match is against a second table of the same size.

| Records | `sort_by` | `total_by` | `total_by`, key of two words | `match_by` | `match_by`, key of two words |
|-|-|-|-|-|-|
| 1 million | 57 ms | 0.16 s | 0.41 s | 0.33 s | 0.74 s |
| 10 million | 0.87 s | 2.3 s | 4.8 s | 4.4 s | 14 s |

Matching a million applications against three million incomes takes about 1.3 s there, and another 129 MB.

## What's checked
In short, for some widths of record, the calls that don't move or combine records are proved, and so are the single steps of those that do. **That a whole sort, compaction, expansion, scatter or total gives the right slots, or a match the right values and marks, is only tested.**

### By the compiler, for every input
No branch, index, loop bound or recorded access in the source depends on a record, a mark, a destination or which slots are padding. The exception is what's passed to `reveal`. The package does that in one function, with whether a call is refused, and the compiler checks that only `pad_to`, `expand` and `scatter` reach that function. That there's no other `reveal` is only checked by test/only_reveal.sh, which searches the source.

That's about the source. **A JavaScript build isn't protected,** since the time that it takes may depend on the records.

### Proved
The proofs cover tables of any length and block size, but **only the widths that this project uses,** which include 1, 3 and 16 words. If you use another width, neither your release nor `stet prove deps` proves these rules for it.

`expand` has a *fast path*, which it takes after `compact`, `sort_by` or `total_by`, since the records are then already at the front.

Some rules need the table to be *sound*: its padding is all zeros, no record lies past its end, and if `expand` would take its fast path, the records really are at the front. It's proved that a new table is sound, and that `push`, `get`, `set`, `place`, `count`, `pad_to`, `truncate` and `match_by` keep it so. **That it's still sound after `sort_by`, `compact`, `expand`, `scatter` or `total_by` is only tested,** so from then on, those rules rest on tests too.

- `push` and `set` store exactly the record that they're given, or for padding, zeros. They change no other slot. `get` returns what's there, and whether it's a record, whatever its words are.
- If a slot is free, `place` stores exactly the record that it's given in the lowest one, and returns true and that slot's number. If none is, it returns false and the size, and changes no slot. The size and every other slot stay the same, so no record is lost or moved.
- In a sound table, padding reads as zeros, and `count` is the number of records.
- `pad_to` and `truncate` leave the right size, and don't change the slots that remain. On a sound table, `pad_to` only adds padding, and is refused exactly when it would cut off a record. A refusal leaves every slot as it was.
- `expand` and `scatter` leave the size that was asked for, or the old one if they fail.
- `match_by` loses and moves no record. It only changes the words that it was asked to fill, in the slots that it marks. There's a mark for each slot, and padding's is false. The second table's slots stay as they were.
- `total_by` and `match_by` leave the size as it was.
- Whether `expand` takes its fast path depends only on which calls came before it, and not on whether they were refused.
- In a sound table, `expand`'s fast path refuses exactly when a record's destination is out of range or out of order.
- Every call whose arguments pass the [checks at run time](#checked-at-run-time) ends, with no index out of range and no overflow, unless it's a `push` onto 2^56 slots. The proof, in proved.stet, doesn't rule out running out of memory or stack. It would also allow an explicit `panic`, though the package has none.
- `first_difference` finds the first difference between two traces, and is none only if they're identical.

These single steps are proved too. No proof joins them up, so none says that the steps run in the right order, or on the right slots.

| Step | What's proved | Where the proof stops |
|-|-|-|
| Ranks | Two slots' ranks are in the order of a stable sort, in either direction, with padding last. A record gets its key back, and padding gets a zero. The position that a slot came from can be read back. | The loops that apply them to a block |
| Compare-and-swap | It swaps exactly the pairs that are out of order, or are routed, and a key moves with its tag. Swapping by its mask moves any other word in the same way. | It needs ranks below 2^63, and between lanes, no ties. That each word of a tile gets each mask is only tested, as is the mask of the step that mirrors lanes. |
| Marks and distances | Exactly the unmarked slots are zeroed. A record's distance counts the padding before it, and a padding slot's tag is zero. | Each is about one range of slots, and supposes that the padding before that range was counted correctly. |
| Shift | A slot moves, whole, exactly if its distance has the shift's bit. For shifts of up to eight slots, it lands that many slots earlier. | That two records never land in one slot is only tested. |
| Labels and routes | A record is labeled with its destination, and the check passes exactly if each label is in range and above the one in the slot before. A route is the bits in which a record's position differs from its label, and is empty if the call will be refused. None of that changes a record. | Where there are gaps, or in `scatter`, the labels are also copied, and packed or sorted, which is only tested. |
| Combining | In each way, a record's value comes from exactly the records with its key, from its own slot on, each counted once. In a match, only the second table's count. A sum is exact, or 2^64 - 1 if it's larger. | It supposes that the sort has put the records with each key together. That a total's first record, or a match's own, comes before the others is only tested. |
| Marking and filling | A total marks exactly the first record with each key. A match marks a record of the first table exactly if one of the second with its key comes later. Each slot is tagged with where it came from. Filling copies one word to exactly the marked slots. | Marking supposes the same. Copying to the scratch space, and sorting it back, are only tested. |
| Longer keys | A record's two words are replaced by the position of the first record that has the same two. | It supposes that the sorts have put the records with each pair together. |

An importer's release proves some internal claims again for its own widths, such as that a block exists before it's read. slow/importer.sh checks that such a release passes.

### Only tested
- **What the slots hold after `sort_by`, `compact`, `expand` and `scatter`,** which of the other spreads are refused, and that a refused spread changes nothing. That's compared with plain versions at every small length, on generated inputs, and in mixes of calls that include refusals, with records of 0, 1, 2, 3 and 9 words. test/large.sh does the same in a build, with 1, 3, 20 and 200 words and up to two million records. A batch of ten million is compared with known checksums.
- **The slots after `total_by`, and the values and marks of `match_by`.** They're compared with plain versions at every small length, on generated keys, words and ways, and in mixes of calls, with records of 1, 2, 3 and 9 words. test/large_keyed.sh checks known answers in a build, with up to four million slots, and with a key of 200 words and 200 words to fill.
- **That `place`'s work is linear, and needs no scratch space.** Its whole trace is checked for one size of table. Its results, which are proved, are also tested in mixes of calls with records of 0, 1, 2, 3 and 9 words, and by test/large_placing.sh in a build, with a million slots and with records of 1,500 words.
- **That the recorder sees every access.** Each way of reaching the storage has its reports checked exactly, as do the reads of marks and destinations. Each call's number of accesses is pinned for one table. Traces are compared at 0, 1, 2, 3, 9 and 20 words, and at 2 words in mixes of calls that only some tables have refused. Those of totals, matches and the calls after them are also compared where every key is the same and every sum overflows, where no two keys are equal, and where every slot is padding.
- **That the machine code is oblivious too.** test/addresses.sh compares every address that the AVX2 code runs, reads and writes on three inputs, and test/addresses_avx512.sh does the same for the AVX-512 code. They use records of two and nine words, and include refused calls. With AVX-512, nine words are left to slow/addresses_avx512_wide.sh, and totals and matches to test/addresses_avx512_keyed.sh. Each is skipped on a machine that can't run it. No test watches a release, or the code for an older x86-64, for arm64 or for Wasm.
- **The blocking,** against a model cache.
- **The memory that `expand` and `scatter` take.** slow/memory.sh, which is run by hand, measures the peak with records of three words and blocks of 32 and 256 MiB, to within 4 MiB.
- **The three programs on this page,** which test/readme.sh runs.

### Checked at run time
Positions, word numbers, the number of marks or destinations, and the keys and words of a total or a match. A wrong one panics, as test/wrong_arguments.sh checks. All of those are public.

The package doesn't encrypt or wipe memory, and does nothing about power or speculation. Someone who can read the memory's contents, and not just watch its addresses, sees the records.
