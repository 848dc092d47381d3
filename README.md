# oblivious

This Stet package sorts, compacts, spreads, totals and matches private records, with array accesses that depend only on public sizes. A benefits portal can use it to pick and rank the applicants who qualify, on storage that someone else can watch. The watcher learns how many slots there are, but not what's in them, which were picked, which share a key or where they went.

The compiler checks that no access depends on private data, except on [whether a call was refused](#refusals-show-and-they-add-up). The simple calls are proved correct, and so are the single steps of the others, but **the result of a whole sort, compaction, expansion, scatter, total or match is only tested.** [What's checked](#whats-checked) has the details.

## An example
This program keeps the applicants who qualify, sorts them by income, and pads the list to a public length.

```stet
import oblivious { Table }

fn main() {
  // Each record is two 64-bit words: an id and an income.
  var table = Table<2>()
  table.push([101, 52_000])
  table.push([102, 28_000])
  table.push([103, 19_000])

  // A table returns `secret` values, so the compiler won't let your code branch on them either.
  var qualifies: secret List<Bool> = []
  for position in 0..table.size {
    (_, record) = table.get(position)
    qualifies.push(record[1] <= 30_000)
  }

  table.compact(qualifies)  // 102, 103, padding
  table.sort_by(1)          // 103, 102, padding
  table.pad_to(4)           // 103, 102, padding, padding

  for position in 0..table.size {
    (is_record, record) = reveal table.get(position)
    Console.print(if is_record { "applicant {record[0]}" } else { "padding" })
  }
}
```

Save it as tmp/example.stet in this package's folder, and run `stet build tmp/example.stet -o tmp/example && tmp/example` there. It prints:

```text
applicant 103
applicant 102
padding
padding
```

demo/main.stet is a longer example. To use the package in your own project, run `stet add DIR acme/oblivious`, write `may reveal` below its entry in package.stet, and import it as `acme/oblivious`.

## Calls
A `Table<words>` is a list of any number of slots, each of which is padding or a record of `words` u64s. Padding reads as zeros, but has a flag of its own, so a record may hold any values.

| Call | What it does | Work |
|-|-|-|
| `push(record)` | Adds a record at the end. | 1 |
| `get(position)`, `set(position, record, is_record)` | Read or replace the slot at a public position. | 1 |
| `place(record)` | Puts the record in the first slot that's padding, and returns true and that slot's number, or false and `size` if there's none. No other slot changes. | n |
| `size`, `count()` | The number of slots, which is public, and of records, which is secret. | 1, n |
| `sort_by(word, order)` | Sorts by one word, unsigned, `:ascending` by default or `:descending`. Ties keep their order, and padding goes last. | n log² n |
| `compact(marks)` | Moves the marked records to the front, in order. The other slots become padding. | n log n |
| `expand(destinations, size)` | Makes the table `size` slots long, with slot i's record at `destinations[i]` and padding elsewhere. Fails unless the destinations increase and are below `size`. | n log n |
| `scatter(destinations, size)` | The same, for different destinations in any order. | n log² n |
| `total_by(key, totals)` | Moves the first record with each key to the front, in order, with the chosen words combined over all that had its key. The other slots become padding. | n log² n |
| `match_by(key, edit second, second_key, fills)` | Fills words of each record from all of the second table's records with its key, and returns secret marks of those that found any. No record moves. | n log² n, in both tables' slots |
| `pad_to(size)` | Makes the table `size` slots long, by adding or removing padding at the end. Fails if that would cut off a record. | n |
| `truncate(size)` | Drops the slots from `size` on, even records. | 1 |

There's one mark or destination for each slot, and those of padding are ignored. A call that fails is *refused*. It changes no slot, and makes the same array accesses as one that succeeds.

### Refusals show, and they add up
**Each call of `pad_to`, `expand` or `scatter` that could be refused shows whether it was, even when it succeeds.** After a refusal other code runs, and the table keeps its old size, which later accesses show. Those answers add up, and can give away the number of records, or which slots hold them. Padding to one slot fewer until that's refused gives the count, and trying one bad destination at a time gives the slots. Your code needs no `reveal` for that, and **you get no warning. So don't retry these calls, or search with them.**

To show nothing:
- **Cut to a public length** with `truncate`, after a `compact` or a `sort_by`. To learn whether all the records fit, compare the secret `count()` with that length beforehand. `pad_to` is never refused if it doesn't shorten the table.
- **Give destinations that are valid whatever the records hold,** and whichever slots are padding, such as slot i to 2i in a table of twice the size.

```stet
import oblivious { Table }

fn main() {
  var table = Table<1>()
  for income in [52, 18, 64, 29, 90, 11, 75, 41] { table.push([u64(income)]) }

  var qualifies: secret List<Bool> = []
  for position in 0..table.size { qualifies.push(table.get(position).1[0] <= 30) }
  table.compact(qualifies)

  // None of these can be refused, however many qualified.
  do_all_fit = table.count() <= 4
  table.truncate(4)              // 18, 29, 11, padding
  table.expand([0, 2, 4, 6], 8)

  // Only this line shows anything.
  Console.print(if reveal do_all_fit { "all fit" } else { "some were dropped" })
}
```

It prints:

```text
all fit
```

### Placing a late record
`(is_placed, slot) = table.place(record)` is never refused. **If the table is full, the record isn't stored, and only these two secret values say so.** You can keep them in another record, as `u64(is_placed)` and `u64.wrap(slot)`. Revealing `slot` shows that all those before it were taken, and placing until a revealed `is_placed` is false shows how many were free. To show nothing, place every late record, whether or not the earlier ones fit.

### Totaling and matching
This means test drops repeated applications, and adds up each household's incomes from another table.

```stet
import oblivious { Fill, Table, Total }

fn main() {
  // An application has an id, a household, and room for its income and how often it applied.
  var applications = Table<4>()
  applications.push([101, 7, 0, 0])
  applications.push([102, 3, 0, 0])
  applications.push([103, 7, 0, 0])
  applications.push([104, 9, 0, 0])

  // An income has a household and an amount.
  var incomes = Table<2>()
  incomes.push([7, 12_000])
  incomes.push([3, 52_000])
  incomes.push([7, 9_000])

  applications.total_by([1], [Total { word: 3, way: :count }])  // 101, 102, 104, padding
  is_known = applications.match_by([1], edit incomes, [0], [Fill { word: 2, from: 1, way: :sum }])

  // 104 found no match, so its income is still 0. Its mark keeps it from qualifying.
  var qualifies: secret List<Bool> = []
  for position in 0..applications.size {
    (_, record) = applications.get(position)
    qualifies.push(is_known[position] & (record[2] <= 30_000))
  }

  applications.compact(qualifies)

  for position in 0..applications.size {
    (is_record, record) = reveal applications.get(position)
    if is_record { Console.print("{record[0]}: income {record[2]}, applied {record[3]} times") }
  }
}
```

It prints:

```text
101: income 21000, applied 2 times
```

A key is a list of word numbers, and records have the same key if all of those words are equal, in order. Padding has no key. The ways to combine a word are `:first` (from the lowest slot), `:sum`, `:least`, `:greatest` and `:count`. Values are unsigned, and a sum past 2^64 - 1 gives 2^64 - 1, so nothing private makes either call fail. Leave out `totals` just to drop repeats, or `fills` just to get the marks.

The second table may have another width, size and block size, and takes `edit` only so that its observer can see its reads. Keys may repeat in either table, and a record with no match is left as it was. A word of the key may be filled, since the keys from before the call decide the matches.

### Mistakes that stop the program
A call panics on a position or word that's out of range, or the wrong number of marks or destinations. A total or a match also panics on an empty key, keys of different lengths, the same word written twice, or a total into a word of the key. All of those mistakes are public.

## What's hidden
Records, marks, destinations and which slots are padding are private. A table's size, width and block size are public, and so are the calls that you make, with their other arguments.

- **A JavaScript build isn't protected,** since the time that it takes may depend on the records.
- The package doesn't encrypt or wipe memory, so someone who can read it sees the records. It does nothing about power or speculation.

To compare traces, use a `Table<2, Recorder>`, which keeps its accesses in `table.observer.accesses`. For two tables with the same block size that have had the same calls, `a.observer.first_difference(b.observer)` is none if the traces are identical. The recorder sees the table, its scratch space, the marks or destinations, and a match's reads of the other table, as `:second_table`. That table's own recorder sees just those reads, as `:table`. No recorder sees prefetches, or the allocator copy a small table that grows, and neither depends on private data. A trace takes far more memory than its table, so for a large one, write an `Observer` that hashes the accesses. A table with no observer pays nothing for this.

## Memory and limits
- **Width.** Records of up to 1,500 words are tested. The sort's stack frame grows with the width, so the compiler accepts 30,000 words, and refuses 200,000. Even 30,000 are too many for Wasm, or for a call from Python.
- **Slots.** A slot takes 8 bytes more than its record, and a table keeps its memory when it's shortened.
- **Blocks.** A table is stored in blocks of at most 320 KB, which `Table<2>(block_bytes: n)` changes. Two should fit in a core's cache. A block has at least 64 slots, so it's larger for records of 640 words or more.
- **Scratch space.** While they run, `scatter` needs another 8 bytes for each old slot, and `expand` needs 16, or none on its [fast path](#speed). `total_by` and `match_by` need 32 for each slot (of both tables, in a match), and a byte for each mark. The other calls need none.
- **One more block.** `expand` and `scatter` round a new size of more than a block up to whole blocks while they work, even on the fast path. **So they may take at most one more block, which the table keeps, even after a refusal.** Later calls reuse it.

These figures leave out the cost of allocating each block, which adds a few percent at the default size, and about 13% at the smallest. In a release as a library for another language, Stet can't reserve an exact size, so a table that grows may take one block more again.

## Speed
The sort is a bitonic network, and compaction makes one shift for each bit of the length. `expand` packs the records at the front, or `scatter` sorts them there, and the steps of one merge then spread them. `total_by` and `match_by` copy the key and the words to combine into scratch space, sort that, scan it and sort it back. Each word of the key after the first takes three more sorts, and each pair of combined words after the first takes two.

`expand` has a *fast path*, which skips the packing and is several times faster. It takes that path if `compact`, `sort_by` or `total_by` has been called since the last `push`, `set`, `expand` or `scatter`, even a refused one.

Every call runs on one thread. Work is done 64 slots at a time, so a smaller table costs nearly as much as one of 64. These are bench/main.stet's times for records of three words, on a shared Xeon with AVX-512, whose load can change them by a factor of two. With only AVX2, the sort takes about three times as long.

| Call | 1 million records | 10 million |
|-|-|-|
| `place` | 3 ms | 44 ms |
| `compact` | 17 ms | 0.4 s |
| `expand` to twice the size | 66 ms | 1.2 s |
| `sort_by` | 0.10 s | 1.6 s |
| `scatter` to twice the size | 0.13 s | 2.6 s |
| `total_by`, with one word of key and one sum | 0.26 s | 4.2 s |
| `match_by`, likewise, against a table of the same size | 0.50 s | 7.4 s |
| std's sort, which isn't oblivious | 59 ms | 1.0 s |

## What's checked
Run `stet prove --thorough` for the proofs, and `stet test --thorough --scripts` for the tests. The scripts in slow/ are run by hand.

### By the compiler, for every input
No branch, index, loop bound or recorded access in the source depends on private data, except what's passed to `reveal`. The package only reveals whether a call is refused, in one function, which only `pad_to`, `expand` and `scatter` can reach. That there's no other `reveal` is only checked by test/only_reveal.sh, which searches the source.

### Proved
The proofs cover any length and block size, but **only the widths that this project uses,** which include 1, 3 and 16 words. For another width, neither your release nor `stet prove deps` proves these rules. Your release only proves some internal claims again, which slow/importer.sh tries.

Some rules need the table to be *sound*: its padding is all zeros, no record lies past its end, and if `expand` would take its fast path, the records really are at the front. It's proved that a new table is sound, and that `push`, `get`, `set`, `place`, `count`, `pad_to`, `truncate` and `match_by` keep it so. **That it's still sound after `sort_by`, `compact`, `expand`, `scatter` or `total_by` is only tested,** so from then on, those rules rest on tests too.

- `push` and `set` store exactly the record that they're given, or for padding, zeros, and change no other slot. `get` returns what's there, and whether it's a record.
- `place` stores exactly its record in the lowest free slot, if there is one, and returns the right answer. Nothing else changes.
- In a sound table, padding reads as zeros, and `count` is the number of records.
- `pad_to` and `truncate` leave the right size, and don't change the slots that remain. On a sound table, `pad_to` only adds padding, and is refused exactly when it would cut off a record. Its refusal changes no slot.
- `expand` and `scatter` leave the size that was asked for, or the old one if they're refused. `total_by` and `match_by` keep the size.
- `match_by` loses and moves no record in either table. It only changes the words to fill, in the slots that it marks. There's a mark for each slot, and padding's is false.
- Only the earlier calls decide whether `expand` takes its fast path. In a sound table, that path refuses exactly when a record's destination is out of range or out of order.
- Every call that makes none of the [mistakes above](#mistakes-that-stop-the-program) ends, with no index out of range and no overflow, unless it needs more than 2^56 slots. With that exception, this covers the guards that `stet add` calls unproved, since it doesn't use claims. The proof, in proved.stet, doesn't rule out running out of memory or stack, or an explicit `panic`, of which the package has none.
- `first_difference` finds the first difference between two traces, and is none only if they're identical.

These single steps are proved too, but no proof says that they run in the right order, or on the right slots.

| Part of | What's proved | What's supposed, or only tested |
|-|-|-|
| A sort | Slots' ranks are in the order of a stable sort, and can be undone. A compare-and-swap swaps exactly the right pairs, and a key moves with its tag. | Ranks are below 2^63, and don't tie between lanes. Every word gets each swap, and the step that mirrors lanes picks the right ones. |
| A compaction | Exactly the unmarked slots are zeroed, and a record's distance counts the padding before it. A shift moves a whole slot exactly if its distance has that bit. | The padding in earlier ranges was counted correctly. Shifts of more than eight slots land in the right one, and two records never meet. |
| A spread | Records are labeled with their destinations, which pass exactly if they're in range and increase. A record's route leads to its label, or nowhere in a refusal. None of that changes a record. | Off the fast path, the labels are copied, and packed or sorted, correctly. |
| A total or a match | A value combines exactly the records with its key, from its own slot on, each once. In a match, only the second table's count. A total marks each key's first record, and a match marks those that one of the second table's follows. Only marked slots are filled. A longer key is folded into one word, with no clash. | The sorts put equal keys together, with a total's first record, or a match's own, before the others. Copying to the scratch space and sorting it back are correct. |

### Only tested
- **Whole results.** The slots after `sort_by`, `compact`, `expand`, `scatter` and `total_by`, and the values and marks of `match_by`, are compared with plain versions. So is which spreads are refused off the fast path, and that a refused spread changes nothing. The tests try every small length, generated inputs and mixes of calls, with records of up to 9 words. Scripts check optimized builds with up to ten million records, and with wide ones.
- **That the recorder sees every access.** Each way of reaching the storage has its reports checked exactly, and traces of different private data are compared at up to 20 words.
- **That the machine code is oblivious too.** Scripts compare every address that the AVX2 and AVX-512 code runs, reads and writes on three inputs, with records of two and nine words. The AVX-512 check of nine words is mostly left to slow/, and each script is skipped on a machine that can't run it. No test watches a release, or the code for an older x86-64, for arm64 or for Wasm.
- **Costs.** `place`'s whole trace is checked for one size, and the blocking is checked against a model cache. slow/memory.sh measures the peak memory of `expand` and `scatter`, with three words and blocks of 32 and 256 MiB, to within 4 MiB.
- **The programs on this page,** which test/readme.sh runs.
