// Sorts, compacts, expands, pads, places, totals and matches private records, with array accesses
// that depend only on public sizes.
//
// Whatever is private is marked `secret`, so the compiler rejects any branch, index or loop bound
// that depends on it, here and in the caller's code.

pub module

import ./core/bitonic
import ./core/combining { are_different, is_key }
import ./core/compaction
import ./core/counting { count_records, records_in }
import ./core/expansion
import ./core/placement
import ./core/ranks { SortKey }
import ./core/recording
import ./core/rows { lanes, mask_of }
import ./core/storage { Storage, row_of, tag_row }
import ./core/tags { has_record_bit, record_bit }
import ./core/ways

pub type Access = recording.Access
pub type AccessKind = recording.AccessKind
pub type Array = recording.Array
pub trait Observer = recording.Observer
pub type Recorder = recording.Recorder
pub type Unobserved = recording.Unobserved

pub type Fill = combining.Fill
pub type Total = combining.Total
pub type Way = ways.Way

pub const default_block_bytes = 320 * 1024

pub type Order = ascending | descending

// Why a call was refused. No slot has changed.
//
// A call that could be refused shows whether it was, even when it succeeds. Those answers add up,
// with no warning, and can give away the count or which slots hold records. So don't retry such a
// call, or search with it.
pub type Refusal = record_cut_off | bad_destinations

Refusal is Shown {
  fn text(self) -> Text {
    match self {
      :record_cut_off => "a record lies beyond the length to pad to"
      :bad_destinations => "the records' destinations are out of range, repeated or out of order"
    }
  }
}

// A list of slots, whose number is public and whose contents are private. Each slot is padding, or
// holds a record of `words` 64-bit words, which may have any values.
//
// Write `Table<3, Recorder>` to have `observer` record the table's accesses. That's why even the
// methods that only read take `edit self`.
pub type Table<words, O: Observer = Unobserved> {
  storage: Storage<words>,

  // The number of slots, including padding.
  pub readonly size: Size,
  pub observer: O,

  // Whether the calls so far are sure to have left every record before all of the padding. It
  // decides `expand`'s accesses, so it mustn't depend on the slots, or on whether a call was
  // refused.
  is_packed: Bool = false,
}
  claim @size <= @storage.slot_count()

  // For the five methods that move records, this is only tested.
  claim every pub method except [sort_by, compact, expand, scatter, total_by] {
    if are_sound(old @storage, old @size, old @is_packed) { are_sound(@storage, @size, @is_packed) }
  }

  // Each of the exceptions claims a fixed value for it.
  claim every pub method except [push, set, sort_by, compact, expand, scatter, total_by] {
    @is_packed == old @is_packed
  }

// Whether a slot holds a record, and the words that it holds.
pub spec fn Table.has_record(self, position: Int) -> Bool { @storage.has_record(position) }

pub spec fn Table.word(self, position: Int, word: Int) -> u64 { @storage.word(position, word + 1) }

// What the methods rely on: padding is all zeros, the storage's spare slots are padding, and
// `is_packed` is true to the slots.
pub spec fn Table.is_sound(self) -> Bool { are_sound(@storage, @size, @is_packed) }

spec fn are_sound<words>(storage: Storage<words>, size: Int, is_packed: Bool) -> Bool {
  storage.is_padding_blank()
    and (every slot in size..storage.slot_count() { not storage.has_record(slot) })
    and (not is_packed or storage.is_packed())
}

// Whether the slots from `start` to `end` hold what they did before.
pub spec fn Table.keeps(self, before: Table<words, O>, start: Int, end: Int) -> Bool {
  every position in start..end {
    @has_record(position) == before.has_record(position)
      and every word in 0..words { @word(position, word) == before.word(position, word) }
  }
}

// Steps are grouped into blocks of about `block_bytes`. That affects speed and the order of the
// accesses, but never a result.
pub fn Table.new(block_bytes: Size = default_block_bytes) -> Table<words, O> {
  claim result.size == 0 and result.is_sound()

  Table { storage: Storage.new(:table, block_bytes), size: 0, observer: O.new() }
}

// Adds a slot at the end, which holds the record.
pub inline fn Table.push(edit self, record: secret [u64; words]) {
  claim @size == old @size + 1 and @keeps(old self, 0, old @size)
  claim @has_record(old @size) and every word in 0..words { @word(old @size, word) == record[word] }
  claim not @is_packed

  @size += 1
  if @size > @storage.group_count * lanes { @storage.resize(@size, edit @observer) }
  @set(@size - 1, record, is_record: true)
}

// Returns whether the slot at a public position holds a record, and that record. For padding,
// that's false and a record of zeros.
pub inline fn Table.get(edit self, position: Int) -> secret (Bool, [u64; words]) {
  require 0 <= position < @size
  claim result.0 == @has_record(position)
  claim every word in 0..words { result.1[word] == @word(position, word) }
  claim if @is_sound() and not result.0 {
    every word in 0..words { result.1[word] == 0 }
  }

  claim @size == old @size and @keeps(old self, 0, @size)

  @storage.read_ahead(position)
  is_record = has_record_bit(@storage.load_word(position, tag_row, edit @observer))
  var record: secret [u64; words] = [0; words]
  for word in 0..words {
    record[word] = @storage.load_word(position, row_of(word), edit @observer)
  }

  (is_record, record)
}

// Replaces the slot at a public position. If `is_record` is false, it becomes padding.
pub inline fn Table.set(
  edit self,
  position: Int,
  record: secret [u64; words],
  is_record: secret Bool,
) {
  require 0 <= position < @size
  claim not @is_packed
  claim @has_record(position) == is_record
  claim every word in 0..words {
    @word(position, word) == if is_record { record[word] } else { 0 }
  }

  claim @size == old @size
    and @keeps(old self, 0, position)
    and @keeps(old self, position + 1, @storage.slot_count())

  @is_packed = false
  kept = mask_of(is_record)
  @storage.store_word(position, tag_row, record_bit & kept, edit @observer)
  for word in 0..words {
    invariant every done in 0..word { @word(position, done) == record[done] & kept }

    @storage.store_word(position, row_of(word), record[word] & kept, edit @observer)
  }
}

// Puts the record in the first slot that's padding, and returns true and that slot's number. No
// other slot changes. If there's no padding, it returns false and the table's size, and changes
// nothing. Both values are private, so a full table doesn't show.
pub fn Table.place(edit self, record: secret [u64; words]) -> secret (Bool, Int) {
  spec is_placed = result.0
  spec chosen = result.1

  claim @size == old @size
  claim is_placed == any position in 0..@size { not (old self).has_record(position) }
  claim if not is_placed { chosen == @size and @keeps(old self, 0, @size) }

  // The slot is the lowest that was free.
  claim if is_placed {
    0 <= chosen < @size
      and not (old self).has_record(chosen)
      and every position in 0..chosen { (old self).has_record(position) }
  }

  claim if is_placed {
    @has_record(chosen) and every word in 0..words { @word(chosen, word) == record[word] }
  }

  claim if is_placed {
    @keeps(old self, 0, chosen) and @keeps(old self, chosen + 1, @size)
  }

  // Whatever happens, no record loses its slot.
  claim every position in 0..@size {
    if (old self).has_record(position) { @keeps(old self, position, position + 1) }
  }

  slot = placement.first_padding(@storage, @size, edit @observer)
  has_room = slot < @size

  // A packed table stays packed, since its first padding is just after its last record.
  placement.store_record(edit @storage, slot, record, is_enabled: has_room, edit @observer)
  (has_room, slot)
}

// Returns the number of records, which is private.
pub fn Table.count(edit self) -> secret Int {
  claim if @is_sound() { result == records_in(@storage, 0, @size) }
  claim @size == old @size and @keeps(old self, 0, @size)

  count_records(@storage, 0, edit @observer)
}

// Sorts the records by one of their words, as an unsigned number, and puts the padding after them.
// Records that tie keep their order, so to sort by several words, start with the least important.
pub fn Table.sort_by(edit self, word: Int, order: Order = :ascending) {
  require 0 <= word < words
  claim @is_packed
  tested claim if (old self).is_sound() { @is_sound() }

  key = SortKey { word, is_descending: order is :descending }
  bitonic.sort_by_key(edit @storage, key, edit @observer)
  @is_packed = true
}

// Keeps exactly the marked records, in their order, at the front. The rest of the table becomes
// padding, and its size stays the same. There's a mark for each slot, which is ignored for padding.
pub fn Table.compact(edit self, marks: secret [Bool]) {
  require marks.size == @size
  claim @is_packed
  tested claim if (old self).is_sound() { @is_sound() }

  compaction.keep_marked(edit @storage, marks, edit @observer)
  @is_packed = true
}

// Makes the table `size` slots long, with the record from slot i at `destinations[i]`, and padding
// everywhere else. There's a destination for each slot, which is ignored for padding. Fails unless
// the records' destinations increase and are within the new size. `scatter` takes any order.
//
// Whether it fails shows, so give destinations that are valid whatever the records hold.
//
// It's faster after `compact`, `sort_by` or `total_by`, since it then knows that there are no gaps
// to close.
pub fn Table.expand(edit self, destinations: secret [Int], size: Size) fails Refusal {
  require destinations.size == @size

  claim @size == if succeeds { size } else { old @size }
  claim not @is_packed
  tested claim if (old self).is_sound() { @is_sound() }

  // With gaps to close, the check relies on a compaction, and so is only tested.
  claim if (old self).is_sound() and old @is_packed {
    succeeds == expansion.are_valid(old @storage, destinations, size)
  }

  is_valid = if @is_packed {
    expansion.expand_packed(edit @storage, destinations, size, edit @observer)
  } else {
    expansion.expand(edit @storage, destinations, size, edit @observer)
  }

  @finish_spread(is_valid, size)
}

// Like `expand`, but the destinations may be in any order. It costs a sort.
pub fn Table.scatter(edit self, destinations: secret [Int], size: Size) fails Refusal {
  require destinations.size == @size

  claim @size == if succeeds { size } else { old @size }
  claim not @is_packed
  tested claim if (old self).is_sound() { @is_sound() }

  is_valid = expansion.scatter(edit @storage, destinations, size, edit @observer)
  @finish_spread(is_valid, size)
}

// The verdict is only revealed once the work is done, so a refused call makes the same accesses as
// any other. None of them has moved a record.
fn Table.finish_spread(edit self, is_valid: secret Bool, size: Size) fails Refusal {
  claim @size == if succeeds { size } else { old @size }
  claim succeeds == is_valid

  // A refused table may still be packed, but using that would show that it was refused.
  @is_packed = false
  refuse_unless(is_valid, :bad_destinations) catch refusal {
    @storage.resize(@size, edit @observer)
    fail refusal
  }

  @storage.resize(size, edit @observer)
  @size = size
}

// Keeps the first record with each key, in order, at the front. Each word in `totals` is replaced
// with its combination over all the records that had that key. The rest of the table becomes
// padding, and its size stays the same.
//
// A key is one or more words, and records have the same key if all of those are equal.
// allow(slow-guard): the call goes through the same short lists anyway.
pub fn Table.total_by(edit self, key: [Int], totals: [Total] = []) {
  require is_key(key, words)
  require totals.all(total => 0 <= total.word < words and not key.has(total.word))
  require are_different(totals.map(total => total.word))
  claim @is_packed and @size == old @size
  tested claim if (old self).is_sound() { @is_sound() }

  combining.total(edit @storage, @size, key, totals, edit @observer)
  @is_packed = true
}

// Fills words of each record from all of the records in `second` that have its key, and returns a
// mark for each slot, which is true if its record found any. Nothing else changes in either table.
// A word of the key may be filled too, and the keys from before the call decide the matches.
//
// This table's observer sees every access, and the second's sees the reads of its own slots.
// allow(slow-guard): the call goes through the same short lists anyway.
pub fn Table.match_by<words, O: Observer, second_words, S: Observer>(
  edit self,
  key: [Int],
  edit second: Table<second_words, S>,
  second_key: [Int],
  fills: [Fill] = [],
) -> secret List<Bool> {
  require is_key(key, words) and is_key(second_key, second_words)
  require key.size == second_key.size
  require fills.all(fill => 0 <= fill.word < words and 0 <= fill.from < second_words)
  require are_different(fills.map(fill => fill.word))
  require @fits_beside(second)

  claim @size == old @size and result.size == @size
  claim every position, is_marked in result {
    @has_record(position) == (old self).has_record(position)
      and (@has_record(position) or not is_marked)
      and every word in 0..words {
        @word(position, word) == (old self).word(position, word)
          or (is_marked and fills.any(fill => fill.word == word))
      }
  }

  claim second.size == old second.size and second.keeps(old second, 0, second.size)
  claim second.is_packed == old second.is_packed and second.is_sound() == (old second).is_sound()

  combining.match_records(
    edit @storage,
    @size,
    key,
    second.storage,
    second_key,
    fills,
    edit @observer,
    edit second.observer,
  )
}

// Whether a Size can count both tables' slots. That's true of any two that fit in memory, but a
// proof can't see that.
internal fn Table.fits_beside<words, O: Observer, second_words, S: Observer>(
  self,
  second: Table<second_words, S>,
) -> Bool {
  Size.of((@storage.group_count + second.storage.group_count) * lanes) is not none
}

// Makes the table `size` slots long, by adding padding at the end or removing it. Fails if that
// would cut off a record, so compact or sort the table before you shorten it.
//
// Whether it fails shows. If it's private whether the records fit, use `count` and `truncate`.
pub fn Table.pad_to(edit self, size: Size) fails Refusal {
  claim @size == if succeeds { size } else { old @size }
  claim if size >= old @size { succeeds }
  claim @keeps(old self, 0, min(@size, old @size))
  claim if (old self).is_sound() {
    fails == any position in size..old @size { (old self).has_record(position) }
  }

  claim if (old self).is_sound() {
    every position in old @size..@size { not @has_record(position) }
  }

  if size < @size {
    refuse_unless(count_records(@storage, size, edit @observer) == 0, :record_cut_off)
  }

  @storage.resize(size, edit @observer)
  @size = size
}

// Drops every slot from `size` on, whether or not it holds a record. Unlike `pad_to`, it can't
// fail, so it doesn't reveal whether there were more records than fit.
pub fn Table.truncate(edit self, size: Size) {
  claim @size == min(size, old @size) and @keeps(old self, 0, @size)

  @size = min(size, @size)
  @storage.resize(@size, edit @observer)
  @storage.clear_from(@size, edit @observer)
}

// A caller sees a refusal without revealing anything, and what it sees adds up. So no other call
// may have one.
claim never uses refuse_unless except [Table.pad_to, Table.expand, Table.scatter]

// This is the package's only `reveal`, as test/only_reveal.sh checks.
fn refuse_unless(is_allowed: secret Bool, refusal: Refusal) fails Refusal {
  if not reveal is_allowed { fail refusal }
}
