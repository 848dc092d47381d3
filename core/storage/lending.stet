// Lends a storage's blocks to the loops of the sorting network. A lent block reports each access
// as the storage would.

part of storage

// A step's loop over the rows is unrolled for records of up to this many words.
const unrolled_words = 8

// Evenly spaced blocks that have been taken out of a storage for a loop to work on. It can keep
// their addresses in registers, where it would otherwise look one up for every row.
pub type Blocks<words, count> {
  array: Array,
  groups: secret [List<[Row; words + 1]>; count],

  // Where they came from, in blocks.
  first: Int,
  spacing: Int,
  block_bits: BlockBits,
  rows: Size,

  layout: ProofOnly<Layout>,

  // The work only touches each block's groups before this one.
  pub readonly end: Size,

  // The block that's likely to be worked on next, of which the first `fetched` groups have been
  // prefetched. Each takes `pace` of the `work` that's been done on this one.
  upcoming: secret List<[Row; words + 1]> = [],
  fetched: Size = 0,
  pace: Size = 0,
  work: Int = 0,
} where rows == words + 1
  // No work changes a block's size, so the storage is whole again once they're back.
  claim every index in 0..count {
    @groups[index].size == @layout.groups_in(nth_block(@first, @spacing, index))
  }
  claim every index in 0..count { @layout.has_block(nth_block(@first, @spacing, index), @end) }
  claim @block_bits == @layout.bits
  claim @fetched == @upcoming.size or (@fetched < @upcoming.size and 0 <= @work < @pace)
  claim @upcoming.size == if @pace == 0 { 0 } else { @layout.groups_in(@first + 1) }

// Lends `count` blocks that are `spacing` apart.
pub inline fn Storage.with_blocks<words, count>(
  edit self,
  first: Int,
  spacing: Int,
  end: Size,
  work: fn(edit Blocks<words, count>),
) {
  proved require count == 1 or spacing != 0
  proved require every index in 0..count {
    @layout().has_block(nth_block(first, spacing, index), end)
  }

  var blocks = Blocks<words, count> {
    array: @array,
    groups: [List<[Row; words + 1]>(); count],
    first,
    spacing,
    block_bits: @block_bits,
    rows: @rows,
    layout: proof_only(@layout()),
    end,
  }

  swap_blocks(edit blocks.groups, edit @blocks, first, spacing)
  work(edit blocks)
  swap_blocks(edit blocks.groups, edit @blocks, first, spacing)
}

// Swaps each of the `lent` lists with its block.
inline fn swap_blocks<size, count>(
  edit lent: secret [List<[Row; size]>; count],
  edit all: secret List<List<[Row; size]>>,
  first: Int,
  spacing: Int,
) {
  proved require count == 1 or spacing != 0
  proved require every index in 0..count { 0 <= nth_block(first, spacing, index) < all.size }
  claim are_swapped(old lent, old all, lent, all, first, spacing, count)

  for index in 0..count {
    invariant are_swapped(old lent, old all, lent, all, first, spacing, index)

    prove 0 <= nth_block(first, spacing, index) < all.size
    swap(edit lent[index], edit all[first + index * spacing])
  }
}

// Whether the sizes are as they should be once the first `done` lists have been swapped.
spec fn are_swapped<size, count>(
  old_lent: [List<[Row; size]>; count],
  old_all: [List<[Row; size]>],
  lent: [List<[Row; size]>; count],
  all: [List<[Row; size]>],
  first: Int,
  spacing: Int,
  done: Int,
) -> Bool {
  all.size == old_all.size
    and (every index in 0..count {
      block = nth_block(first, spacing, index)
      if index < done {
        0 <= block < all.size
          and lent[index].size == old_all[block].size
          and all[block].size == old_lent[index].size
      } else {
        lent[index].size == old_lent[index].size
      }
    })
    and every block in 0..all.size {
      all[block].size == old_all[block].size
        or any index in 0..done { block == nth_block(first, spacing, index) }
    }
}

// Lends one block, for work that takes each of its groups through `steps` steps. The next block is
// prefetched evenly over that time, since a burst of prefetches would only stall the processor.
pub inline fn Storage.with_block(
  edit self,
  number: Int,
  end: Size,
  steps: Size,
  work: fn(edit Blocks<words, 1>),
) {
  proved require @layout().has_block(number, end) and steps > 0

  var block = Blocks<words, 1> {
    array: @array,
    layout: proof_only(@layout()),
    groups: [@blocks[number].take()],
    first: number,
    spacing: 0,
    block_bits: @block_bits,
    rows: @rows,
    end,
    pace: steps,
  }

  has_next = number + 1 < @blocks.size
  if has_next { swap(edit block.upcoming, edit @blocks[number + 1]) }
  work(edit block)
  swap(edit block.groups[0], edit @blocks[number])
  if has_next { swap(edit block.upcoming, edit @blocks[number + 1]) }
}

pub spec fn Blocks.has(self, at: Location) -> Bool {
  0 <= at.block < count and 0 <= at.offset < @end
}

// Returns how many rows a group has. The compiler unrolls a loop whose count it knows, which for
// wide records would take it many minutes.
pub inline fn Blocks.row_count(self) -> Size {
  if words <= unrolled_words { words + 1 } else { @rows }
}

// Returns a group's number in the whole storage.
pub inline fn Blocks.group_at(self, at: Location) -> GroupCount {
  proved require @has(at)

  ((@first + at.block * @spacing) << @block_bits) + at.offset
}

// Checks a loop's bounds once, so that its accesses needn't.
pub inline fn Blocks.check_end(self) {
  for index in 0..count {
    // This is what lets the compiler drop the guards from the caller's loop.
    invariant every earlier in 0..index { @end <= @groups[earlier].size }

    _ = @groups[index][..@end]
  }
}

pub inline fn Blocks.load(self, at: Location, row: Int, edit observer: any Observer) -> secret Row {
  proved require @has(at) and 0 <= row <= words

  @report(:read, at, row, edit observer)
  copy @groups[at.block][at.offset][row]
}

pub inline fn Blocks.store(
  edit self,
  at: Location,
  row: Int,
  value: secret Row,
  edit observer: any Observer,
) {
  proved require @has(at) and 0 <= row <= words

  @report(:write, at, row, edit observer)
  @groups[at.block][at.offset][row] = copy value
}

inline fn Blocks.report<words, count, O: Observer>(
  self,
  kind: AccessKind,
  at: Location,
  row: Int,
  edit observer: O,
) {
  proved require @has(at)

  if O.is_watching { observer.observe(@access(kind, at, row)) }
}

fn Blocks.access(self, kind: AccessKind, at: Location, row: Int) -> Access {
  proved require @has(at)

  access_to<words>(kind, @array, @group_at(at), row)
}
