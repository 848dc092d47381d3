// A stable sort by a bitonic network, for any number of slots. This module chooses the steps, from
// sizes alone, and comparators.stet does them. Positions and counts here are in groups.
//
// Steps that touch different slots can run in any order, so they're arranged to do as much as
// possible on one cache-sized block before moving to the next.

import ./comparators {
  Block, Direction, compare_groups, compare_groups_twice, key_row, merge_neighbors,
  sort_within_groups,
}
import ./recording { Observer }
import ./rows { Row, lanes, mask_of }
import ./storage { Storage, record_bit, row_of, tag_row }

// A merge that's larger than a block splits its run into up to this many pieces in one pass over
// memory, which is four steps. More would mean shorter reads, which are prefetched less well.
const max_pieces = 16

type Pieces = Int where 2 <= it <= max_pieces

// Sorts the records by one of their words, and puts the padding after them.
pub fn sort<words>(
  edit storage: Storage<words>,
  word: Int,
  is_descending: Bool,
  edit observer: any Observer,
) {
  require 0 <= word < words

  key_flip = mask_of(is_descending)
  set_ranks(edit storage, row_of(word), key_flip, edit observer)

  // The count is a sum of powers of two. Starting from the smallest, which is at the end, each such
  // run is sorted downward and merged with all that follows it, which has been sorted upward.
  count = storage.group_count
  var start = count
  while start > 0 {
    decreases start

    run = 1 << start.trailing_zeros()
    is_last_run = start == count
    start -= run
    sort_run(edit storage, start, run, not is_last_run, edit observer)
    if not is_last_run { merge_to_end(edit storage, start, edit observer) }
  }

  restore_records(edit storage, row_of(word), key_flip, edit observer)
}

fn sort_run<words>(
  edit storage: Storage<words>,
  start: Int,
  count: Int,
  is_descending: Bool,
  edit observer: any Observer,
) {
  require count.is_power_of_two()
  decreases count

  if count > storage.block_groups() {
    half = count / 2
    sort_run(edit storage, start, half, is_descending: false, edit observer)
    sort_run(edit storage, start + half, half, is_descending: true, edit observer)
    merge_run(edit storage, start, count, Direction { is_descending }, edit observer)
    return
  }

  block = Block { start, offset_bits: count - 1 }
  sort_within_groups(edit storage, block, edit observer)
  for level in 1..count.bit_width() {
    direction = Direction { is_descending, reversing_bit: 1 << level }
    compare_strides(edit storage, block, 1 << level, 2, direction, edit observer)
    merge_neighbors(edit storage, block, direction, edit observer)
  }
}

// Sorts a run that is already bitonic.
fn merge_run<words>(
  edit storage: Storage<words>,
  start: Int,
  count: Int,
  direction: Direction,
  edit observer: any Observer,
) {
  require count.is_power_of_two()
  decreases count

  if count <= storage.block_groups() {
    block = Block { start, offset_bits: count - 1 }
    compare_strides(edit storage, block, count, 2, direction, edit observer)
    merge_neighbors(edit storage, block, direction, edit observer)
    return
  }

  // The first steps only compare groups at the same place in different pieces of the run. So a
  // block here is the same short stretch of every piece.
  pieces: Pieces = min(min(count / storage.block_groups(), storage.block_groups()), max_pieces)
  piece = count / pieces
  stretch = storage.block_groups() / pieces
  for place in 0..piece by stretch {
    block = Block { start: start + place, offset_bits: (count - piece) | (stretch - 1) }
    compare_strides(edit storage, block, count, piece, direction, edit observer)
  }

  for piece_start in start..start + count by piece {
    merge_run(edit storage, piece_start, piece, direction, edit observer)
  }
}

// Does the steps that split each bitonic run of `run` groups into bitonic pieces of `piece` groups.
fn compare_strides<words>(
  edit storage: Storage<words>,
  block: Block,
  run: Int,
  piece: Int,
  direction: Direction,
  edit observer: any Observer,
) {
  steps = run.trailing_zeros() - piece.trailing_zeros()
  if steps % 2 == 1 {
    compare_groups(edit storage, block, run / 2, direction, edit observer)
  }

  for pair in reverse 0..steps / 2 {
    compare_groups_twice(edit storage, block, piece << (2 * pair), direction, edit observer)
  }
}

// Sorts the groups from `first` to the end, which fall and then rise. It's the usual merge, as if
// padding filled them out to a power of two, without the steps that would only touch that padding.
fn merge_to_end<words>(edit storage: Storage<words>, first: Int, edit observer: any Observer) {
  ascending = Direction { is_descending: false }
  var start = first
  while start < storage.group_count {
    run = 1 << ((storage.group_count - start).bit_width() - 1)
    block = Block { start, offset_bits: run - 1 }
    compare_groups(edit storage, block, run, ascending, edit observer)
    merge_run(edit storage, start, run, ascending, edit observer)
    start += run
  }
}

// Moves each key to the row that the comparators read, and numbers the records in their tags, which
// breaks ties. Padding gets the largest key and the largest even tag, so it follows every record.
simd fn set_ranks<words>(
  edit storage: Storage<words>,
  row: Int,
  key_flip: u64,
  edit observer: any Observer,
) {
  require words > 0

  for group in 0..storage.group_count {
    var tags = storage.load(storage.place(group), tag_row, edit observer)
    var keys = storage.load(storage.place(group), row, edit observer)
    for lane in 0..lanes {
      is_padding = mask_of(tags[lane] & record_bit == 0)
      position = u64.wrap(group *% lanes +% lane)
      keys[lane] = (keys[lane] ^ key_flip) | is_padding
      tags[lane] = ((position | is_padding) <<% 1) | (tags[lane] & record_bit)
    }

    displaced = storage.load(storage.place(group), key_row, edit observer)
    storage.store(storage.place(group), row, displaced, edit observer)
    storage.store(storage.place(group), key_row, keys, edit observer)
    storage.store(storage.place(group), tag_row, tags, edit observer)
  }
}

// Undoes `set_ranks`.
simd fn restore_records<words>(
  edit storage: Storage<words>,
  row: Int,
  key_flip: u64,
  edit observer: any Observer,
) {
  require words > 0

  for group in 0..storage.group_count {
    var tags = storage.load(storage.place(group), tag_row, edit observer)
    var keys = storage.load(storage.place(group), key_row, edit observer)
    for lane in 0..lanes {
      tags[lane] &= record_bit
      keys[lane] = (keys[lane] ^ key_flip) & mask_of(tags[lane] != 0)
    }

    displaced = storage.load(storage.place(group), row, edit observer)
    storage.store(storage.place(group), key_row, displaced, edit observer)
    storage.store(storage.place(group), row, keys, edit observer)
    storage.store(storage.place(group), tag_row, tags, edit observer)
  }
}
