// The compare-and-swap steps of the sorting network, eight at a time. Slots are ordered by their
// first word and then by their tag. Each step works out its swaps from those two rows, and then
// makes the same swaps in the others, so it needs few registers however wide the records are.

import cpu/simd512
import ./recording { Observer }
import ./rows { Row, exchange, interleave, lanes, mask_of, partners, transpose }
import ./storage { Storage, tag_row }

pub const key_row = 1

// The groups that a step visits. They're at `start + offset`, for every offset that has no bits
// outside `offset_bits`, so they can be one run of groups or many that are evenly spaced.
pub data Block { start: Int, offset_bits: Int }

// Which way a step sorts. It goes the other way at offsets that have `reversing_bit`.
pub data Direction { is_descending: Bool, reversing_bit: Int = 0 }

inline fn Direction.mask_at(self, offset: Int) -> u64 {
  mask_of(@is_descending != (offset & @reversing_bit != 0))
}

// Visits a block's offsets in increasing order, apart from those that have any of `skipped_bits`.
inline fn Block.each_offset(self, skipped_bits: Int, visit: fn(Int)) {
  bits = @offset_bits & ~skipped_bits
  var offset = 0
  for _ in 0..1 << bits.count_ones() {
    visit(offset)

    // This adds 1, with a carry that passes over the bits that aren't in use.
    offset = (offset -% bits) & bits
  }
}

// The two rows that decide a group's order.
type Ranks { keys: secret Row, tags: secret Row }

inline fn load_ranks<words>(
  storage: Storage<words>,
  group: Int,
  edit observer: any Observer,
) -> Ranks {
  Ranks {
    keys: storage.load(storage.place(group), key_row, edit observer),
    tags: storage.load(storage.place(group), tag_row, edit observer),
  }
}

inline fn store_ranks<words>(
  edit storage: Storage<words>,
  group: Int,
  ranks: Ranks,
  edit observer: any Observer,
) {
  storage.store(storage.place(group), key_row, ranks.keys, edit observer)
  storage.store(storage.place(group), tag_row, ranks.tags, edit observer)
}

// Puts each lane of `a` and `b` in ascending order, or descending where `reversed` is set, and
// returns the mask of the lanes that it swapped.
inline fn order(edit a: Ranks, edit b: Ranks, reversed: Row) -> secret Row {
  var swaps: secret Row = [0; lanes]
  for lane in 0..lanes {
    is_tie = a.keys[lane] == b.keys[lane]
    is_after = (a.keys[lane] > b.keys[lane]) | (is_tie & (a.tags[lane] > b.tags[lane]))
    swaps[lane] = mask_of(is_after) ^ reversed[lane]
  }

  exchange(swaps, edit a.keys, edit b.keys)
  exchange(swaps, edit a.tags, edit b.tags)
  swaps
}

// Sorts the eight slots of each group, ascending in even groups and descending in odd ones.
pub fn sort_within_groups<words>(
  edit storage: Storage<words>,
  block: Block,
  edit observer: any Observer,
) {
  compare_lanes<words, 2, 1>(edit storage, block, edit observer)
  compare_lanes<words, 4, 2>(edit storage, block, edit observer)
  compare_lanes<words, 4, 1>(edit storage, block, edit observer)
  compare_lanes<words, 8, 4>(edit storage, block, edit observer)
  compare_lanes<words, 8, 2>(edit storage, block, edit observer)
  compare_lanes<words, 8, 1>(edit storage, block, edit observer)
}

// Compares slots that are `stride` lanes apart, in a direction that changes every `run` slots.
simd fn compare_lanes<words, run, stride>(
  edit storage: Storage<words>,
  block: Block,
  edit observer: any Observer,
) {
  require words > 0

  simd512.enable()

  // Each lane keeps its own half of a comparison, so the later of two looks at it in reverse.
  var lane_reversed: Row = [0; lanes]
  for lane in 0..lanes {
    lane_reversed[lane] = mask_of((lane & run != 0) != (lane & stride != 0))
  }

  block.each_offset(0, offset => {
    group = block.start + offset
    group_reversed = mask_of((offset * lanes) & run != 0)
    var reversed: Row = [0; lanes]
    for lane in 0..lanes { reversed[lane] = lane_reversed[lane] ^ group_reversed }

    var own = load_ranks(storage, group, edit observer)
    var other = Ranks { keys: partners<stride>(own.keys), tags: partners<stride>(own.tags) }
    swaps = order(edit own, edit other, reversed)
    store_ranks(edit storage, group, own, edit observer)
    for row in key_row + 1..words + 1 {
      var own_words = storage.load(storage.place(group), row, edit observer)
      var other_words = partners<stride>(own_words)
      exchange(swaps, edit own_words, edit other_words)
      storage.store(storage.place(group), row, own_words, edit observer)
    }
  })
}

// Compares groups that are `stride` apart. A partner past the end of the storage stands for
// padding, which is already in place if the direction is ascending.
pub simd fn compare_groups<words>(
  edit storage: Storage<words>,
  block: Block,
  stride: Int,
  direction: Direction,
  edit observer: any Observer,
) {
  require words > 0

  simd512.enable()

  block.each_offset(stride, offset => {
    low = block.start + offset
    high = low + stride
    if high >= storage.group_count { return }

    var a = load_ranks(storage, low, edit observer), b = load_ranks(storage, high, edit observer)
    swaps = order(edit a, edit b, [direction.mask_at(offset); lanes])
    store_ranks(edit storage, low, a, edit observer)
    store_ranks(edit storage, high, b, edit observer)
    for row in key_row + 1..words + 1 {
      var low_words = storage.load(storage.place(low), row, edit observer)
      var high_words = storage.load(storage.place(high), row, edit observer)
      exchange(swaps, edit low_words, edit high_words)
      storage.store(storage.place(low), row, low_words, edit observer)
      storage.store(storage.place(high), row, high_words, edit observer)
    }
  })
}

// Compares groups that are `2 * stride` apart and then `stride` apart, reading and writing each row
// only once.
pub simd fn compare_groups_twice<words>(
  edit storage: Storage<words>,
  block: Block,
  stride: Int,
  direction: Direction,
  edit observer: any Observer,
) {
  require words > 0

  simd512.enable()

  block.each_offset(3 * stride, offset => {
    first = block.start + offset
    (second, third, fourth) = (first + stride, first + 2 * stride, first + 3 * stride)
    reversed = [direction.mask_at(offset); lanes]

    var a = load_ranks(storage, first, edit observer), c = load_ranks(storage, third, edit observer)
    swaps_ac = order(edit a, edit c, reversed)
    var b = load_ranks(storage, second, edit observer)
    var d = load_ranks(storage, fourth, edit observer)
    swaps_bd = order(edit b, edit d, reversed)
    swaps_ab = order(edit a, edit b, reversed)
    store_ranks(edit storage, first, a, edit observer)
    store_ranks(edit storage, second, b, edit observer)
    swaps_cd = order(edit c, edit d, reversed)
    store_ranks(edit storage, third, c, edit observer)
    store_ranks(edit storage, fourth, d, edit observer)

    for row in key_row + 1..words + 1 {
      var a_words = storage.load(storage.place(first), row, edit observer)
      var b_words = storage.load(storage.place(second), row, edit observer)
      var c_words = storage.load(storage.place(third), row, edit observer)
      var d_words = storage.load(storage.place(fourth), row, edit observer)
      exchange(swaps_ac, edit a_words, edit c_words)
      exchange(swaps_bd, edit b_words, edit d_words)
      exchange(swaps_ab, edit a_words, edit b_words)
      exchange(swaps_cd, edit c_words, edit d_words)
      storage.store(storage.place(first), row, a_words, edit observer)
      storage.store(storage.place(second), row, b_words, edit observer)
      storage.store(storage.place(third), row, c_words, edit observer)
      storage.store(storage.place(fourth), row, d_words, edit observer)
    }
  })
}

// Does the last four steps of a merge, which compare slots that are 8, 4, 2 and 1 apart, on each
// pair of neighboring groups.
pub simd fn merge_neighbors<words>(
  edit storage: Storage<words>,
  block: Block,
  direction: Direction,
  edit observer: any Observer,
) {
  require words > 0

  simd512.enable()

  block.each_offset(1, offset => {
    low = block.start + offset
    reversed = [direction.mask_at(offset); lanes]
    var a = load_ranks(storage, low, edit observer), b = load_ranks(storage, low + 1, edit observer)
    swaps_8 = order(edit a, edit b, reversed)
    swaps_4 = order_lanes<4>(edit a, edit b, reversed)
    swaps_2 = order_lanes<2>(edit a, edit b, reversed)
    swaps_1 = order_lanes<1>(edit a, edit b, reversed)
    interleave(edit a.keys, edit b.keys)
    interleave(edit a.tags, edit b.tags)
    store_ranks(edit storage, low, a, edit observer)
    store_ranks(edit storage, low + 1, b, edit observer)
    for row in key_row + 1..words + 1 {
      var low_words = storage.load(storage.place(low), row, edit observer)
      var high_words = storage.load(storage.place(low + 1), row, edit observer)
      exchange(swaps_8, edit low_words, edit high_words)
      transpose<4>(edit low_words, edit high_words)
      exchange(swaps_4, edit low_words, edit high_words)
      transpose<2>(edit low_words, edit high_words)
      exchange(swaps_2, edit low_words, edit high_words)
      transpose<1>(edit low_words, edit high_words)
      exchange(swaps_1, edit low_words, edit high_words)
      interleave(edit low_words, edit high_words)
      storage.store(storage.place(low), row, low_words, edit observer)
      storage.store(storage.place(low + 1), row, high_words, edit observer)
    }
  })
}

inline fn order_lanes<stride>(edit a: Ranks, edit b: Ranks, reversed: Row) -> secret Row {
  transpose<stride>(edit a.keys, edit b.keys)
  transpose<stride>(edit a.tags, edit b.tags)
  order(edit a, edit b, reversed)
}
