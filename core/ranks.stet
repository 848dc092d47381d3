// Turns each slot's key and position into the two numbers that the comparators order it by.
//
// Both have to be below 2^63, so the first is the key without its lowest bit. The second is the
// tag, which has that bit, then one that's set for padding, then the position, which breaks ties.
// Padding is also given the largest key, so it follows every record.

import cpu/simd512
import ./comparators { Span, compared_row }
import ./recording { Observer }
import ./rows { lanes, positions_in }
import ./storage { Blocks, Location, is_record, record_bit, record_mask, row_of, tag_row }

const key_shift = 62
const padding_bit: u64 = 1 << 61

pub data SortKey { word: Int, is_descending: Bool }

// Sorting downward is sorting the keys' complements upward.
inline fn SortKey.flip(self) -> u64 {
  if @is_descending { ~u64(0) } else { 0 }
}

// Returns the two numbers for a slot with this key, tag and position.
inline fn rank_of(
  key: constant_time u64,
  tag: constant_time u64,
  position: u64,
  flip: u64,
) -> constant_time (u64, u64) {
  is_padding = ~record_mask(tag)
  whole = (key ^ flip) | is_padding
  flags = ((whole & 1) <<% key_shift) | (is_padding & padding_bit) | (tag & record_bit)
  (whole >> 1, flags | (position <<% 1))
}

// Returns the key that a rank was made from, or zero for padding.
inline fn key_of(first: constant_time u64, tag: constant_time u64, flip: u64) -> constant_time u64 {
  whole = (first <<% 1) | (tag >> key_shift)
  (whole ^ flip) & record_mask(tag)
}

// A sort by key leaves each slot with its rank's tag, which has the position that it came from.
pub inline fn position_before_sort(tag: constant_time u64) -> constant_time u64 {
  (tag & (padding_bit - 1)) >> 1
}

// What a sort needs to know of a slot.
pub spec data Slot { key: u64, tag: u64, position: Size }

spec fn Slot.rank(self, key: SortKey) -> (u64, u64) {
  rank_of(@key, @tag, u64(@position), key.flip())
}

// Whether a slot belongs before another. Records come first, and ties keep their order.
spec fn Slot.belongs_before(self, other: Slot, key: SortKey) -> Bool {
  if is_record(@tag) != is_record(other.tag) {
    is_record(@tag)
  } else if is_record(@tag) and @key != other.key {
    (@key < other.key) != key.is_descending
  } else {
    @position < other.position
  }
}

// Ranks are in the order that a stable sort has to give, whatever the keys are.
pub proof fn ranks_are_in_order(a: Slot, b: Slot, key: SortKey) {
  spec first = a.rank(key)
  spec second = b.rank(key)
  claim (first.0 < second.0 or (first.0 == second.0 and first.1 < second.1))
    == a.belongs_before(b, key)

  // The comparators need these two.
  claim first.0 < 1 << 63 and first.1 < 1 << 63
  claim if a.position != b.position { first.1 != second.1 }
}

// A record gets its key back, and padding stays padding and gets a zero. Neither loses its
// position.
pub proof fn ranks_can_be_undone(slot: Slot, key: SortKey) {
  spec rank = slot.rank(key)
  claim position_before_sort(rank.1) == slot.position
  claim is_record(rank.1) == is_record(slot.tag)
  claim key_of(rank.0, rank.1, key.flip()) == if is_record(slot.tag) { slot.key } else { 0 }
}

// The key changes places with the word that's in the row that the comparators read.
pub simd fn set_ranks<words>(
  edit block: Blocks<words, 1>,
  span: Span,
  key: SortKey,
  edit observer: any Observer,
) {
  require 0 <= key.word < words
  require span.is_run_of(block)

  simd512.enable()

  flip = key.flip()
  for offset in span.start..span.start + span.count {
    at = Location { block: 0, offset }
    var tags = block.load(at, tag_row, edit observer)
    var keys = block.load(at, row_of(key.word), edit observer)
    positions = positions_in(block.group_at(at))
    for lane in 0..lanes {
      (keys[lane], tags[lane]) = rank_of(keys[lane], tags[lane], positions[lane], flip)
    }

    displaced = block.load(at, compared_row, edit observer)
    block.store(at, row_of(key.word), displaced, edit observer)
    block.store(at, compared_row, keys, edit observer)
    block.store(at, tag_row, tags, edit observer)
  }
}

// Undoes `set_ranks`.
pub simd fn restore_records<words>(
  edit block: Blocks<words, 1>,
  span: Span,
  key: SortKey,
  edit observer: any Observer,
) {
  require 0 <= key.word < words
  require span.is_run_of(block)

  simd512.enable()

  flip = key.flip()
  for offset in span.start..span.start + span.count {
    at = Location { block: 0, offset }
    tags = block.load(at, tag_row, edit observer)
    var keys = block.load(at, compared_row, edit observer)
    for lane in 0..lanes { keys[lane] = key_of(keys[lane], tags[lane], flip) }
    displaced = block.load(at, row_of(key.word), edit observer)
    block.store(at, compared_row, displaced, edit observer)
    block.store(at, row_of(key.word), keys, edit observer)
  }
}
