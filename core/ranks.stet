// Turns each slot's key and position into the two numbers that the comparators order it by.
// tags.stet lays out their bits.

import cpu/simd512
import ./comparators { Span, compared_row }
import ./recording { Observer }
import ./rows { lanes, positions_in }
import ./storage { Blocks, Location, row_of, tag_row }
import ./tags { is_record, key_of, position_before_sort, rank_of }

pub data SortKey { word: Int, is_descending: Bool }

// Sorting downward is sorting the keys' complements upward.
inline fn SortKey.flip(self) -> u64 {
  if @is_descending { ~u64(0) } else { 0 }
}

// What a sort needs to know of a slot.
pub spec data Slot { key: u64, tag: u64, position: Size }

spec fn Slot.rank(self, key: SortKey) -> (u64, u64) {
  rank_of(@key, @tag, u64(@position), key.flip())
}

// Whether a slot belongs before another. Records come first, and ties keep their order.
spec fn Slot.belongs_before(self, other: Slot, key: SortKey) -> Bool {
  if is_record(@tag) != is_record(other.tag) {
    is_record(@tag)
  } else if is_record(@tag) and @key != other.key {
    (@key < other.key) != key.is_descending
  } else {
    @position < other.position
  }
}

// Ranks are in the order that a stable sort has to give, whatever the keys are.
pub proof fn ranks_are_in_order(a: Slot, b: Slot, key: SortKey) {
  spec first = a.rank(key)
  spec second = b.rank(key)
  claim (first.0 < second.0 or (first.0 == second.0 and first.1 < second.1))
    == a.belongs_before(b, key)

  // The comparators need these two.
  claim first.0 < 1 << 63 and first.1 < 1 << 63
  claim if a.position != b.position { first.1 != second.1 }
}

// A record gets its key back, and padding stays padding and gets a zero. Neither loses its
// position.
pub proof fn ranks_can_be_undone(slot: Slot, key: SortKey) {
  spec rank = slot.rank(key)
  claim position_before_sort(rank.1) == slot.position
  claim is_record(rank.1) == is_record(slot.tag)
  claim key_of(rank.0, rank.1, key.flip()) == if is_record(slot.tag) { slot.key } else { 0 }
}

// The key changes places with the word that's in the row that the comparators read.
pub simd fn set_ranks<words>(
  edit block: Blocks<words, 1>,
  span: Span,
  key: SortKey,
  edit observer: any Observer,
) {
  require 0 <= key.word < words
  require span.is_run_of(block)

  simd512.enable()

  flip = key.flip()
  for offset in span.start..span.start + span.count {
    at = Location { block: 0, offset }
    var tags = block.load(at, tag_row, edit observer)
    var keys = block.load(at, row_of(key.word), edit observer)
    positions = positions_in(block.group_at(at))
    for lane in 0..lanes {
      (keys[lane], tags[lane]) = rank_of(keys[lane], tags[lane], positions[lane], flip)
    }

    displaced = block.load(at, compared_row, edit observer)
    block.store(at, row_of(key.word), displaced, edit observer)
    block.store(at, compared_row, keys, edit observer)
    block.store(at, tag_row, tags, edit observer)
  }
}

// Undoes `set_ranks`.
pub simd fn restore_records<words>(
  edit block: Blocks<words, 1>,
  span: Span,
  key: SortKey,
  edit observer: any Observer,
) {
  require 0 <= key.word < words
  require span.is_run_of(block)

  simd512.enable()

  flip = key.flip()
  for offset in span.start..span.start + span.count {
    at = Location { block: 0, offset }
    tags = block.load(at, tag_row, edit observer)
    var keys = block.load(at, compared_row, edit observer)
    for lane in 0..lanes { keys[lane] = key_of(keys[lane], tags[lane], flip) }
    displaced = block.load(at, row_of(key.word), edit observer)
    block.store(at, compared_row, displaced, edit observer)
    block.store(at, row_of(key.word), keys, edit observer)
  }
}
