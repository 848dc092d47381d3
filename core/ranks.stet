// Turns each slot's key and position into the two numbers that the comparators order it by.
//
// Both have to be below 2^63, so the first is the key without its lowest bit. The second is the
// tag, which has that bit, then one that's set for padding, then the position, which breaks ties.
// Padding is also given the largest key, so it follows every record.

import cpu/simd512
import ./comparators { Span, key_row }
import ./recording { Observer }
import ./rows { lanes, positions_in }
import ./storage { Blocks, Place, record_bit, record_mask, row_of, tag_row }

const key_shift = 62
const padding_bit: u64 = 1 << 61

pub data SortKey { word: Int, is_descending: Bool }

// Sorting downward is sorting the keys' complements upward.
inline fn SortKey.flip(self) -> u64 {
  if @is_descending { ~u64(0) } else { 0 }
}

// The key changes places with the word that's in the row that the comparators read.
pub simd fn set_ranks<words>(
  edit block: Blocks<words, 1>,
  span: Span,
  key: SortKey,
  edit observer: any Observer,
) {
  require 0 <= key.word < words
  require span.is_run_of(block)

  simd512.enable()

  flip = key.flip()
  for offset in span.start..span.start + span.count {
    at = Place { block: 0, offset }
    var tags = block.load(at, tag_row, edit observer)
    var keys = block.load(at, row_of(key.word), edit observer)
    positions = positions_in(block.group_at(at))
    for lane in 0..lanes {
      is_padding = ~record_mask(tags[lane])
      whole = (keys[lane] ^ flip) | is_padding
      keys[lane] = whole >> 1
      tags[lane] &= record_bit
      tags[lane] |= (((whole & 1) <<% key_shift) | (is_padding & padding_bit))
        | (positions[lane] <<% 1)
    }

    displaced = block.load(at, key_row, edit observer)
    block.store(at, row_of(key.word), displaced, edit observer)
    block.store(at, key_row, keys, edit observer)
    block.store(at, tag_row, tags, edit observer)
  }
}

// Undoes `set_ranks`.
pub simd fn restore_records<words>(
  edit block: Blocks<words, 1>,
  span: Span,
  key: SortKey,
  edit observer: any Observer,
) {
  require 0 <= key.word < words
  require span.is_run_of(block)

  simd512.enable()

  flip = key.flip()
  for offset in span.start..span.start + span.count {
    at = Place { block: 0, offset }
    tags = block.load(at, tag_row, edit observer)
    var keys = block.load(at, key_row, edit observer)
    for lane in 0..lanes {
      whole = (keys[lane] <<% 1) | (tags[lane] >> key_shift)
      keys[lane] = (whole ^ flip) & record_mask(tags[lane])
    }

    displaced = block.load(at, row_of(key.word), edit observer)
    block.store(at, key_row, displaced, edit observer)
    block.store(at, row_of(key.word), keys, edit observer)
  }
}
