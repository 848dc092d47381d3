// Turns each slot's key and position into the two numbers that the comparators order it by.
//
// Both have to be below 2^63, so the first is the key without its lowest bit. The second is the
// tag, which has that bit, then one that's set for padding, then the position, which breaks ties.
// Padding is also given the largest key, so it follows every record.

import cpu/simd512
import ./comparators { key_row }
import ./recording { Observer }
import ./rows { lanes, positions_in }
import ./storage { Storage, record_bit, record_mask, row_of, tag_row }

const key_shift = 62
const padding_bit: u64 = 1 << 61

pub data SortKey { word: Int, is_descending: Bool }

// Sorting downward is sorting the keys' complements upward.
inline fn SortKey.flip(self) -> u64 {
  if @is_descending { ~u64(0) } else { 0 }
}

// The key changes places with the word that's in the row that the comparators read.
pub simd fn set_ranks<words>(
  edit storage: Storage<words>,
  key: SortKey,
  edit observer: any Observer,
) {
  require 0 <= key.word < words

  simd512.enable()

  flip = key.flip()
  for group in 0..storage.group_count {
    at = storage.place(group)
    var tags = storage.load(at, tag_row, edit observer)
    var keys = storage.load(at, row_of(key.word), edit observer)
    positions = positions_in(group)
    for lane in 0..lanes {
      is_padding = ~record_mask(tags[lane])
      whole = (keys[lane] ^ flip) | is_padding
      keys[lane] = whole >> 1
      tags[lane] &= record_bit
      tags[lane] |= (((whole & 1) <<% key_shift) | (is_padding & padding_bit))
        | (positions[lane] <<% 1)
    }

    displaced = storage.load(at, key_row, edit observer)
    storage.store(at, row_of(key.word), displaced, edit observer)
    storage.store(at, key_row, keys, edit observer)
    storage.store(at, tag_row, tags, edit observer)
  }
}

// Undoes `set_ranks`.
pub simd fn restore_records<words>(
  edit storage: Storage<words>,
  key: SortKey,
  edit observer: any Observer,
) {
  require 0 <= key.word < words

  simd512.enable()

  flip = key.flip()
  for group in 0..storage.group_count {
    at = storage.place(group)
    tags = storage.load(at, tag_row, edit observer)
    var keys = storage.load(at, key_row, edit observer)
    for lane in 0..lanes {
      whole = (keys[lane] <<% 1) | (tags[lane] >> key_shift)
      keys[lane] = (whole ^ flip) & record_mask(tags[lane])
    }

    displaced = storage.load(at, row_of(key.word), edit observer)
    storage.store(at, key_row, displaced, edit observer)
    storage.store(at, row_of(key.word), keys, edit observer)
  }
}
