// Puts a record in the first slot that's padding. Which slot that is mustn't show, so one pass
// reads every tag to find it, and another rewrites every row.

import cpu/simd512
import ./recording { Observer }
import ./rows { Row, lanes, mask_of, positions_in, select }
import ./storage { Storage, record_bit, record_mask, tag_row }

// Returns the first of the slots before `size` that's padding, or `size` if none is.
pub simd fn first_padding<words>(
  storage: Storage<words>,
  size: Size,
  edit observer: any Observer,
) -> secret Int {
  simd512.enable()

  // Each lane finds its own first padding. A record's mask is above every position.
  var firsts: secret Row = [u64(size); lanes]
  for group in 0..storage.group_count {
    tags = storage.load(storage.place(group), tag_row, edit observer)
    positions = positions_in(group)
    for lane in 0..lanes {
      firsts[lane] = min(firsts[lane], positions[lane] | record_mask(tags[lane]))
    }
  }

  // The storage's spare slots are padding too, but none of them is before `size`.
  var first: secret u64 = u64(size)
  for lane in 0..lanes { first = min(first, firsts[lane]) }
  Int.wrap(first)
}

// Stores a record in a private slot. If it isn't enabled, it makes the same accesses and changes
// nothing.
pub simd fn store_record<words>(
  edit storage: Storage<words>,
  target: secret Int,
  record: secret [u64; words],
  is_enabled: secret Bool,
  edit observer: any Observer,
) {
  simd512.enable()

  for group in 0..storage.group_count {
    at = storage.place(group)
    positions = positions_in(group)
    var chosen: secret Row = [0; lanes]
    for lane in 0..lanes {
      chosen[lane] = mask_of(is_enabled & (positions[lane] == u64.wrap(target)))
    }

    for row in 0..words + 1 {
      word = if row == tag_row { record_bit } else { record[row - 1] }
      values = select(chosen, [word; lanes], storage.load(at, row, edit observer))
      storage.store(at, row, values, edit observer)
    }
  }
}
