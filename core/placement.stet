// Puts a record in the first slot that's padding. Which slot that is mustn't show, so one pass
// reads every tag to find it, and another rewrites every row.

import cpu/simd512
import ./recording { Observer }
import ./rows { Row, lanes, mask_of, positions_in, select }
import ./storage { Storage, tag_row }
import ./tags { record_bit, record_mask }

// Returns the first of the slots before `size` that's padding, or `size` if none is.
pub simd fn first_padding<words>(
  storage: Storage<words>,
  size: Size,
  edit observer: any Observer,
) -> secret Int {
  proved require size <= storage.slot_count()
  claim 0 <= result <= size and every slot in 0..result { storage.has_record(slot) }
  claim result == size or not storage.has_record(result)

  simd512.enable()

  // Each lane finds its own first padding. A record's mask is above every position.
  var firsts: secret Row = [u64(size); lanes]
  for group in 0..storage.group_count {
    invariant every found in firsts { found == size or not storage.has_record(found) }
    invariant every slot in 0..group * lanes {
      storage.has_record(slot) or firsts[slot % lanes] <= slot
    }

    tags = storage.load(storage.locate(group), tag_row, edit observer)
    positions = positions_in(group)
    for lane in 0..lanes {
      firsts[lane] = min(firsts[lane], positions[lane] | record_mask(tags[lane]))
    }
  }

  // The storage's spare slots are padding too, but none of them is before `size`.
  var first: secret u64 = u64(size)
  for lane in 0..lanes { first = min(first, firsts[lane]) }
  Int.wrap(first)
}

// Whether nothing has changed but the target slot, which has been given as much of the record as is
// in the groups before `end` and the first `rows` of the next.
spec fn is_stored<words>(
  storage: Storage<words>,
  before: Storage<words>,
  target: Int,
  record: [u64; words],
  is_enabled: Bool,
  end: Int,
  rows: Int,
) -> Bool {
  every slot in 0..storage.slot_count() {
    every row in 0..=words {
      is_done = slot / lanes < end or (slot / lanes == end and row < rows)
      word = if row == tag_row { record_bit } else { record[row - 1] }
      storage.word(slot, row)
        == if is_enabled and is_done and slot == target { word } else { before.word(slot, row) }
    }
  }
}

// Stores a record in a private slot. If it isn't enabled, it makes the same accesses and changes
// nothing.
pub simd fn store_record<words>(
  edit storage: Storage<words>,
  target: secret Int,
  record: secret [u64; words],
  is_enabled: secret Bool,
  edit observer: any Observer,
) {
  claim is_stored(storage, old storage, target, record, is_enabled, storage.group_count, 0)

  simd512.enable()

  for group in 0..storage.group_count {
    invariant is_stored(storage, old storage, target, record, is_enabled, group, 0)

    at = storage.locate(group)
    positions = positions_in(group)
    var chosen: secret Row = [0; lanes]
    for lane in 0..lanes {
      chosen[lane] = mask_of(is_enabled & (positions[lane] == u64.wrap(target)))
    }

    for row in 0..words + 1 {
      invariant is_stored(storage, old storage, target, record, is_enabled, group, row)

      word = if row == tag_row { record_bit } else { record[row - 1] }
      values = select(chosen, [word; lanes], storage.load(at, row, edit observer))
      storage.store(at, row, values, edit observer)
    }
  }
}
