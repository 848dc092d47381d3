// Moves records to the front, in order. Each has to move by the amount of padding before it.

import ./recording { Access, Observer }
import ./rows { lanes, mask_of }
import ./shifts { shift, tag_for }
import ./storage { Storage, record_bit, tag_row }

// Makes padding of each slot that isn't marked, and closes the gaps.
pub fn keep_marked<words>(
  edit storage: Storage<words>,
  marks: secret [Bool],
  edit observer: any Observer,
) {
  // Only the tags are cleared, since the shifts blank every slot whose tag says that it's padding.
  for slot in 0..marks.size {
    observer.observe(Access { kind: :read, array: :argument, index: slot })
    tag = storage.load_word(slot, tag_row, edit observer)
    storage.store_word(slot, tag_row, tag & mask_of(marks[slot]), edit observer)
  }

  close_gaps(edit storage, is_enabled: true, edit observer)
}

// If it isn't enabled, it makes the same accesses and moves nothing.
pub fn close_gaps<words>(
  edit storage: Storage<words>,
  is_enabled: secret Bool,
  edit observer: any Observer,
) {
  var gaps: secret u64 = 0
  for slot in 0..storage.group_count * lanes {
    is_record = storage.load_word(slot, tag_row, edit observer) & record_bit != 0
    storage.store_word(slot, tag_row, tag_for(gaps) & mask_of(is_record), edit observer)
    gaps +%= u64(is_enabled & (not is_record))
  }

  shift(edit storage, :front, edit observer)
}
