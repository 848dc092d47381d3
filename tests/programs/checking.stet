// The check that the programs for large tables share.

import oblivious { Table }

// Panics unless the table has `size` slots, each of which holds what `slot_at` gives for its
// position. None stands for padding.
pub fn check_slots<words>(
  name: Str,
  edit table: Table<words>,
  size: Size,
  slot_at: fn(u64) -> [u64; words]?,
) {
  if table.size != size { panic("{name} left {table.size} slots of {words} words") }
  for position in 0..size {
    slot = slot_at(u64(position))
    (is_record, record) = table.get(position)
    expected = slot else [0; words]
    var differs = is_record != (slot is not none)
    for word in 0..words { differs |= record[word] != expected[word] }
    if reveal differs {
      panic("{name} is wrong at slot {position}, with records of {words} words")
    }
  }
}
