// Moves each record by its own distance, with one pass over the slots for each bit of a distance.
// In the pass for bit k, every slot takes the record that's 2^k away if its distance has that bit.
// A record's distance is in its tag, above the record bit.
//
// The records have to keep their order, and no distance may be less than the one before it. Then no
// two ever meet, as long as a move to the front starts with the lowest bit.

import cpu/simd512
import ./recording { Observer }
import ./rows { Row, combine, lanes, mask_of, window }
import ./storage { Storage, record_bit, tag_row }

// Returns the tag of a record that has to move by `distance` slots.
pub inline fn tag_for(distance: secret u64) -> secret u64 { (distance <<% 1) | record_bit }

// Moves every record toward the front by its distance, and leaves the other slots blank.
pub fn shift_to_front<words>(edit storage: Storage<words>, edit observer: any Observer) {
  if storage.group_count() == 0 { return }
  for bit in 0..(storage.group_count() * lanes - 1).bit_width() {
    match bit {
      0 => shift_groups<words, 1>(edit storage, bit, edit observer)
      1 => shift_groups<words, 2>(edit storage, bit, edit observer)
      2 => shift_groups<words, 4>(edit storage, bit, edit observer)
      else => shift_groups<words, lanes>(edit storage, bit, edit observer)
    }
  }
}

// How many groups away a pass reads.
inline fn reach(bit: Int) -> Int { max((1 << bit) / lanes, 1) }

// Does one pass in place. Each group reads one that the pass hasn't reached yet, and takes the
// lanes from `window_start` on of the two together.
simd fn shift_groups<words, window_start>(
  edit storage: Storage<words>,
  bit: Int,
  edit observer: any Observer,
) {
  simd512.enable()

  moving_bit = u64(2) << bit
  for group in 0..storage.group_count() {
    // A group with nothing that far away reads itself instead, and nothing arrives from it.
    has_source = group + reach(bit) < storage.group_count()
    source = if has_source { group + reach(bit) } else { group }

    tags = storage.load(group, tag_row, edit observer)
    var source_tags = storage.load(source, tag_row, edit observer)
    for lane in 0..lanes { source_tags[lane] &= mask_of(has_source) }
    arriving_tags = window<window_start>(tags, source_tags)

    var arrives: secret Row = [0; lanes], stays: secret Row = [0; lanes]
    for lane in 0..lanes {
      arrives[lane] = mask_of(arriving_tags[lane] & moving_bit == moving_bit)
      stays[lane] = mask_of(tags[lane] & (moving_bit | record_bit) == record_bit)
    }

    storage.store(group, tag_row, combine(arrives, arriving_tags, stays, tags), edit observer)
    for row in 1..words + 1 {
      own = storage.load(group, row, edit observer)
      arriving = window<window_start>(own, storage.load(source, row, edit observer))
      storage.store(group, row, combine(arrives, arriving, stays, own), edit observer)
    }
  }
}
