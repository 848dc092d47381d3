// Moves each record by its own distance, with one pass over the slots for each bit of a distance.
// In the pass for bit k, every slot takes the record that's 2^k away if its distance has that bit.
// A record's distance is in its tag, above the record bit.
//
// The records have to keep their order, and no distance may be less than the one before it. Then no
// two ever meet, as long as a move to the front starts with the lowest bit. A move to the back is
// the same thing in reverse, so it starts with the highest.

import cpu/simd512
import ./recording { Observer }
import ./rows { Row, combine, lanes, mask_of, window }
import ./storage { Storage, record_bit, tag_row }

pub type End = front | back

// Returns the tag of a record that has to move by `distance` slots.
pub inline fn tag_for(distance: secret u64) -> secret u64 { (distance <<% 1) | record_bit }

// Moves every record toward one end by its distance, and leaves the other slots blank.
pub fn shift<words>(edit storage: Storage<words>, toward: End, edit observer: any Observer) {
  if storage.group_count() == 0 { return }
  bit_count = (storage.group_count() * lanes - 1).bit_width()
  for pass in 0..bit_count {
    bit = if toward is :front { pass } else { bit_count - 1 - pass }
    match bit {
      0 => shift_groups<words, 1>(edit storage, bit, toward, edit observer)
      1 => shift_groups<words, 2>(edit storage, bit, toward, edit observer)
      2 => shift_groups<words, 4>(edit storage, bit, toward, edit observer)
      else => shift_groups<words, lanes>(edit storage, bit, toward, edit observer)
    }
  }
}

// How many groups away a pass reads.
inline fn reach(bit: Int) -> Int { max((1 << bit) / lanes, 1) }

// Does one pass in place, starting from the end that the records move toward, so that each group
// reads one that hasn't changed yet. `crossing` lanes come from that group, and the rest are its
// own.
simd fn shift_groups<words, crossing>(
  edit storage: Storage<words>,
  bit: Int,
  toward: End,
  edit observer: any Observer,
) {
  simd512.enable()

  count = storage.group_count()
  moving_bit = u64(2) << bit
  for from_end in 0..count {
    // A group with nothing that far away reads itself instead, and nothing arrives from it.
    has_source = from_end + reach(bit) < count
    source_from_end = if has_source { from_end + reach(bit) } else { from_end }
    group = if toward is :front { from_end } else { count - 1 - from_end }
    source = if toward is :front { source_from_end } else { count - 1 - source_from_end }

    tags = storage.load(group, tag_row, edit observer)
    var source_tags = storage.load(source, tag_row, edit observer)
    for lane in 0..lanes { source_tags[lane] &= mask_of(has_source) }
    arriving_tags = incoming<crossing>(tags, source_tags, toward)

    var arrives: secret Row = [0; lanes], stays: secret Row = [0; lanes]
    for lane in 0..lanes {
      arrives[lane] = mask_of(arriving_tags[lane] & moving_bit == moving_bit)
      stays[lane] = mask_of(tags[lane] & (moving_bit | record_bit) == record_bit)
    }

    storage.store(group, tag_row, combine(arrives, arriving_tags, stays, tags), edit observer)
    for row in 1..words + 1 {
      own = storage.load(group, row, edit observer)
      arriving = incoming<crossing>(own, storage.load(source, row, edit observer), toward)
      storage.store(group, row, combine(arrives, arriving, stays, own), edit observer)
    }
  }
}

// Returns the word that each lane would get if every slot moved.
inline fn incoming<crossing>(own: secret Row, source: secret Row, toward: End) -> secret Row {
  if toward is :front {
    window<crossing>(own, source)
  } else {
    window<lanes - crossing>(source, own)
  }
}
