// Spreads records to given slots. They're first packed at the front in the order of their
// destinations, and from there each one only has to move toward the back.

import ./bitonic
import ./compaction
import ./recording { Access, Observer }
import ./rows { lanes, mask_of }
import ./shifts { shift, tag_for }
import ./storage { Storage, record_bit, row_of, tag_row }

pub type DestinationOrder = increasing | any_order

// Fills the first `size` slots of `target`, which starts as padding. Returns false if the
// destinations aren't valid, and then `target` holds nothing of use.
pub fn spread<words>(
  source: Storage<words>,
  destinations: secret [Int],
  order: DestinationOrder,
  edit target: Storage<words>,
  size: Size,
  edit observer: any Observer,
) -> secret Bool {
  // The tags are needed for packing, so each destination travels in an extra word after its record.
  var packed = Storage<words + 1>.new(:scratch, source.block_bytes)
  packed.resize(destinations.size, edit observer)
  for group in 0..source.group_count {
    for row in 0..words + 1 {
      packed.store(
        packed.place(group),
        row,
        source.load(source.place(group), row, edit observer),
        edit observer,
      )
    }
  }

  for slot in 0..destinations.size {
    observer.observe(Access { kind: :read, array: :argument, index: slot })
    packed.store_word(slot, row_of(words), u64.wrap(destinations[slot]), edit observer)
  }

  match order {
    :increasing => compaction.close_gaps(edit packed, edit observer)
    :any_order => bitonic.sort(edit packed, words, is_descending: false, edit observer)
  }

  is_valid = set_distances<words>(edit packed, size, edit observer)

  // Valid destinations are all different, so every record is in a group that the target has.
  for group in 0..min(packed.group_count, target.group_count) {
    for row in 0..words + 1 {
      target.store(
        target.place(group),
        row,
        packed.load(packed.place(group), row, edit observer),
        edit observer,
      )
    }
  }

  shift(edit target, :back, edit observer)
  is_valid
}

// Tags each record with how far it has to move. Returns whether the destinations increase and are
// below `size`. A negative one has wrapped to a number that's larger than any size.
fn set_distances<words>(
  edit packed: Storage<words + 1>,
  size: Size,
  edit observer: any Observer,
) -> secret Bool {
  var is_valid: secret Bool = true, first_free: secret u64 = 0
  for slot in 0..packed.group_count * lanes {
    is_record = packed.load_word(slot, tag_row, edit observer) & record_bit != 0
    destination = packed.load_word(slot, row_of(words), edit observer)
    is_valid &= (not is_record) | ((first_free <= destination) & (destination < u64(size)))
    first_free = destination +% 1
    tag = tag_for(destination -% u64(slot))
    packed.store_word(slot, tag_row, tag & mask_of(is_record), edit observer)
  }

  is_valid
}
