// What a slot's tag holds. Bit 0 is 1 for a record and 0 for padding. The other bits are scratch
// space, which each algorithm sets before it reads them, so between calls they mean nothing. Most
// use them for one *number*, which starts at bit 1. These are all of their meanings:
//
// - A *rank* orders a sort by key (ranks.stet). Bit 62 is the key's lowest bit, bit 61 is set for
//   padding, and bits 1 to 60 are the slot's position before the sort.
// - A *distance* steers a compaction (compaction.stet and shifts.stet). A record's number is how
//   far it has to move toward the front. Padding's tag is zero.
// - A *label* starts a spread (expansion.stet). A record's number is its destination, or the new
//   size if that's out of range. Padding's tag is zero.
// - A *sort tag* orders a scatter (expansion.stet). A record keeps its label, and padding has just
//   bit 62. If the call will be refused, every slot's number is its position.
// - A *route* ends a spread (expansion.stet and comparators.stet). A record's number has the bits
//   of its position that must change, or none if the call will be refused. Padding's tag is zero.
// - A *return tag* sorts a worksheet back (worksheet.stet). Bit 1 is the slot's mark, and the bits
//   from 2 up are the position that it started in.

import ./rows { choose, mask_of, sign_mask }

pub const record_bit: u64 = 1

const rank_key_shift = 62
const rank_padding_bit: u64 = 1 << 61
const above_every_label: u64 = 1 << 62
const return_mark_bit: u64 = 2

pub spec fn is_record(tag: u64) -> Bool { tag % 2 == 1 }

pub inline fn has_record_bit(tag: secret u64) -> secret Bool { tag & record_bit != 0 }

// Returns a mask that's set if the tag is a record's.
pub inline fn record_mask(tag: constant_time u64) -> constant_time u64 { 0 -% (tag & record_bit) }

// Returns a record's tag that holds a number.
pub inline fn tag_for(number: constant_time u64) -> constant_time u64 {
  (number <<% 1) | record_bit
}

// Returns a mask that's set if the tag's number has a bit. That's bit `bit + 1` of the tag, which
// the shift takes to bit 63, the sign.
pub inline fn number_bit_mask(tag: constant_time u64, bit: Int) -> constant_time u64 {
  require 0 <= bit <= 62

  sign_mask(tag <<% (62 - bit))
}

// Returns the two numbers that a slot is sorted by. Both have to be below 2^63, so the first is the
// key without its lowest bit. The second is the new tag, whose position breaks ties. Padding is
// also given the largest key, so it follows every record.
pub inline fn rank_of(
  key: constant_time u64,
  tag: constant_time u64,
  position: u64,
  flip: u64,
) -> constant_time (u64, u64) {
  is_padding = ~record_mask(tag)
  whole = (key ^ flip) | is_padding
  flags = ((whole & 1) <<% rank_key_shift) | (is_padding & rank_padding_bit) | (tag & record_bit)
  (whole >> 1, flags | (position <<% 1))
}

// Returns the key that a rank was made from, or zero for padding.
pub inline fn key_of(
  first: constant_time u64,
  tag: constant_time u64,
  flip: u64,
) -> constant_time u64 {
  whole = (first <<% 1) | (tag >> rank_key_shift)
  (whole ^ flip) & record_mask(tag)
}

// A sort by key leaves each slot with its rank's tag, which has the position that it came from.
pub inline fn position_before_sort(tag: constant_time u64) -> constant_time u64 {
  (tag & (rank_padding_bit - 1)) >> 1
}

pub spec fn is_sort_tag(tag: u64, label: u64, slot: Int, is_valid: Bool) -> Bool {
  opaque

  is_record(tag) == is_record(label)
    and if not is_valid {
      tag / 2 == slot
    } else if is_record(label) {
      tag == label
    } else {
      tag >= above_every_label
    }
}

pub inline fn sort_tag(label: secret u64, position: u64, is_valid: secret Bool) -> secret u64 {
  claim if position < 1 << 62 { is_sort_tag(result, label, Int(position), is_valid) }

  kept = mask_of(is_valid) | record_bit
  tag = label | (above_every_label & ~record_mask(label))
  (tag & kept) | ((position <<% 1) & ~kept)
}

// A record stays a record. Its route leads to its label's slot, or nowhere if the call is refused.
// Positions count the `missing` slots too.
pub spec fn is_route(tag: u64, label: u64, position: Int, missing: Int, is_valid: Bool) -> Bool {
  opaque

  if not is_record(label) { return tag == 0 }
  if not is_valid { return tag == record_bit }
  is_record(tag) and (label >= above_every_label or position ^ Int(tag / 2) == missing + label / 2)
}

pub inline fn route_tag(
  label: secret u64,
  position: u64,
  missing: u64,
  is_valid: secret Bool,
) -> secret u64 {
  claim if missing <= position < 1 << 60 {
    is_route(result, label, Int(position), Int(missing), is_valid)
  }

  changes = position ^ (missing +% (label >> 1))
  tag_for(changes & mask_of(is_valid)) & record_mask(label)
}

pub spec fn is_return_tag(tag: u64, origin: u64, mark: Bool, is_record: Bool) -> Bool {
  opaque

  (origin >= 1 << 61 or tag / 4 == origin)
    and is_marked(tag) == mark
    and (tag % 2 == 1) == is_record
}

// Returns a tag that sorts a slot back to its origin, and takes a mark there.
pub inline fn return_tag(
  origin: secret u64,
  mark: secret Bool,
  is_record: secret Bool,
) -> secret u64 {
  claim is_return_tag(result, origin, mark, is_record)

  (origin <<% 2) | choose(mark, return_mark_bit, 0) | u64(is_record)
}

pub inline fn is_marked(tag: secret u64) -> secret Bool { tag & return_mark_bit != 0 }
