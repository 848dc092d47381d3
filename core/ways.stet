// The ways to combine a word over the records that share a key.

import ./rows { all_ones }

pub type Way = first | sum | least | greatest | count

// What no values combine to.
pub inline fn Way.initial(self) -> u64 {
  if self is :least { all_ones } else { 0 }
}

// Adds a value to what the values that come after it have combined to.
pub inline fn Way.combine(self, value: secret u64, later: secret u64) -> secret u64 {
  match self {
    :first => value
    :sum => capped_sum(value, later)
    :least => min(value, later)
    :greatest => max(value, later)
    :count => capped_sum(1, later)
  }
}

inline fn capped_sum(a: secret u64, b: secret u64) -> secret u64 { a +% min(b, all_ones -% a) }
