// The ways to combine a word over the records that share a key.

import ./rows { all_ones }

pub type Way = first | sum | least | greatest | count

// What some values combine to. They're in the order of their slots.
pub spec fn Way.applied_to(self, values: [u64]) -> Int {
  opaque

  match self {
    :first => values.first() else 0
    :sum => min(values.sum(), all_ones)
    :least => least_of(values)
    :greatest => greatest_of(values)
    :count => min(values.size, all_ones)
  }
}

spec fn least_of(values: [u64]) -> u64 {
  claim (values.size == 0 or values.has(result)) and every value in values { result <= value }

  if values.size == 0 { all_ones } else { min(values[0], least_of(values[1..])) }
}

spec fn greatest_of(values: [u64]) -> u64 {
  claim (values.size == 0 or values.has(result)) and every value in values { result >= value }

  if values.size == 0 { 0 } else { max(values[0], greatest_of(values[1..])) }
}

// What no values combine to.
pub inline fn Way.initial(self) -> u64 {
  claim result == @applied_to([])

  if self is :least { all_ones } else { 0 }
}

// Adds a value to what the values that come after it have combined to.
pub inline fn Way.combine(self, value: secret u64, later: secret u64) -> secret u64 {
  match self {
    :first => value
    :sum => capped_sum(value, later)
    :least => min(value, later)
    :greatest => max(value, later)
    :count => capped_sum(1, later)
  }
}

pub proof fn combine_adds_one_value(way: Way, value: u64, rest: [u64], later: u64) {
  require later == way.applied_to(rest)
  claim way.combine(value, later) == way.applied_to([value] + rest)
}

inline fn capped_sum(a: secret u64, b: secret u64) -> secret u64 { a +% min(b, all_ones -% a) }
