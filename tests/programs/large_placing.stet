// Places records among a million slots, and very wide ones among fewer. Unlike the tests, a build
// of this runs the real vector instructions.

import oblivious { Table, default_block_bytes }
import ./checking { check_slots }

fn booked_record<words>(position: Size) -> [u64; words] {
  var record = [u64(1); words]
  record[0] += u64(position)
  record
}

fn late_record<words>(turn: Size) -> [u64; words] { [u64(7 + turn); words] }

// Fills each of the free slots, which are given in order, and then tries a record that can't fit.
fn check_placing<words>(size: Size, free: [Int], block_bytes: Size) {
  name = "placing {words} words in blocks of {block_bytes} bytes"
  var table = Table<words>(block_bytes)
  for position in 0..size { table.push(booked_record<words>(position)) }
  for position in free { table.set(position, [0; words], is_record: false) }

  for turn, position in free {
    (is_placed, slot) = reveal table.place(late_record<words>(turn))
    if not is_placed { panic("{name} didn't find slot {position}") }
    if slot != position { panic("{name} chose slot {slot}, and not {position}") }
  }

  (is_extra_placed, extra_slot) = table.place([0; words])
  if reveal (is_extra_placed | (extra_slot != size)) {
    panic("{name} didn't say that the table was full")
  }

  if reveal table.count() != size { panic("{name} left the wrong count") }
  check_slots(name, edit table, size, position => if free.find(Int(position)) is some(turn) {
    late_record<words>(turn)
  } else {
    booked_record<words>(Size(position))
  })
}

fn main() {
  for block_bytes in [default_block_bytes, 0] {
    check_placing<2>(1_000_003, [64, 500_000, 1_000_002], block_bytes)
    check_placing<1500>(1001, [0, 7, 8, 1000], block_bytes)
  }
}
