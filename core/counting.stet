// Counts a storage's records, from their tags.

import ./recording { Observer }
import ./rows { Row, lanes }
import ./storage { Storage, tag_row }
import ./tags { record_bit }

// How many of the slots from `start` to `end` hold a record.
pub spec fn records_in<words>(storage: Storage<words>, start: Int, end: Int) -> Int {
  claim 0 <= result <= max(end - start, 0)
  claim (result == 0) == every slot in start..end { not storage.has_record(slot) }
  decreases max(end - start, 0)

  if end <= start {
    0
  } else {
    records_in(storage, start, end - 1) + Int(storage.has_record(end - 1))
  }
}

spec fn sum_of(row: Row) -> Int {
  Int(row[0]) + row[1] + row[2] + row[3] + row[4] + row[5] + row[6] + row[7]
}

proof fn records_in_two_parts<words>(storage: Storage<words>, start: Int, middle: Int, end: Int) {
  require start <= middle <= end
  claim records_in(storage, start, end)
    == records_in(storage, start, middle) + records_in(storage, middle, end)
}

proof fn records_in_group<words>(storage: Storage<words>, start: Int, end: Int) {
  require start <= end
  claim every lane in 0..lanes {
    records_in(storage, start, end + lane + 1)
      == records_in(storage, start, end + lane) + storage.word(end + lane, tag_row) % 2
  }
}

// Returns how many of the slots from `start` on hold a record.
pub simd fn count_records<words>(
  storage: Storage<words>,
  start: Size,
  edit observer: any Observer,
) -> secret Int {
  proved require start <= storage.group_count * lanes
  claim result == records_in(storage, start, storage.slot_count())

  spec first = start.ceil_div(lanes)
  var counts: secret Row = [0; lanes]
  for group in start.ceil_div(lanes)..storage.group_count {
    // No lane's count can wrap, since each group adds at most one.
    invariant every lane in 0..lanes { counts[lane] <= group - first }
    invariant sum_of(counts) == records_in(storage, first * lanes, group * lanes)

    tags = storage.load(storage.locate(group), tag_row, edit observer)
    for lane in 0..lanes { counts[lane] +%= tags[lane] & record_bit }
    proof records_in_group(storage, first * lanes, group * lanes)
  }

  var count: secret u64 = 0
  for lane in 0..lanes { count +%= counts[lane] }

  // That leaves the slots before the first whole group.
  proof records_in_two_parts(storage, start, first * lanes, storage.slot_count())
  for slot in start..start.round_up(lanes) {
    invariant count
      == records_in(storage, first * lanes, storage.slot_count()) + records_in(storage, start, slot)

    count +%= storage.load_word(slot, tag_row, edit observer) & record_bit
  }

  Int.wrap(count)
}
