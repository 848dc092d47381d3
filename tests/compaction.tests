import oblivious { Recorder }
import ./support/models { padded, plain_compact }
import ./support/samples { sample, sample_marks }
import ./support/tables { Plain, Record, block_sizes, contents, observed_table_of, table_of }

fn expect_marked_records(slots: Plain, marks: [Bool]) {
  expected = plain_compact(slots, marks)
  for block_bytes in block_sizes {
    var table = table_of(slots, block_bytes)
    table.compact(marks)
    expect contents(edit table) == expected
  }
}

fn numbered(size: Size) -> Plain { List.filled_by(size, at => some([u64(at), u64(size - at)])) }

test "compaction keeps exactly the marked records, in order" (marked: List<(Record?, Bool)>) {
  expect_marked_records(marked.map(pair => pair.0), marked.map(pair => pair.1))
}

test "compaction works at every length" {
  size = each(0..=260)
  expect_marked_records(sample(size, size), sample_marks(size, size))
}

test "compaction works on longer tables" (extra: u8, seed: u32) {
  size = 8 * Int(extra)
  expect_marked_records(sample(size, seed), sample_marks(size, seed))
}

test "compaction works when it takes several bands of passes" {
  expect_marked_records(numbered(9000), List.filled_by(9000, at => at % 3 == 0 or at > 8500))
  expect_marked_records(numbered(9000), List.filled_by(9000, at => at % 97 == 5 or at > 8900))
}

test "compaction works when it takes two bands that reach across blocks" {
  slots = numbered(70_001)
  marks = List.filled_by(slots.size, at => at % 997 == 5 or at > 69_000)
  var table = table_of(slots, block_bytes: 0)
  table.compact(marks)
  expect contents(edit table) == plain_compact(slots, marks)
}

test "compaction works for every way of marking twelve records" {
  for pattern in 0..1 << 12 {
    expect_marked_records(numbered(12), List.filled_by(12, at => (pattern >> at) & 1 == 1))
  }
}

test "a single record reaches the front from anywhere" {
  marked = each(0..130)
  expect_marked_records(numbered(130), List.filled_by(130, at => at == marked))
}

test "compacting again doesn't bring back what was dropped" {
  var table = table_of(numbered(40))
  table.compact(List.filled_by(40, at => at >= 37))
  table.compact(List.filled_by(40, at => at != 1))
  expect contents(edit table) == padded([[37, 3], [39, 1]], 40)
}

test "compaction takes fewer accesses than sorting" {
  var compacted = observed_table_of<Recorder, 2>(numbered(2048))
  var sorted = observed_table_of<Recorder, 2>(numbered(2048))
  compacted.observer = Recorder {}
  sorted.observer = Recorder {}
  compacted.compact(sample_marks(2048, 1))
  sorted.sort_by(0)
  expect compacted.observer.accesses.size < sorted.observer.accesses.size
}
