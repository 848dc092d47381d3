// Inputs with the same public sizes have to produce identical sequences of reads and writes.

import oblivious { Fill, Order, Recorder, Refusal, Table, Total, Way }
import ./support/lists { up_to }
import ./support/samples { sample_destinations, sample_marks, sample_of, sample_positions }
import ./support/tables { Plain, block_sizes, observed_table_of }

// Runs an operation on several tables of one size, including the loading of each. The operation is
// given a seed from which to make its own private arguments.
fn expect_one_trace<words>(
  size: Size,
  seed: u32,
  operation: fn(edit Table<words, Recorder>, Int) fails Refusal,
) {
  block_bytes = block_sizes[seed % block_sizes.size]
  var first = observed_table_of<Recorder, words>(List.filled(size, none), block_bytes)
  operation(edit first, 0)
  for other_seed in Int(seed)..Int(seed) + 3 {
    var other = observed_table_of<Recorder, words>(sample_of<words>(size, other_seed), block_bytes)
    operation(edit other, other_seed)
    expect other.observer.first_difference(first.observer) is none
  }
}

test "the trace of reading a table depends only on its size" (size: u8, seed: u32) {
  expect_one_trace<2>(size, seed, (edit table, _) => {
    _ = table.count()
    for position in 0..size { _ = table.get(position) }
  })
}

test "the trace of padding depends only on sizes, even if it's refused" (
  size: u8,
  new_size: u8,
  seed: u32,
) {
  expect_one_trace<2>(size, seed, (edit table, _) => {
    table.pad_to(new_size) catch _ {}
  })

  expect_one_trace<2>(size, seed, (edit table, _) => table.truncate(new_size))
}

// The last round has no free slot.
test "no trace shows where a record was placed, or whether it fit" {
  (size, block_bytes) = (each(1, 64, 70), each(block_sizes))
  traces = List.filled_by(size + 1, free => {
    slots: Plain = List.filled_by(size, at => if at == free { none } else { [u64(at), 1] })
    var table = observed_table_of<Recorder, 2>(slots, block_bytes)
    expect (reveal table.place([u64(free), 2])) == (free < size, free)
    table.expand(up_to(size), size)
    table.observer
  })

  expect traces.all(other => other.first_difference(traces[0]) is none)
}

test "the trace of a sort depends only on sizes" (size: u8, seed: u32, by_second: Bool) {
  expect_one_trace<2>(size, seed, (edit table, _) => table.sort_by(Int(by_second)))
}

test "the trace of a compaction doesn't show which records were marked" (size: u8, seed: u32) {
  expect_one_trace<2>(
    size,
    seed,
    (edit table, own_seed) => table.compact(sample_marks(size, own_seed)),
  )
}

test "the trace of spreading doesn't show the destinations" (size: u8, spare: u8, seed: u32) {
  new_size = Int(size) + spare
  expect_one_trace<2>(size, seed, (edit table, own_seed) => {
    table.expand(sample_positions(size, new_size, own_seed).sorted(), new_size)
    table.scatter(sample_positions(new_size, new_size, own_seed), new_size)
  })
}

test "expanding a compacted table has one trace, even if it's refused" (size: u8, seed: u32) {
  expect_one_trace<2>(size, seed, (edit table, own_seed) => {
    table.compact(sample_marks(size, own_seed))
    destinations = sample_positions(size, 300, own_seed)
    table.expand(
      if own_seed % 2 == 0 { destinations.sorted() } else { destinations },
      300,
    ) catch _ {}
  })
}

test "a table of many blocks has one trace" {
  expect_one_trace<2>(1350, 0, (edit table, own_seed) => {
    table.sort_by(1)
    table.compact(sample_marks(1350, own_seed))
    table.scatter(sample_positions(1350, 1500, own_seed), 1500)
    table.expand(sample_positions(1500, 1600, own_seed).sorted(), 1600)
  })
}

// The table that's all padding is never refused, and the others almost always are.
test "a refused spread has the same trace as one that succeeds" (
  size: u8,
  new_size: u8,
  seed: u32,
) {
  clashing = List.filled(size, 0)
  expect_one_trace<2>(size, seed, (edit table, _) => {
    table.expand(clashing, new_size) catch _ {}
  })

  expect_one_trace<2>(size, seed, (edit table, _) => {
    table.scatter(clashing, new_size) catch _ {}
  })
}

fn expect_one_trace_of_every_call<words>(size: Size, seed: u32) {
  expect_one_trace<words>(size, seed, (edit table, own_seed) => {
    table.expand(List.filled(size, 0), size) catch _ {}
    table.scatter(sample_positions(size, 2 * size, own_seed), 2 * size)
    if words > 0 { table.sort_by(words - 1, :descending) }
    table.truncate(size)
    table.compact(sample_marks(size, own_seed))
    table.expand(sample_positions(size, 2 * size, own_seed).sorted(), 2 * size)
    table.pad_to(size) catch _ {}
  })

  expect_one_trace<words>(size, seed, (edit table, own_seed) => {
    _ = table.place([u64(own_seed); words])
  })

  if words > 0 {
    expect_one_trace<words>(size, seed, (edit table, _) => {
      var second = copy table
      _ = table.match_by([0], edit second, [words - 1], [Fill { word: 0, from: 0, way: :sum }])
      table.total_by([0, words - 1])
    })
  }
}

test "records of other widths have one trace" (size: u8, seed: u32) {
  expect_one_trace_of_every_call<0>(size, seed)
  expect_one_trace_of_every_call<1>(size, seed)
  expect_one_trace_of_every_call<3>(size, seed)
  expect_one_trace_of_every_call<9>(size, seed)
}

// A call, with just its public arguments. A position wraps around, and the other numbers are sizes.
// A total or a match that combines nothing has both words as its key.
type PublicCall =
  | push
  | get(u8)
  | set(u8)
  | place
  | count
  | sort(Bool, Order)
  | compact
  | expand(u8)
  | scatter(u8)
  | pad_to(u8)
  | truncate(u8)
  | total_by(Way?)
  | match_by(u8, Way?)

type PublicCalls = List<PublicCall> where it.size <= 8

// A refusal leaves the old size, which is public. This gives the table the size that was asked for,
// off the record, so that its later calls can be compared with those of one that wasn't refused.
fn force_size(edit table: Table<2, Recorder>, size: Size) {
  recorded = table.observer.accesses.size
  table.truncate(size)
  table.pad_to(size) catch _ { panic("lengthening can't be refused") }
  table.observer.accesses.truncate(recorded)
}

fn make_call(edit table: Table<2, Recorder>, call: PublicCall, seed: Int) {
  match call {
    :push => table.push([u64(seed), 1])
    :get(position) => if table.size > 0 { _ = table.get(position % table.size) }
    :set(position) => if table.size > 0 {
      table.set(position % table.size, [u64(seed), 2], is_record: seed % 2 == 1)
    }
    :place => { _ = table.place([u64(seed), 3]) }
    :count => { _ = table.count() }
    :sort(by_second, order) => table.sort_by(Int(by_second), order)
    :compact => table.compact(sample_marks(table.size, seed))
    :expand(size) => {
      destinations = sample_destinations(table.size, size, seed)
      table.expand(destinations, size) catch _ { force_size(edit table, size) }
    }
    :scatter(size) => {
      destinations = sample_destinations(table.size, size, seed)
      table.scatter(destinations, size) catch _ { force_size(edit table, size) }
    }
    :pad_to(size) => table.pad_to(size) catch _ { force_size(edit table, size) }
    :truncate(size) => table.truncate(size)
    :total_by(none) => table.total_by([1, 0])
    :total_by(some(way)) => table.total_by([0], [Total { word: 1, way }])
    :match_by(size, combined) => {
      var second = observed_table_of<Recorder, 3>(sample_of<3>(size, seed + 1))
      _ = if combined is some(way) {
        table.match_by([0], edit second, [2], [Fill { word: 0, from: 1, way }])
      } else {
        table.match_by([1, 0], edit second, [0, 2])
      }
    }
  }
}

fn expect_one_trace_of_calls(size: Size, seed: u32, calls: [PublicCall]) {
  expect_one_trace<2>(size, seed, (edit table, own_seed) => {
    for call in calls { make_call(edit table, call, own_seed) }
  })
}

// Whatever a table remembers from one call mustn't let a later one show anything private.
test "any mix of calls has one trace, whichever are refused" (
  size: u8,
  seed: u32,
  calls: PublicCalls,
) {
  expect_one_trace_of_calls(size, seed, calls)
}

const each_call: List<PublicCall> = [
  :push,
  :get(1),
  :set(1),
  :place,
  :count,
  :sort(true, :descending),
  :compact,
  :expand(12),
  :scatter(12),
  :pad_to(3),
  :truncate(6),
  :total_by(:sum),
  :match_by(5, :least),
]

test "any three kinds of call have one trace, whichever are refused" {
  (first, second) = (each(each_call), each(each_call))
  for third in each_call { expect_one_trace_of_calls(9, 4, [first, second, third]) }
}
