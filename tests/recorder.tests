// Equal traces only show something if the recorder sees every access. These tests check that it
// does, in each call and each array.

import oblivious { Access, AccessKind, Array, Fill, Recorder, Total }
import ./support/lists { up_to }
import ./support/samples { sample, sample_marks, sample_of }
import ./support/tables { block_sizes, observed_table_of, table_of }

// `expand_packed` is an expansion that follows a compaction.
type Call = sort | compact | expand | expand_packed | scatter

fn trace_of(call: Call, size: Size, block_bytes: Size) -> List<Access> {
  var table = observed_table_of<Recorder, 2>(sample(size, 4), block_bytes)
  if call is :expand_packed { table.compact(List.filled(size, true)) }
  table.observer = Recorder {}
  match call {
    :sort => table.sort_by(1)
    :compact => table.compact(sample_marks(size, 1))
    :expand | :expand_packed => table.expand(up_to(size), size) catch _ { panic("they're valid") }
    :scatter => table.scatter(up_to(size), size) catch _ { panic("they're valid") }
  }

  table.observer.accesses
}

fn indexes(trace: [Access], kind: AccessKind, array: Array) -> List<Int> {
  trace.filter(access => access.kind == kind and access.array == array).map(access => access.index)
}

fn distinct(indexes: [Int]) -> List<Int> { Set.of(indexes).keys().sorted() }

test "each mark or destination is read once, in order, and is never written" {
  (call, size) = (each(Call.all), each(0, 1, 7, 8, 9, 64, 65, 300))
  trace = trace_of(call, size, each(block_sizes))
  expect indexes(trace, :read, :argument) == if call is :sort { [] } else { up_to(size) }
  expect indexes(trace, :write, :argument).is_empty()
}

test "each call reads and writes every row of the table" {
  trace = trace_of(each(Call.all), 256, each(block_sizes))
  expect distinct(indexes(trace, each(AccessKind.all), :table)) == up_to(3 * 32)
}

test "each row of scratch space is written, and is later read" {
  call = each(Call.all)
  trace = trace_of(call, 256, each(block_sizes))
  rows_in_a_group = match call {
    :expand => 2
    :scatter => 1
    else => 0
  }

  expect distinct(indexes(trace, each(AccessKind.all), :scratch)) == up_to(rows_in_a_group * 32)

  var written = Set<Int>()
  for access in trace.filter(access => access.array is :scratch) {
    if access.kind is :write { _ = written.add(access.index) }
    expect written.has(access.index)
  }
}

// Returns the reads and the writes of the table, and then those of the scratch space. With these
// sizes, every kind of step runs.
fn access_counts(call: Call) -> [Int; 4] {
  trace = trace_of(call, 1350, block_bytes: 4000)
  [
    indexes(trace, :read, :table).size,
    indexes(trace, :write, :table).size,
    indexes(trace, :read, :scratch).size,
    indexes(trace, :write, :scratch).size,
  ]
}

// A step that went unreported would lower one of these. They only record today's steps, so update
// them when you change the steps on purpose.
test access_counts {
  :sort          => [15_120, 14_944, 0, 0]
  :compact       => [7685, 7685, 0, 0]
  :expand        => [9605, 9429, 5358, 5534]
  :expand_packed => [2272, 2272, 0, 0]
  :scatter       => [16_688, 16_512, 4640, 4816]
}

test "placing reads each tag, and then rewrites each row once, with no scratch space" {
  var table = observed_table_of<Recorder, 2>(List.filled(250, none), each(block_sizes))
  table.observer = Recorder {}
  _ = table.place([104, 9])

  trace = table.observer.accesses
  expect indexes(trace, :read, :table) == List.filled_by(32, group => 3 * group) + up_to(3 * 32)
  expect indexes(trace, :write, :table) == up_to(3 * 32)
  expect trace.all(access => access.array is :table)
}

test "an expansion still skips closing the gaps if a record was placed since the compaction" {
  var table = observed_table_of<Recorder, 2>([none, [101, 5]])
  table.compact([true, true])
  _ = table.place([104, 9])
  table.expand([1, 3], 4)
  expect table.observer.accesses.all(access => access.array is not :scratch)
}

// Its key has two words, so that every kind of step runs.
fn trace_of_total(size: Size) -> List<Access> {
  var table = observed_table_of<Recorder, 3>(sample_of<3>(size, 4), block_bytes: 4000)
  table.observer = Recorder {}
  table.total_by([0, 1], [Total { word: 2, way: :sum }])
  table.observer.accesses
}

// Returns each table's trace.
fn traces_of_match(size: Size, second_size: Size) -> (List<Access>, List<Access>) {
  var table = observed_table_of<Recorder, 2>(sample(size, 4), block_bytes: 4000)
  var second = observed_table_of<Recorder, 3>(sample_of<3>(second_size, 4))
  (table.observer, second.observer) = (Recorder {}, Recorder {})
  _ = table.match_by([0, 1], edit second, [1, 0], [Fill { word: 1, from: 2, way: :sum }])
  (table.observer.accesses, second.observer.accesses)
}

test "a total reads and writes every row of the table and the scratch space, and every mark" {
  (trace, kind) = (trace_of_total(250), each(AccessKind.all))
  expect distinct(indexes(trace, kind, :table)) == up_to(4 * 32)
  expect distinct(indexes(trace, kind, :scratch)) == up_to(4 * 32)
  expect distinct(indexes(trace, kind, :argument)) == up_to(250)
}

test "a match's trace has both tables, the scratch space and the marks" {
  (trace, _) = traces_of_match(250, 100)
  expect distinct(indexes(trace, :read, :table)) == up_to(3 * 32)
  expect indexes(trace, :write, :table) == List.filled_by(32, group => 3 * group + 2)
  expect indexes(trace, :read, :second_table).sorted() == up_to(4 * 16)
  expect indexes(trace, :write, :second_table).is_empty()

  kind = each(AccessKind.all)
  expect distinct(indexes(trace, kind, :scratch)) == up_to(4 * (32 + 16))
  expect indexes(trace, kind, :argument) == up_to(250)
}

test "the second table's own recorder sees just the reads of that table" {
  (trace, own) = traces_of_match(250, 100)
  reads = indexes(trace, :read, :second_table)
  expect own == reads.map(index => Access { kind: :read, array: :table, index })
}

test "a second table that has no recorder is still in the first's trace" {
  var table = observed_table_of<Recorder, 2>(sample(9, 4)), second = table_of(sample_of<1>(100, 4))
  _ = table.match_by([0], edit second, [0])
  expect indexes(table.observer.accesses, :read, :second_table).sorted() == up_to(2 * 16)
}

// Like `access_counts`, this only records today's steps.
test "a total and a match make a known number of accesses to each array" {
  counts = [trace_of_total(1350), traces_of_match(1350, 700).0].map(trace => {
    Array.all.map(array => trace.count(access => access.array == array))
  })

  expect counts == [[22_814, 182_358, 4050, 0], [2230, 306_390, 2700, 352]]
}
