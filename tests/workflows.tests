// Worked examples in which each call relies on what the one before it left.

import oblivious { Fill, Recorder, Table, Total }
import ./support/tables { Plain, Slots, contents, largest, observed_table_of, table_of }

// Expands the table, and returns whether that touched scratch space.
fn expands_with_scratch(edit table: Table<2, Recorder>, destinations: [Int], size: Size) -> Bool {
  table.observer = Recorder {}
  table.expand(destinations, size)
  table.observer.accesses.any(access => access.array is :scratch)
}

test "both tables of a match keep the fast path of an expansion, until a slot is set" {
  var table = observed_table_of<Recorder, 2>([[7, 1], none, [3, 2], [7, 4]])
  var second = observed_table_of<Recorder, 2>([none, [3, 9]])
  table.total_by([0], [Total { word: 1, way: :sum }])
  second.sort_by(0)
  marks = reveal table.match_by([0], edit second, [0], [Fill { word: 1, from: 1, way: :first }])
  expect marks == [false, true, false, false]

  is_set = each(false, true)
  if is_set { table.set(0, [7, 5], is_record: true) }
  expect expands_with_scratch(edit table, [1, 3, 0, 0], 4) == is_set
  expect contents(edit table) == [none, [7, 5], none, [3, 9]]
  expect not expands_with_scratch(edit second, [1, 0], 2)
  expect contents(edit second) == [none, [3, 9]]
}

test "a match finds a record that was placed, but none that was dropped" {
  slots: Plain = [[largest, 1], [0, 2], none]
  fills = [Fill { word: 1, from: 1, way: :count }]
  var table = table_of(slots), second = table_of<2>([[largest, 8], [0, 8], [largest, 6]])
  second.compact([false; 3])
  expect (reveal table.match_by([0], edit second, [0], fills)) == [false, false, false]
  expect contents(edit table) == slots and contents(edit second) == [none, none, none]

  expect (reveal second.place([0, 0])) == (true, 0)
  expect (reveal table.match_by([0], edit second, [0], fills)) == [false, true, false]
  expect contents(edit table) == [[largest, 1], [0, 1], none]
}

test "a second total includes a record that was placed after the first" {
  totals = [Total { word: 1, way: :sum }, Total { word: 2, way: :count }]
  var table = table_of<3>([[7, 10, 0], [7, 20, 0], [3, 5, 0]])
  table.total_by([0], totals)
  expect contents(edit table) == [[7, 30, 2], [3, 5, 1], none]

  expect (reveal table.place([3, 6, 0])) == (true, 2)
  table.total_by([0], totals)
  expect contents(edit table) == [[7, 30, 1], [3, 11, 2], none]
}

test "a table can be scattered and padded after two refusals" {
  slots: Slots<1> = [none, [5], none, [6], none]
  destinations = [9, 1, 9, 0, 9]
  var table = table_of(slots)
  expect table.expand(destinations, 2) fails :bad_destinations
  expect contents(edit table) == slots
  expect table.pad_to(2) fails :record_cut_off
  expect contents(edit table) == slots

  table.scatter(destinations, 2)
  table.pad_to(5)
  expect contents(edit table) == [[6], [5], none, none, none]
}

test "records of no words are compacted, placed and counted" {
  empty = [u64(0); 0]
  var table = table_of<0>([empty, none, empty])
  table.compact([false, true, true])
  expect contents(edit table) == [empty, none, none] and reveal table.count() == 1

  for answer in [(true, 1), (true, 2), (false, 3)] { expect (reveal table.place(empty)) == answer }
  expect reveal table.count() == 3
}
