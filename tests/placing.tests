import oblivious { Table }
import ./support/calls { place_in_both }
import ./support/tables { Plain, Record, block_sizes, contents, largest, table_of }

const booked: Plain = [[101, 5], [102, 6], [103, 7]]

test "each record is placed in the lowest free slot" {
  var table = table_of<2>([[101, 5], none, [103, 7], none])
  expect (reveal table.place([104, 9])) == (true, 1)
  expect contents(edit table) == [[101, 5], [104, 9], [103, 7], none]
  expect (reveal table.place([105, 2])) == (true, 3)
  expect table.size == 4 and reveal table.count() == 4
}

test "a record is placed as it was given, even beside an equal one" {
  record: Record = [each(0, largest); 2]
  var table = table_of<2>([none, none, none])
  expect (reveal table.place(record)) == (true, 0)
  expect (reveal table.place(record)) == (true, 1)
  expect contents(edit table) == [record, record, none]
}

test "placing fills the gaps that a scatter left" {
  var table = table_of(booked)
  table.scatter([3, 0, 1], 6)
  expect (reveal table.place([104, 9])) == (true, 2)
  expect (reveal table.place([105, 2])) == (true, 4)
  expect contents(edit table) == [[102, 6], [103, 7], [104, 9], [101, 5], [105, 2], none]
}

test "a record that's placed after a compaction can be expanded" {
  var table = table_of(booked)
  table.compact([false, true, false])
  expect (reveal table.place([104, 9])) == (true, 1)
  table.expand([1, 3, 0], 4)
  expect contents(edit table) == [none, [102, 6], none, [104, 9]]
}

test "a record that's placed where one was truncated can be sorted" {
  var table = table_of(booked)
  table.truncate(1)
  table.pad_to(3)
  expect (reveal table.place([104, 9])) == (true, 1)
  table.sort_by(1, :descending)
  expect contents(edit table) == [[104, 9], [101, 5], none]
}

// Unless the size is a multiple of 64, the storage has spare slots, which mustn't count as free.
test "a table with no free slot returns false, and doesn't change" {
  slots: Plain = List.filled(each(0..=130), [0, 0])
  var table = table_of(slots, each(block_sizes))
  expect (reveal table.place([104, 9])) == (false, slots.size)
  expect contents(edit table) == slots
}

test "a table of several blocks fills up in order, and then has no room" {
  var table = Table<2>(each(block_sizes))
  table.pad_to(131)
  for slot in 0..131 { expect (reveal table.place([u64(slot), 1])) == (true, slot) }
  expect (reveal table.place([131, 1])) == (false, 131)
  expect contents(edit table) == List.filled_by(131, slot => some([u64(slot), 1]))
}

test "a record that's placed in the last free slot is kept, and the next isn't" {
  var table = table_of<2>([[101, 5], none, [103, 7]])
  expect (reveal table.place([104, 9])) == (true, 1)
  expect (reveal table.place([105, 2])) == (false, 3)
  expect contents(edit table) == [[101, 5], [104, 9], [103, 7]]
  expect table.size == 3 and reveal table.count() == 3
}

test "a full table takes a record once it has been padded" {
  var slots: Plain = List.filled(each(0, 2), [0, 0])
  size = slots.size
  var table = table_of(slots)
  expect (reveal table.place([7, 7])) == (false, size)
  expect contents(edit table) == slots

  table.pad_to(size + 1)
  expect (reveal table.place([7, 7])) == (true, size)
  slots.push([7, 7])
  expect contents(edit table) == slots
}

test "a record that didn't fit after a compaction isn't expanded with the others" {
  var table = table_of(booked)
  table.compact([false, true, true])
  expect (reveal table.place([104, 9])) == (true, 2)
  expect (reveal table.place([105, 2])) == (false, 3)
  table.expand([0, 2, 4], 5)
  expect contents(edit table) == [[102, 6], none, [103, 7], none, [104, 9]]
}

test "placing agrees with a plain list" (slots: Plain, record: Record) {
  var table = table_of(slots, each(block_sizes)), model = copy slots
  place_in_both(edit table, edit model, record)
  expect contents(edit table) == model
}
