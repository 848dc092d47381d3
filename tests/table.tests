import oblivious { Access, Recorder, Refusal, Table }
import ./support/samples { sample }
import ./support/tables { Plain, contents, largest, observed_table_of, table_of }

test "a table gives back the slots that it was given" (slots: Plain) {
  var table = table_of(slots)
  expect table.size == slots.size
  expect contents(edit table) == slots
}

test "a table of any length holds its slots" {
  slots = sample(each(0..=40), 1)
  var table = table_of(slots)
  expect contents(edit table) == slots
}

test "a record of zeros or of ones isn't padding" {
  var table = Table<1>()
  table.push([0])
  table.push([largest])
  table.push([5])
  table.set(2, [5], is_record: false)
  expect (reveal table.get(0)) == (true, [0])
  expect (reveal table.get(1)) == (true, [largest])
  expect (reveal table.get(2)) == (false, [0])
  expect reveal table.count() == 2
}

test "the recorder sees each row that a slot is in" {
  var table = observed_table_of<Recorder, 2>(sample(9, 1))
  table.observer = Recorder {}
  (is_record, record) = table.get(7)
  table.set(8, record, is_record)
  reads = [0, 1, 2].map(index => Access { kind: :read, array: :table, index })
  writes = [3, 4, 5].map(index => Access { kind: :write, array: :table, index })
  expect table.observer.accesses == reads + writes
}

test "a refusal says what went wrong, and holds nothing private" {
  expect "{Refusal.record_cut_off}" == "a record lies beyond the length to pad to"
  expect "{Refusal.bad_destinations}".starts_with("the records' destinations are out of range")
}
