// Every access goes through one of these functions, so each has to report exactly what it touches.

import ./counting { count_records }

fn accesses(kind: AccessKind, array: Array, indexes: [Int]) -> List<Access> {
  indexes.map(index => Access { kind, array, index })
}

// It has three blocks of eight groups, each of which has three rows.
fn three_blocks(array: Array) -> Storage<2> {
  var storage = Storage<2>.new(array, block_bytes: 0), ignored = recording.Unobserved {}
  storage.resize(24 * lanes, edit ignored)
  storage
}

test "growing reports a write of each new row, and shrinking reports nothing" {
  array = each(Array.all)
  var storage = three_blocks(array), recorder = recording.Recorder {}
  storage.resize(24 * lanes + 1, edit recorder)
  storage.resize(5, edit recorder)
  expect recorder.accesses == accesses(:write, array, List.filled_by(24, row => 72 + row))
}

test "a row, a word and a group are each reported where they are" {
  (array, group, row) = (each(Array.all), each(0, 7, 8, 23), each(0..3))
  var storage = three_blocks(array), recorder = recording.Recorder {}
  at = storage.locate(group)
  storage.store(at, row, storage.load(at, row, edit recorder), edit recorder)
  slot = group * lanes + 7
  storage.store_word(slot, row, storage.load_word(slot, row, edit recorder), edit recorder)
  storage.store_group(at, storage.load_group(at, edit recorder), edit recorder)

  one = [3 * group + row]
  whole = [3 * group, 3 * group + 1, 3 * group + 2]
  once = accesses(:read, array, one) + accesses(:write, array, one)
  expect recorder.accesses
    == once + once + accesses(:read, array, whole) + accesses(:write, array, whole)
}

test "a row of a lent block is reported where it came from" {
  array = each(Array.all)
  var storage = three_blocks(array), recorder = recording.Recorder {}
  storage.with_blocks<2>(2, -2, 8, (edit blocks) => {
    row = blocks.load(Location { block: 0, offset: 1 }, 2, edit recorder)
    blocks.store(Location { block: 1, offset: 3 }, 1, row, edit recorder)
  })

  storage.with_block(1, 8, 1, (edit block) => {
    at = Location { block: 0, offset: 7 }
    block.store(at, 0, block.load(at, 1, edit recorder), edit recorder)
  })

  expect recorder.accesses == [
    Access { kind: :read, array, index: 3 * 17 + 2 },
    Access { kind: :write, array, index: 3 * 3 + 1 },
    Access { kind: :read, array, index: 3 * 15 + 1 },
    Access { kind: :write, array, index: 3 * 15 },
  ]
}

test "counting and clearing report each row that they touch" {
  var storage = three_blocks(:table), recorder = recording.Recorder {}
  _ = count_records(storage, 21 * lanes + 6, edit recorder)
  storage.clear_from(23 * lanes + 6, edit recorder)
  expect recorder.accesses
    == accesses(:read, :table, [66, 69, 63, 63])
      + accesses(:write, :table, [69, 70, 71, 69, 70, 71])
}

test "a row that's read for a match is reported to both tables' observers" {
  storage = three_blocks(:table)
  var own = recording.Recorder {}, reader = recording.Recorder {}
  _ = storage.load_for(edit reader, storage.locate(9), 2, edit own)
  expect own.accesses == accesses(:read, :table, [29])
  expect reader.accesses == accesses(:read, :second_table, [29])
}
