import oblivious { Order, Table }
import ./support/models { padded, plain_sort }
import ./support/samples { sample }
import ./support/tables { Plain, block_sizes, contents, largest, table_of }

fn expect_plain_order(slots: Plain, word: Int, order: Order) {
  expected = plain_sort(slots, word, order)
  for block_bytes in block_sizes {
    var table = table_of(slots, block_bytes)
    table.sort_by(word, order)
    expect contents(edit table) == expected
  }
}

test "sorting agrees with a plain stable sort" (slots: Plain, by_second: Bool, order: Order) {
  expect_plain_order(slots, Int(by_second), order)
}

test "sorting works at every length" {
  size = each(0..=260)
  expect_plain_order(sample(size, size), size % 2, Order.all[size / 2 % 2])
}

test "sorting works on longer tables" (extra: u8, seed: u32, by_second: Bool, order: Order) {
  expect_plain_order(sample(4 * Int(extra), seed), Int(by_second), order)
}

test "sorting works when a merge takes several passes over memory" {
  expect_plain_order(
    List.filled_by(4200, at => some([u64(at * 7919 % 1009), u64(at)])),
    0,
    :ascending,
  )
}

test "sorting works with any number of tiles, in blocks of any size" {
  size = 64 * each(5, 7, 11, 16, 21, 31, 47, 130) - 3
  slots = sample(size, size)
  records = slots.filter_map(slot => slot).sorted_by(record => record[1])
  var table = table_of(slots, each(block_sizes))
  table.sort_by(1)
  expect contents(edit table) == padded(records.map(record => some(record)), size)
}

test "records with the most extreme keys still come before padding" {
  slots: Plain = [none, [largest, largest], none, [0, 0], [largest, 1], [0, 2]]
  var table = table_of(slots)
  table.sort_by(0)
  expect contents(edit table) == [[0, 0], [0, 2], [largest, largest], [largest, 1], none, none]
  table.sort_by(0, :descending)
  expect contents(edit table) == [[largest, largest], [largest, 1], [0, 0], [0, 2], none, none]
}

test "sorting twice orders by two words" {
  var table = Table<3>()
  for record in [[u64(1), 2, 9], [2, 1, 5], [3, 2, 4], [4, 1, 7]] { table.push(record) }
  table.sort_by(2)
  table.sort_by(1)
  for position, id in [u64(2), 4, 3, 1] { expect (reveal table.get(position)).1[0] == id }
}
