import oblivious { Total, Way }
import ./helpers { Slots, block_sizes, contents, largest, padded, sample_of, table_of }

// There has to be at least one value.
pub fn plain_combine(way: Way, values: [u64]) -> u64 {
  match way {
    :first => values[0]
    :sum => u64.of(values.sum(value => i128(value))) else largest
    :least => values.sorted()[0]
    :greatest => values.sorted()[values.size - 1]
    :count => u64(values.size)
  }
}

pub fn plain_total<words>(slots: Slots<words>, key: Int, totals: [Total]) -> Slots<words> {
  var kept = Slots<words>()
  for _, same in slots.filter_map(slot => slot).group_by(record => record[key]) {
    var first = same[0]
    for total in totals {
      first[total.word] = plain_combine(total.way, same.map(record => record[total.word]))
    }

    kept.push(first)
  }

  padded(kept, slots.size)
}

// Also checks that the block size makes no difference.
pub fn totaled<words>(slots: Slots<words>, key: Int, totals: [Total]) -> Slots<words> {
  results = block_sizes.map(block_bytes => {
    var table = table_of(slots, block_bytes)
    table.total_by(key, totals)
    contents(edit table)
  })

  expect results.all(other => other == results[0])
  results[0]
}

test "totaling keeps the first record with each key, in order" {
  slots: Slots<4> = [
    [7, 100, 5, 41],
    [3, 20, 5, 42],
    none,
    [7, 50, 5, 43],
    [0, 0, 5, 44],
    [3, 1, 5, 45],
  ]
  expect totaled(slots, 0, [Total { word: 1, way: :sum }, Total { word: 2, way: :count }])
    == [[7, 150, 2, 41], [3, 21, 2, 42], [0, 0, 1, 44], none, none, none]
  expect totaled(slots, 0, []) == [[7, 100, 5, 41], [3, 20, 5, 42], [0, 0, 5, 44], none, none, none]
}

test "values are unsigned, and a sum stops at the largest" {
  slots: Slots<4> = [
    [1, largest, largest, largest],
    [2, largest - 2, 4, 4],
    [1, 2, 1 << 63, 1 << 63],
    [2, 1, 9, 9],
    [1, 5, 5, 5],
  ]
  totals = [
    Total { word: 1, way: :sum },
    Total { word: 2, way: :least },
    Total { word: 3, way: :greatest },
  ]
  expect totaled(slots, 0, totals)
    == [[1, largest, 5, largest], [2, largest - 1, 4, 9], none, none, none]
}

test "totaling agrees with a plain version at every length" {
  size = each(0..=140)
  slots = sample_of<3>(size, size)
  totals = [Total { word: 0, way: Way.all[size % 5] }]
  expect totaled(slots, 1, totals) == plain_total(slots, 1, totals)
}

test "one key can span many blocks" {
  slots: Slots<2> = List.filled_by(700, at => some([largest, u64(at + 1)]))
  expect totaled(slots, 0, [Total { word: 1, way: :sum }]) == padded<2>([[largest, 245_350]], 700)
}
