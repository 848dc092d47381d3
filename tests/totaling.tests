import oblivious { Total, Way }
import random
import ./support/calls { totaled }
import ./support/models { padded, plain_total }
import ./support/samples { sample_key, sample_of, sample_totals, sample_with_repeats }
import ./support/tables { Slots, largest }

test "totaling keeps the first record with each key, in order" {
  slots: Slots<4> = [
    [7, 100, 5, 41],
    [3, 20, 5, 42],
    none,
    [7, 50, 5, 43],
    [0, 0, 5, 44],
    [3, 1, 5, 45],
  ]
  expect totaled(slots, [0], [Total { word: 1, way: :sum }, Total { word: 2, way: :count }])
    == [[7, 150, 2, 41], [3, 21, 2, 42], [0, 0, 1, 44], none, none, none]
  expect totaled(slots, [0], [])
    == [[7, 100, 5, 41], [3, 20, 5, 42], [0, 0, 5, 44], none, none, none]
}

test "values are unsigned, and a sum stops at the largest" {
  slots: Slots<4> = [
    [1, largest, largest, largest],
    [2, largest - 2, 4, 4],
    [1, 2, 1 << 63, 1 << 63],
    [2, 1, 9, 9],
    [1, 5, 5, 5],
  ]
  totals = [
    Total { word: 1, way: :sum },
    Total { word: 2, way: :least },
    Total { word: 3, way: :greatest },
  ]
  expect totaled(slots, [0], totals)
    == [[1, largest, 5, largest], [2, largest - 1, 4, 9], none, none, none]
}

test "totaling agrees with a plain version at every length" {
  size = each(0..=140)
  slots = sample_of<3>(size, size)
  totals = [Total { word: 0, way: Way.all[size % 5] }]
  expect totaled(slots, [1], totals) == plain_total(slots, [1], totals)
}

test "one key can span many blocks" {
  slots: Slots<2> = List.filled_by(700, at => some([largest, u64(at + 1)]))
  expect totaled(slots, [0], [Total { word: 1, way: :sum }]) == padded<2>([[largest, 245_350]], 700)
}

test "records only have the same key if all of its words are equal, in order" {
  slots: Slots<3> = [[1, 2, 10], [2, 1, 20], [1, 3, 5], [1, 2, 30]]
  expect totaled(slots, [0, 1], [Total { word: 2, way: :sum }])
    == [[1, 2, 40], [2, 1, 20], [1, 3, 5], none]
}

test "a key may repeat a word, and be longer than a record" {
  slots: Slots<2> = [[0, 1], none, [0, 0], [1, 0], [0, 1], [0, 0]]
  expect totaled(slots, [0, 0, 1, 0, 1], []) == [[0, 1], [0, 0], [1, 0], none, none, none]
}

fn expect_plain_totals<words>(size: Size, seed: Int) {
  var rng = random.new(seed)
  slots = sample_with_repeats<words>(size, seed)
  key = sample_key(1 + rng.below(4), words, edit rng)
  totals = sample_totals(words, key, edit rng)
  expect totaled(slots, key, totals) == plain_total(slots, key, totals)
}

test "totaling agrees with a plain version for any key and words" (size: u8, seed: u32) {
  expect_plain_totals<1>(size, seed)
  expect_plain_totals<3>(size, seed)
  expect_plain_totals<9>(size, seed)
}
