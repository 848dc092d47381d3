import oblivious { Fill, Total, Way }
import random
import ./support/calls { totaled }
import ./support/models { Matched, plain_match }
import ./support/samples { sample_fills, sample_key, sample_of, sample_with_repeats }
import ./support/tables { Slots, block_sizes, contents, largest, table_of }

// Also checks that the second table isn't changed, and that the block sizes make no difference.
fn matched<words, second_words>(
  slots: Slots<words>,
  key: [Int],
  second: Slots<second_words>,
  second_key: [Int],
  fills: [Fill],
) -> Matched<words> {
  results = List.filled_by(block_sizes.size, choice => {
    var table = table_of(slots, block_sizes[choice])
    var second_table = table_of(second, block_sizes[(choice + 1) % block_sizes.size])
    marks = reveal table.match_by(key, edit second_table, second_key, fills)
    expect contents(edit second_table) == second
    (contents(edit table), marks)
  })

  expect results.all(other => other == results[0])
  results[0]
}

const applications: Slots<3> = [[101, 7, 9], none, [102, 0, 9], [103, 3, 9], [104, 7, 9]]
const incomes: Slots<2> = [[3, 20], [7, 100], none, [7, 50], [8, 1]]

fn expect_incomes(way: Way, of_seven: u64, of_three: u64) {
  (slots, marks) = matched(applications, [1], incomes, [0], [Fill { word: 2, from: 1, way }])
  expect slots == [[101, 7, of_seven], none, [102, 0, 9], [103, 3, of_three], [104, 7, of_seven]]
  expect marks == [true, false, false, true, true]
}

test "every record is filled from all of its matches, in each way" {
  expect_incomes(:sum, 150, 20)
  expect_incomes(:first, 100, 20)
  expect_incomes(:greatest, 100, 20)
  expect_incomes(:least, 50, 20)
  expect_incomes(:count, 2, 1)
}

test "a key of zero matches a record, but never padding" {
  more: Slots<2> = incomes + [[0, 6]]
  (slots, marks) = matched(applications, [1], more, [0], [Fill { word: 2, from: 1, way: :sum }])
  expect slots == [[101, 7, 150], none, [102, 0, 6], [103, 3, 20], [104, 7, 150]]
  expect marks == [true, false, true, true, true]
}

test "compaction accepts the marks as they are" {
  var table = table_of(applications), second = table_of(incomes)
  table.compact(table.match_by([1], edit second, [0]))
  expect contents(edit table) == [[101, 7, 9], [103, 3, 9], [104, 7, 9], none, none]
}

test "each table's key has its own order of words" {
  second = totaled<3>(
    [[1, 2, 10], [2, 1, 20], [1, 3, 5], [1, 2, 30]],
    [0, 1],
    [Total { word: 2, way: :sum }],
  )
  first: Slots<3> = [[1, 2, 0], [3, 1, 0], [1, 3, 0]]
  (slots, marks) = matched(first, [1, 0], second, [0, 1], [Fill { word: 2, from: 2, way: :first }])
  expect slots == [[1, 2, 20], [3, 1, 5], [1, 3, 0]]
  expect marks == [true, true, false]
}

const numbers: Slots<1> = [[1], [2], [3]]
const successors: Slots<2> = [[1, 2], [2, 3]]
const into_key = Fill { word: 0, from: 1, way: :first }

test "the keys from before the call decide the matches" {
  expect matched(numbers, [0], successors, [0], [into_key])
    == ([[2], [3], [3]], [true, true, false])

  // The last of these is filled in a later round than the key is.
  fills = [into_key, Fill { word: 1, from: 1, way: :count }, Fill { word: 2, from: 1, way: :sum }]
  expect matched<3, 2>([[1, 0, 0], [2, 0, 0]], [0], successors, [0], fills).0
    == [[2, 1, 2], [3, 1, 3]]
}

test "with no word to fill, a match only gives the marks" {
  expect matched(numbers, [0], successors, [0], []) == (numbers, [true, true, false])
}

test "either table may have no slots" {
  expect matched(numbers, [0], Slots<2>(), [0], [into_key]) == (numbers, [false, false, false])
  expect matched(Slots<1>(), [0], each(successors, []), [0], [into_key]) == ([], [])
}

test "a filled sum stops at the largest value, and doesn't spill into the next key" {
  second: Slots<2> = [[2, largest], [1, 4], [2, 2], [3, 5]]
  expect matched(numbers, [0], second, [0], [Fill { ..into_key, way: :sum }]).0
    == [[4], [largest], [5]]
}

test "matching agrees with a plain version at every length" {
  size = each(0..=140)
  (slots, second) = (sample_of<3>(size, size), sample_of<2>(size * 37 % 141, size + 1))
  fills = [Fill { word: 0, from: 1, way: Way.all[size % 5] }]
  expect matched(slots, [2], second, [0], fills) == plain_match(slots, [2], second, [0], fills)
}

fn expect_plain_match<words, second_words>(size: Size, second_size: Size, seed: Int) {
  var rng = random.new(seed)
  slots = sample_with_repeats<words>(size, seed)
  second = sample_with_repeats<second_words>(second_size, seed + 1)
  key = sample_key(1 + rng.below(3), words, edit rng)
  second_key = sample_key(key.size, second_words, edit rng)
  fills = sample_fills(words, second_words, edit rng)
  expect matched(slots, key, second, second_key, fills)
    == plain_match(slots, key, second, second_key, fills)
}

test "matching agrees with a plain version for any keys and words" (
  size: u8,
  second_size: u8,
  seed: u32,
) {
  expect_plain_match<1, 9>(size, second_size, seed)
  expect_plain_match<3, 2>(size, second_size, seed)
  expect_plain_match<9, 3>(size, second_size, seed)
}
