// Totals and matches millions of records, and very wide ones, whose answers have a formula. Unlike
// the tests, a build of this runs the real vector instructions.

import oblivious { Fill, Table, Total }
import ../support/lists { up_to }
import ./checking { check_slots }

fn table_by<words>(size: Size, record_at: fn(u64) -> [u64; words]) -> Table<words> {
  var table = Table<words>()
  for position in 0..size { table.push(record_at(u64(position))) }
  table
}

fn check_marks(name: Str, marks: [Bool], size: Size, matched: Size) {
  if marks != List.filled_by(size, at => at < matched) { panic("{name} has the wrong marks") }
}

const households: u64 = 500_000

fn check_incomes() {
  var applications = table_by<3>(1_000_000, i => [i, i, 0])
  var incomes = table_by<2>(3_000_000, j => [j % households, j])

  start = Clock.monotonic()
  marks = applications.match_by([1], edit incomes, [0], [Fill { word: 2, from: 1, way: :sum }])
  taken = Clock.monotonic() - start
  Console.print("matched a million applications against three million incomes in {taken}")
  if taken >= 10s { panic("the match took too long") }

  check_marks("the match", reveal marks, 1_000_000, Size(households))
  check_slots("the match", edit applications, 1_000_000, i => [
    i,
    i,
    if i < households { 6 * i + 7_500_000 } else { 0 },
  ])
  check_slots("the second table", edit incomes, 3_000_000, j => [j % households, j])

  incomes.total_by([0], [Total { word: 1, way: :sum }])
  check_slots("the total", edit incomes, 3_000_000, j => if j < households {
    [j, 6 * j + 7_500_000]
  } else {
    none
  })
}

// There are only six keys, so the records with each one fill many blocks.
fn check_few_keys() {
  var table = table_by<7>(1_200_000, i => [(i % 2) << 63, ~(i % 3), i, 1 << 47, ~i, i, 0])
  table.total_by(
    [0, 1],
    [
      Total { word: 2, way: :first },
      Total { word: 3, way: :sum },
      Total { word: 4, way: :least },
      Total { word: 5, way: :greatest },
      Total { word: 6, way: :count },
    ],
  )

  check_slots("the total by few keys", edit table, 1_200_000, i => {
    if i >= 6 { return none }
    last = 1_199_994 + i
    [(i % 2) << 63, ~(i % 3), i, u64.max_value(), ~last, last, 200_000]
  })
}

fn counting_from<words>(first: u64) -> [u64; words] {
  var record = [first; words]
  for word in 0..words { record[word] += u64(word) }
  record
}

// Fills every word, and then totals by every word.
fn check_wide<words>() {
  var table = table_by<words>(1001, i => counting_from<words>(i % 10))
  var second = table_by<2>(30, j => [j % 10, j % 10 % 4])
  fills = List.filled_by(words, word => Fill { word, from: 1, way: :sum })
  check_marks("the wide match", reveal table.match_by([0], edit second, [0], fills), 1001, 1001)
  check_slots("the wide match", edit table, 1001, i => [3 * (i % 10 % 4); words])

  table.total_by(up_to(words))
  check_slots("the wide total", edit table, 1001, i => if i < 4 { [3 * i; words] } else { none })
}

fn main() {
  check_incomes()
  check_few_keys()
  check_wide<200>()
}
