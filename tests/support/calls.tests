// Calls that check their own answers.

import oblivious { Table, Total }
import ./tables { Slots, block_sizes, contents, table_of }

// Places the record in both a table and its plain model, and checks that their answers agree.
pub fn place_in_both<words>(
  edit table: Table<words>,
  edit model: Slots<words>,
  record: [u64; words],
) {
  if model.find_where(slot => slot is none) is some(free) {
    expect (reveal table.place(record)) == (true, free)
    model[free] = record
  } else {
    expect (reveal table.place(record)) == (false, model.size)
  }
}

// Returns the slots after a total, and checks that the block size makes no difference.
pub fn totaled<words>(slots: Slots<words>, key: [Int], totals: [Total]) -> Slots<words> {
  results = block_sizes.map(block_bytes => {
    var table = table_of(slots, block_bytes)
    table.total_by(key, totals)
    contents(edit table)
  })

  expect results.all(other => other == results[0])
  results[0]
}
