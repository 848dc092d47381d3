// Calls that check their own answers.

import oblivious { Table, Total }
import ./models { plain_expand, plain_scatter }
import ./tables { Slots, block_sizes, contents, table_of }

// Places the record in both a table and its plain model, and checks that their answers agree.
pub fn place_in_both<words>(
  edit table: Table<words>,
  edit model: Slots<words>,
  record: [u64; words],
) {
  if model.find_where(slot => slot is none) is some(free) {
    expect (reveal table.place(record)) == (true, free)
    model[free] = record
  } else {
    expect (reveal table.place(record)) == (false, model.size)
  }
}

pub type SpreadCall = expand | scatter

fn spread<words>(edit table: Table<words>, call: SpreadCall, destinations: [Int], size: Size) {
  match call {
    :expand => table.expand(destinations, size)
    :scatter => table.scatter(destinations, size)
  }
}

// Spreads both a table and its plain model. Checks that it's done as in the model, or else that
// both refuse it and the table is unchanged.
pub fn spread_in_both<words>(
  edit table: Table<words>,
  edit model: Slots<words>,
  call: SpreadCall,
  destinations: [Int],
  size: Size,
) {
  expected = match call {
    :expand => plain_expand(model, destinations, size)
    :scatter => plain_scatter(model, destinations, size)
  }

  if expected is some(slots) {
    spread(edit table, call, destinations, size)
    model = slots
  } else {
    expect spread(edit table, call, destinations, size) fails :bad_destinations
  }

  expect contents(edit table) == model
}

// Returns the slots after a total, and checks that the block size makes no difference.
pub fn totaled<words>(slots: Slots<words>, key: [Int], totals: [Total]) -> Slots<words> {
  results = block_sizes.map(block_bytes => {
    var table = table_of(slots, block_bytes)
    table.total_by(key, totals)
    contents(edit table)
  })

  expect results.all(other => other == results[0])
  results[0]
}
