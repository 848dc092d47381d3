// Grouping steps into blocks never changes a result, so these tests count misses in a model cache.

import oblivious { Access, Array, Fill, Observer, Table, Total }
import ./support/lists { up_to }
import ./support/samples { sample }
import ./support/tables { observed_table_of, table_of }

const block_bytes = 12 * 1024
const cache_rows = 2 * block_bytes / 64
const size = 8192
const table_rows = 3 * size / 8
const scratch_rows = 4 * size / 8

// Holds the rows that it fetched most recently, of one array.
type Cache {
  array: Array = :table,
  fetched_at: List<Int> = List.filled(scratch_rows, -cache_rows),
  misses: Int = 0,
}

Cache is Observer {
  fn new() -> Cache { Cache {} }

  fn observe(edit self, access: Access) {
    if access.array == @array and @misses - @fetched_at[access.index] >= cache_rows {
      @misses += 1
      @fetched_at[access.index] = @misses
    }
  }
}

// Returns how many times over an operation fetches a table that's 16 blocks long.
fn passes_over_memory(operation: fn(edit Table<2, Cache>)) -> Int {
  var table = observed_table_of<Cache, 2>(sample(size, 1), block_bytes)
  table.observer = Cache {}
  operation(edit table)
  table.observer.misses.ceil_div(table_rows)
}

// It takes one pass to sort the blocks, and at most two for each of the four merges above them.
test "a sort's 91 steps take at most 9 passes over memory" {
  expect passes_over_memory((edit table) => table.sort_by(0)) <= 9
}

// It takes one pass for the shifts within a block, and one for those across blocks.
test "a compaction's 13 shifts take at most 2 passes over memory" {
  expect passes_over_memory((edit table) => table.compact(List.filled(size, true))) <= 2
}

// It takes two passes to close the gaps, two for the merge, and three over just the tags, which are
// a third of the rows.
test "an expansion's 13 shifts and 13 steps take at most 5 passes over memory" {
  passes = passes_over_memory((edit table) => {
    table.expand(up_to(size), size) catch _ { panic("they're valid") }
  })

  expect passes <= 5
}

// It takes a sort's passes, two for the merge, and four over just the tags.
test "a scatter's 104 steps take at most 13 passes over memory" {
  passes = passes_over_memory((edit table) => {
    table.scatter(up_to(size), size) catch _ { panic("they're valid") }
  })

  expect passes <= 13
}

// The same for the scratch space of a total or a match, which is 32 blocks long.
fn passes_over_scratch(table_size: Size, operation: fn(edit Table<2, Cache>)) -> Int {
  var table = observed_table_of<Cache, 2>(sample(table_size, 1), block_bytes)
  table.observer = Cache { array: :scratch }
  operation(edit table)
  table.observer.misses.ceil_div(scratch_rows)
}

// Most of them are for the two sorts. The rest clear the scratch space, copy to it and scan it.
test "the 182 steps of a total or a match take at most 20 passes over its scratch space" {
  totaling =
    passes_over_scratch(size, (edit table) => table.total_by([0], [Total { word: 1, way: :sum }]))
  expect totaling <= 20

  var second = table_of(sample(size / 2, 2))
  matching = passes_over_scratch(size / 2, (edit table) => {
    _ = table.match_by([0], edit second, [0], [Fill { word: 1, from: 1, way: :sum }])
  })

  expect matching <= 20
}
