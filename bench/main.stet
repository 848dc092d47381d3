// Times each operation on records of three words, beside the standard library's sort, whose
// accesses depend on the data. Its argument is the number of records.

import oblivious { Fill, Table, Total }
import random

const rounds = 5

type Record = [u64; 3]

fn load(records: [Record]) -> Table<3> {
  var table = Table<3>()
  for record in records { table.push(record) }
  table
}

// Prints the best of several runs, each on a new table.
fn time(name: Str, records: [Record], operation: fn(edit Table<3>) fails oblivious.Refusal) {
  var best = 24h, checksum: u64 = 0
  for _ in 0..rounds {
    var table = load(records)
    start = Clock.monotonic()
    operation(edit table)
    best = min(best, Clock.monotonic() - start)
    checksum = (reveal table.get(0)).1[0]
  }

  Console.print("{name.pad_end(16)}{"{best}".pad_start(12)}  (first word {checksum})")
}

fn main() -> u8 {
  count = Env.args().first()?.to_int() else 0
  if count < 1 {
    Log.line("usage: bench NUMBER_OF_RECORDS")
    return 2
  }

  var rng = random.new(1)
  records: List<Record> = List.filled_by(count, at => [u64(rng.below(1 << 62)), u64(at), 0])
  marks = List.filled_by(count, _ => rng.below(2) == 0)
  increasing = List.filled_by(count, at => 2 * at + rng.below(2))
  var shuffled = copy increasing
  rng.shuffle(edit shuffled)

  time("push", records, (edit table) => { table = load(records) })
  time("sort_by", records, (edit table) => table.sort_by(0))
  time("compact", records, (edit table) => table.compact(marks))
  time("expand", records, (edit table) => table.expand(increasing, 2 * count))
  time("scatter", records, (edit table) => table.scatter(shuffled, 2 * count))
  time("place", records, (edit table) => {
    table.set(count / 2, records[0], is_record: false)
    _ = table.place(records[0])
  })

  totals = [Total { word: 2, way: :sum }]
  fills = [Fill { word: 2, from: 1, way: :sum }]
  var second = load(records)
  keys: List<List<Int>> = [[0], [0, 1]]
  for key in keys {
    time("total_by {key}", records, (edit table) => table.total_by(key, totals))
    time("match_by {key}", records, (edit table) => {
      _ = table.match_by(key, edit second, key, fills)
    })
  }

  time("std's sort", records, (edit table) => {
    table.set(0, records.sorted_by(record => record[0])[0], is_record: true)
  })

  0
}
