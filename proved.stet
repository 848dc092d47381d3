// Has `stet prove` show that any call that meets its `require` lines ends, and that no guard in the
// package can fail. Generic code is only proved for the types that it's given, so this file gives
// it some.
//
// The `must` line is here and not in oblivious.stet. There it would cover an importer's release
// too, which rejects the guards that only the package's claims can prove.

must only panic explicitly

import ./core/combining { are_different, is_key }
import ./oblivious { Fill, Observer, Order, Recorder, Table, Total }

// Any arguments at all.
pub data Arguments {
  position: Int,
  word: Int,
  order: Order,
  marks: List<Bool>,
  destinations: List<Int>,
  size: Size,
  key: List<Int>,
  second_key: List<Int>,
  totals: List<Total>,
  fills: List<Fill>,
}

// Records of more than eight words take other loops.
pub fn every_call_ends(
  edit narrow: Table<1>,
  edit recorded: Table<3, Recorder>,
  edit wide: Table<16>,
  arguments: Arguments,
) {
  claim terminates

  make_each_call(edit narrow, arguments)
  make_each_call(edit recorded, arguments)
  make_each_call(edit wide, arguments)
  make_keyed_calls(edit narrow, edit recorded, arguments)
  make_keyed_calls(edit recorded, edit wide, arguments)
  make_keyed_calls(edit wide, edit narrow, arguments)
}

fn make_each_call<words, O: Observer>(edit table: Table<words, O>, arguments: Arguments) {
  Arguments { position, word, order, marks, destinations, size, .. } = arguments
  table.push([0; words])
  if 0 <= position < table.size {
    (is_record, record) = table.get(position)
    table.set(position, record, is_record)
  }

  _ = table.place([0; words])
  _ = table.count()
  if 0 <= word < words { table.sort_by(word, order) }
  if marks.size == table.size { table.compact(marks) }
  if destinations.size == table.size {
    table.expand(destinations, size) catch _ {}
  }

  if destinations.size == table.size {
    table.scatter(destinations, size) catch _ {}
  }

  table.pad_to(size) catch _ {}
  table.truncate(size)
  table = Table<words, O>(block_bytes: size)
}

fn make_keyed_calls<words, O: Observer, second_words, S: Observer>(
  edit table: Table<words, O>,
  edit second: Table<second_words, S>,
  arguments: Arguments,
) {
  Arguments { key, second_key, totals, fills, .. } = arguments
  if not is_key(key, words) { return }

  if totals.all(total => 0 <= total.word < words and not key.has(total.word))
      and are_different(totals.map(total => total.word)) {
    table.total_by(key, totals)
  }

  if is_key(second_key, second_words)
      and key.size == second_key.size
      and fills.all(fill => 0 <= fill.word < words and 0 <= fill.from < second_words)
      and are_different(fills.map(fill => fill.word))
      and table.fits_beside(second) {
    _ = table.match_by(key, edit second, second_key, fills)
  }
}
