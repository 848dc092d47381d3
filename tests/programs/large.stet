// Compares each operation with plain code on millions of records of several widths. Unlike the
// tests, a build of this runs the real vector instructions.

import oblivious { Table }
import random

fn check<words>(name: Str, edit table: Table<words>, expected: [[u64; words]?]) {
  if table.size != expected.size { panic("{name} left {table.size} slots of {words} words") }
  for position, slot in expected {
    (is_record, record) = table.get(position)
    expected_record = slot else [0; words]
    var differs = is_record != (slot is not none)
    for word in 0..words { differs |= record[word] != expected_record[word] }
    if reveal differs {
      panic("{name} is wrong at slot {position}, with records of {words} words")
    }
  }
}

fn check_operations<words>(size: Size) {
  var rng = random.new(size), table = Table<words>(), records = List<[u64; words]>()
  for _ in 0..size {
    // The keys cover all 64 bits, and many of them tie.
    var record = [u64(0); words]
    for word in 0..words {
      record[word] = u64(rng.below(size / 4)) *% 0x9e37_79b9_7f4a_7c15
    }

    records.push(record)
    table.push(record)
  }

  table.sort_by(words - 1)
  records.sort_by(record => record[words - 1])
  check("sort_by", edit table, records.map(record => some(record)))

  marks = List.filled_by(size, _ => rng.below(3) > 0)
  var kept = List<[u64; words]?>(), origins = List<Int>()
  var expanded = List<[u64; words]?>()
  for position, record in records {
    expanded.push(if marks[position] { record } else { none })
    if marks[position] {
      kept.push(record)
      origins.push(position)
    }
  }

  table.compact(marks)
  table.pad_to(kept.size)
  check("compact", edit table, kept)

  table.expand(origins, size)
  check("expand", edit table, expanded)

  // This moves no record, but has gaps to close first.
  table.expand(List.filled_by(size, at => Int(at)), size)
  check("expand with gaps", edit table, expanded)

  var destinations = List.filled_by(size, at => Int(at)), scattered = copy expanded
  rng.shuffle(edit destinations)
  for position, slot in expanded { scattered[destinations[position]] = slot }
  table.scatter(destinations, size)
  check("scatter", edit table, scattered)
}

fn main() {
  check_operations<1>((1 << 21) + 1)
  check_operations<3>(1_000_003)
  check_operations<20>((1 << 17) - 1)
  check_operations<200>(10_007)
}
