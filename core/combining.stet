// Totals and matches records by a key. Only the keys and the words to combine are copied to a
// worksheet and sorted, in a round for each two words. The answers come back in the order of the
// table's slots.

import cpu/simd512
import ./arguments { load_marks, push_mark }
import ./bitonic { sort_by_tag }
import ./compaction { keep_marked }
import ./recording { Observer }
import ./rows { lanes, select }
import ./storage { Storage, record_bit, row_of, tag_row }
import ./ways { Way }
import ./worksheet {
  Worksheet, combine_values, extend_keys, is_marked, key_row, last_row, mark_firsts, mark_matches,
  next_key_row, sort_by_row, value_count, value_row,
}

// A word to replace with its combination over the records that have the same key.
pub data Total { word: Int, way: Way }

// A word to fill with the combination of the word `from` over the second table's matching records.
pub data Fill { word: Int, from: Int, way: Way }

pub fn is_key(key: [Int], words: Int) -> Bool {
  key.size > 0 and key.all(word => 0 <= word < words)
}

pub fn are_different(numbers: [Int]) -> Bool {
  numbers.all(number => numbers.count(other => other == number) == 1)
}

pub fn total<words>(
  edit storage: Storage<words>,
  size: Size,
  key: [Int],
  totals: [Total],
  edit observer: any Observer,
) {
  proved require size <= storage.slot_count()
  proved require every word in key { 0 <= word < words }
  proved require every chosen in totals { 0 <= chosen.word < words }

  var sheet = Worksheet.new(:scratch, storage.block_bytes)
  sheet.resize(storage.group_count * lanes, edit observer)
  copy_row(storage, tag_row, edit sheet, tag_row, edit observer)
  for index, word in key {
    copy_row(storage, row_of(word), edit sheet, row_for_key(index), edit observer)
    if index > 0 { extend_keys(edit sheet, edit observer) }
  }

  var marks: secret List<Bool> = []
  for round in 0..round_count(totals.size) {
    batch = batch_of(totals, round)
    for index, chosen in batch {
      copy_row(storage, row_of(chosen.word), edit sheet, value_row(index), edit observer)
    }

    sort_by_row(edit sheet, key_row, edit observer)
    for index, chosen in batch {
      combine_values(edit sheet, value_row(index), chosen.way, first_source: 0, edit observer)
    }

    mark_firsts(edit sheet, edit observer)
    sort_by_tag(edit sheet, edit observer)

    if round == 0 { marks = read_marks(storage, sheet, size, edit observer) }
    for index, chosen in batch {
      fill_row(edit storage, row_of(chosen.word), sheet, value_row(index), marks, edit observer)
    }
  }

  keep_marked(edit storage, marks, edit observer)
}

spec fn are_on_records<words>(marks: [Bool], storage: Storage<words>) -> Bool {
  every slot, mark in marks { storage.has_record(slot) or not mark }
}

// Whether nothing has changed but the words to fill, in the marked slots.
spec fn is_only_filled<words>(
  storage: Storage<words>,
  before: Storage<words>,
  marks: [Bool],
  fills: [Fill],
) -> Bool {
  every slot in 0..storage.slot_count() {
    every row in 0..=words {
      storage.word(slot, row) == before.word(slot, row)
        or (marks.get(slot) == true and any fill in fills { row == fill.word + 1 })
    }
  }
}

// Returns a mark for each of the first `size` slots. The second table's slots follow the first's in
// the worksheet.
pub fn match_records<words, second_words>(
  edit storage: Storage<words>,
  size: Size,
  key: [Int],
  second: Storage<second_words>,
  second_key: [Int],
  fills: [Fill],
  edit observer: any Observer,
  edit second_observer: any Observer,
) -> secret List<Bool> {
  proved require size <= storage.slot_count() and key.size == second_key.size
  proved require every word in key { 0 <= word < words }
  proved require every word in second_key { 0 <= word < second_words }
  proved require every fill in fills { 0 <= fill.word < words and 0 <= fill.from < second_words }
  proved require storage.slot_count() + second.slot_count() <= 1 << 56
  claim result.size == size and are_on_records(result, old storage)
  claim is_only_filled(storage, old storage, result, fills)

  first_source = storage.group_count * lanes
  var sheet = Worksheet.new(:scratch, storage.block_bytes)
  sheet.resize(first_source + second.group_count * lanes, edit observer)
  copy_row(storage, tag_row, edit sheet, tag_row, edit observer)
  copy_second_row(second, tag_row, edit sheet, tag_row, edit observer, edit second_observer)
  for index, word in key {
    (from, row) = (row_of(second_key[index]), row_for_key(index))
    copy_row(storage, row_of(word), edit sheet, row, edit observer)
    copy_second_row(second, from, edit sheet, row, edit observer, edit second_observer)
    if index > 0 { extend_keys(edit sheet, edit observer) }
  }

  // The keys stay in the worksheet, so filling a word of the key can't change a later round.
  var marks: secret List<Bool> = []
  for round in 0..round_count(fills.size) {
    invariant marks.size == (if round == 0 { 0 } else { size })
      and are_on_records(marks, old storage)
    invariant is_only_filled(storage, old storage, marks, fills)

    batch = batch_of(fills, round)
    for index, fill in batch {
      (from, row) = (row_of(fill.from), value_row(index))
      copy_second_row(second, from, edit sheet, row, edit observer, edit second_observer)
    }

    sort_by_row(edit sheet, key_row, edit observer)
    for index, fill in batch {
      combine_values(edit sheet, value_row(index), fill.way, first_source, edit observer)
    }

    mark_matches(edit sheet, first_source, edit observer)
    sort_by_tag(edit sheet, edit observer)

    if round == 0 { marks = read_marks(storage, sheet, size, edit observer) }
    for index, fill in batch {
      invariant is_only_filled(storage, old storage, marks, fills)

      fill_row(edit storage, row_of(fill.word), sheet, value_row(index), marks, edit observer)
    }
  }

  marks
}

inline fn row_for_key(index: Size) -> Int {
  if index == 0 { key_row } else { next_key_row }
}

// Even with no words to combine, it takes a round to find the marks.
inline fn round_count(values: Size) -> Size { max(values.ceil_div(value_count), 1) }

inline fn batch_of<T>(values: [T], round: Size) -> [T] {
  values[round * value_count..].first_items(value_count)
}

// Copies a row of each of a table's groups to the start of the worksheet.
fn copy_row<words>(
  storage: Storage<words>,
  row: Int,
  edit sheet: Worksheet,
  sheet_row: Int,
  edit observer: any Observer,
) {
  proved require 0 <= row <= words and 0 <= sheet_row <= last_row
  proved require storage.group_count <= sheet.group_count

  for group in 0..storage.group_count {
    values = storage.load(storage.locate(group), row, edit observer)
    sheet.store(sheet.locate(group), sheet_row, values, edit observer)
  }
}

// The same for a match's second table, which goes at the end.
fn copy_second_row<words>(
  second: Storage<words>,
  row: Int,
  edit sheet: Worksheet,
  sheet_row: Int,
  edit observer: any Observer,
  edit second_observer: any Observer,
) {
  proved require 0 <= row <= words and 0 <= sheet_row <= last_row
  proved require second.group_count <= sheet.group_count

  start = sheet.group_count - second.group_count
  for group in 0..second.group_count {
    values = second.load_for(edit observer, second.locate(group), row, edit second_observer)
    sheet.store(sheet.locate(start + group), sheet_row, values, edit observer)
  }
}

// It reads the table's tags too, so that padding is never marked or filled, whatever the sorts did.
fn read_marks<words>(
  storage: Storage<words>,
  sheet: Worksheet,
  size: Size,
  edit observer: any Observer,
) -> secret List<Bool> {
  proved require size <= storage.slot_count() <= sheet.slot_count()
  claim result.size == size
  claim every slot, mark in result {
    mark == (storage.has_record(slot) and is_marked(sheet.word(slot, tag_row)))
  }

  var marks: secret List<Bool> = []
  marks.reserve_exact(size)
  for slot in 0..size {
    is_record = storage.load_word(slot, tag_row, edit observer) & record_bit != 0
    mark = is_marked(sheet.load_word(slot, tag_row, edit observer))
    push_mark(edit marks, is_record & mark, edit observer)
  }

  marks
}

// Whether just the marked slots of the groups before `end` have been filled, and just in one row.
spec fn is_row_filled<words>(
  storage: Storage<words>,
  before: Storage<words>,
  row: Int,
  sheet: Worksheet,
  sheet_row: Int,
  marks: [Bool],
  end: Int,
) -> Bool {
  every slot in 0..storage.slot_count() {
    every other in 0..=words {
      is_filled = other == row and slot / lanes < end and marks.get(slot) == true
      storage.word(slot, other)
        == if is_filled { sheet.word(slot, sheet_row) } else { before.word(slot, other) }
    }
  }
}

// Copies a row of the worksheet back to the table's marked slots.
simd fn fill_row<words>(
  edit storage: Storage<words>,
  row: Int,
  sheet: Worksheet,
  sheet_row: Int,
  marks: secret [Bool],
  edit observer: any Observer,
) {
  proved require 0 <= row <= words and 0 <= sheet_row <= last_row
  proved require storage.group_count <= sheet.group_count
  claim is_row_filled(storage, old storage, row, sheet, sheet_row, marks, storage.group_count)

  simd512.enable()

  for group in 0..storage.group_count {
    invariant is_row_filled(storage, old storage, row, sheet, sheet_row, marks, group)

    at = storage.locate(group)
    marked = load_marks(marks, group, edit observer)
    combined = sheet.load(sheet.locate(group), sheet_row, edit observer)
    values = select(marked, combined, storage.load(at, row, edit observer))
    prove every slot in group * lanes..(group + 1) * lanes {
      values[slot % lanes]
        == if marks.get(slot) == true {
          sheet.word(slot, sheet_row)
        } else {
          (old storage).word(slot, row)
        }
    }

    storage.store(at, row, values, edit observer)
  }
}
