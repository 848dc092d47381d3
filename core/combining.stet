// Totals and matches records by a key. Only the keys and the words to combine are copied to a
// worksheet and sorted, in a round for each two words. The answers come back in the order of the
// table's slots.

import cpu/simd512
import ./arguments { load_marks, push_mark }
import ./bitonic { sort_by_tag }
import ./compaction { keep_marked }
import ./layout { GroupCount }
import ./recording { Observer, Unobserved }
import ./rows { lanes, select }
import ./storage { Storage, row_of, tag_row }
import ./tags { has_record_bit, is_marked }
import ./ways { Way }
import ./worksheet {
  Worksheet, combine_values, extend_keys, key_row, last_row, mark_firsts, mark_matches,
  next_key_row, sort_by_row, value_count, value_row,
}

// A word to replace with its combination over the records that have the same key.
pub data Total { word: Int, way: Way }

// A word to fill with the combination of the word `from` over the second table's matching records.
pub data Fill { word: Int, from: Int, way: Way }

// Lets the rounds read a caller's list of either kind, with no copy to allocate.
trait Filling { as_fill(self) -> Fill }

Fill is Filling {
  inline fn as_fill(self) -> Fill { self }
}

Total is Filling {
  inline fn as_fill(self) -> Fill { Fill { word: @word, from: @word, way: @way } }
}

pub fn is_key(key: [Int], words: Int) -> Bool {
  key.size > 0 and key.all(word => 0 <= word < words)
}

pub fn are_different(numbers: [Int]) -> Bool {
  numbers.all(number => numbers.count(other => other == number) == 1)
}

// The table that a match takes its values from.
data SecondTable<words> { storage: read Storage<words>, key: [Int] }

// Which table a row is copied from. The second's slots follow the first's in the worksheet.
type Side = first | second

// Fills the first record with each key from all that have that key, and drops the others.
pub fn total<words>(
  edit storage: Storage<words>,
  size: Size,
  key: [Int],
  totals: [Total],
  edit observer: any Observer,
) {
  proved require size <= storage.slot_count()
  proved require every word in key { 0 <= word < words }
  proved require every chosen in totals { 0 <= chosen.word < words }

  var nobody = Unobserved {}
  marks = fill_by_key<words, 0, Total>(
    edit storage,
    size,
    key,
    second: none,
    totals,
    edit observer,
    edit nobody,
  )
  keep_marked(edit storage, marks, edit observer)
}

// Fills each record from the second table's that have its key, and returns a mark for each of the
// first `size` slots.
pub fn match_records<words, second_words>(
  edit storage: Storage<words>,
  size: Size,
  key: [Int],
  second: Storage<second_words>,
  second_key: [Int],
  fills: [Fill],
  edit observer: any Observer,
  edit second_observer: any Observer,
) -> secret List<Bool> {
  proved require size <= storage.slot_count() and key.size == second_key.size
  proved require every word in key { 0 <= word < words }
  proved require every word in second_key { 0 <= word < second_words }
  proved require every fill in fills { 0 <= fill.word < words and 0 <= fill.from < second_words }
  proved require storage.slot_count() + second.slot_count() <= 1 << 56
  claim result.size == size and are_on_records(result, old storage)
  claim is_only_filled(storage, old storage, result, fills)

  source = SecondTable { storage: second, key: second_key }
  fill_by_key<words, second_words, Fill>(
    edit storage,
    size,
    key,
    source,
    fills,
    edit observer,
    edit second_observer,
  )
}

spec fn are_on_records<words>(marks: [Bool], storage: Storage<words>) -> Bool {
  every slot, mark in marks { storage.has_record(slot) or not mark }
}

// Whether nothing has changed but the words to fill, in the marked slots.
spec fn is_only_filled<words, F: Filling>(
  storage: Storage<words>,
  before: Storage<words>,
  marks: [Bool],
  fills: [F],
) -> Bool {
  every slot in 0..storage.slot_count() {
    every row in 0..=words {
      storage.word(slot, row) == before.word(slot, row)
        or (marks.get(slot) == true and any chosen in fills { row == chosen.as_fill().word + 1 })
    }
  }
}

// Whether each table has the words of its key, the keys are equally long, and one worksheet can
// hold both tables.
spec fn can_load<words, second_words>(
  storage: Storage<words>,
  key: [Int],
  second: SecondTable<second_words>?,
) -> Bool {
  (every word in key { 0 <= word < words })
    and if second is some(other) {
      other.key.size == key.size
        and storage.slot_count() + other.storage.slot_count() <= 1 << 56
        and every word in other.key { 0 <= word < second_words }
    } else {
      true
    }
}

// Does the rounds of a match, or with no second table, those of a total. They only differ in which
// records are the sources, and which are marked and filled. Returns the marks.
fn fill_by_key<words, second_words, F: Filling>(
  edit storage: Storage<words>,
  size: Size,
  key: [Int],
  second: SecondTable<second_words>?,
  fills: [F],
  edit observer: any Observer,
  edit second_observer: any Observer,
) -> secret List<Bool> {
  proved require size <= storage.slot_count() and can_load(storage, key, second)
  proved require every chosen in fills {
    fill = chosen.as_fill()
    0 <= fill.word < words and 0 <= fill.from < if second is none { words } else { second_words }
  }

  claim result.size == size and are_on_records(result, old storage)
  claim is_only_filled(storage, old storage, result, fills)

  // The keys stay in the worksheet, so filling a word of the key can't change a later round.
  var sheet = worksheet_of_keys(storage, key, second, edit observer, edit second_observer)
  first_source = if second is none { 0 } else { storage.group_count * lanes }
  var marks: secret List<Bool> = []
  for round in 0..round_count(fills.size) {
    invariant marks.size == (if round == 0 { 0 } else { size })
      and are_on_records(marks, old storage)
    invariant is_only_filled(storage, old storage, marks, fills)

    batch = batch_of(fills, round)
    for index, chosen in batch {
      (from, to) = (row_of(chosen.as_fill().from), value_row(index))
      if second is some(other) {
        copy_row(:second, other.storage, from, edit sheet, to, edit observer, edit second_observer)
      } else {
        copy_row(:first, storage, from, edit sheet, to, edit observer, edit second_observer)
      }
    }

    sort_by_row(edit sheet, key_row, edit observer)
    for index, chosen in batch {
      combine_values(
        edit sheet,
        value_row(index),
        chosen.as_fill().way,
        first_source,
        edit observer,
      )
    }

    if second is none {
      mark_firsts(edit sheet, edit observer)
    } else {
      mark_matches(edit sheet, first_source, edit observer)
    }

    sort_by_tag(edit sheet, edit observer)

    if round == 0 { marks = read_marks(storage, sheet, size, edit observer) }
    for index, chosen in batch {
      invariant is_only_filled(storage, old storage, marks, fills)

      fill_row(
        edit storage,
        row_of(chosen.as_fill().word),
        sheet,
        value_row(index),
        marks,
        edit observer,
      )
    }
  }

  marks
}

// Returns a worksheet that has each slot's tag, and its key folded into one word.
fn worksheet_of_keys<words, second_words>(
  storage: Storage<words>,
  key: [Int],
  second: SecondTable<second_words>?,
  edit observer: any Observer,
  edit second_observer: any Observer,
) -> Worksheet {
  proved require can_load(storage, key, second)
  claim result.group_count == storage.group_count + group_count_of(second)

  var sheet = Worksheet.new(:scratch, storage.block_bytes)
  sheet.resize((storage.group_count + group_count_of(second)) * lanes, edit observer)
  copy_row(:first, storage, tag_row, edit sheet, tag_row, edit observer, edit second_observer)
  if second is some(other) {
    copy_row(
      :second,
      other.storage,
      tag_row,
      edit sheet,
      tag_row,
      edit observer,
      edit second_observer,
    )
  }

  for index, word in key {
    to = if index == 0 { key_row } else { next_key_row }
    copy_row(:first, storage, row_of(word), edit sheet, to, edit observer, edit second_observer)
    if second is some(other) {
      from = row_of(other.key[index])
      copy_row(:second, other.storage, from, edit sheet, to, edit observer, edit second_observer)
    }

    if index > 0 { extend_keys(edit sheet, edit observer) }
  }

  sheet
}

inline fn group_count_of<words>(second: SecondTable<words>?) -> GroupCount {
  if second is some(other) { other.storage.group_count } else { 0 }
}

// Even with no words to combine, it takes a round to find the marks.
inline fn round_count(values: Size) -> Size { max(values.ceil_div(value_count), 1) }

inline fn batch_of<F>(fills: [F], round: Size) -> [F] {
  fills[round * value_count..].first_items(value_count)
}

// Copies a row of each of a table's groups to its side of the worksheet.
fn copy_row<words>(
  side: Side,
  storage: Storage<words>,
  row: Int,
  edit sheet: Worksheet,
  sheet_row: Int,
  edit observer: any Observer,
  edit second_observer: any Observer,
) {
  proved require 0 <= row <= words and 0 <= sheet_row <= last_row
  proved require storage.group_count <= sheet.group_count

  start = if side is :first { 0 } else { sheet.group_count - storage.group_count }
  for group in 0..storage.group_count {
    at = storage.locate(group)
    values = match side {
      :first => storage.load(at, row, edit observer)
      :second => storage.load_for(edit observer, at, row, edit second_observer)
    }

    sheet.store(sheet.locate(start + group), sheet_row, values, edit observer)
  }
}

// It reads the table's tags too, so that padding is never marked or filled, whatever the sorts did.
fn read_marks<words>(
  storage: Storage<words>,
  sheet: Worksheet,
  size: Size,
  edit observer: any Observer,
) -> secret List<Bool> {
  proved require size <= storage.slot_count() <= sheet.slot_count()
  claim result.size == size
  claim every slot, mark in result {
    mark == (storage.has_record(slot) and is_marked(sheet.word(slot, tag_row)))
  }

  var marks: secret List<Bool> = []
  marks.reserve_exact(size)
  for slot in 0..size {
    is_record = has_record_bit(storage.load_word(slot, tag_row, edit observer))
    mark = is_marked(sheet.load_word(slot, tag_row, edit observer))
    push_mark(edit marks, is_record & mark, edit observer)
  }

  marks
}

// Whether just the marked slots of the groups before `end` have been filled, and just in one row.
spec fn is_row_filled<words>(
  storage: Storage<words>,
  before: Storage<words>,
  row: Int,
  sheet: Worksheet,
  sheet_row: Int,
  marks: [Bool],
  end: Int,
) -> Bool {
  every slot in 0..storage.slot_count() {
    every other in 0..=words {
      is_filled = other == row and slot / lanes < end and marks.get(slot) == true
      storage.word(slot, other)
        == if is_filled { sheet.word(slot, sheet_row) } else { before.word(slot, other) }
    }
  }
}

// Copies a row of the worksheet back to the table's marked slots.
simd fn fill_row<words>(
  edit storage: Storage<words>,
  row: Int,
  sheet: Worksheet,
  sheet_row: Int,
  marks: secret [Bool],
  edit observer: any Observer,
) {
  proved require 0 <= row <= words and 0 <= sheet_row <= last_row
  proved require storage.group_count <= sheet.group_count
  claim is_row_filled(storage, old storage, row, sheet, sheet_row, marks, storage.group_count)

  simd512.enable()

  for group in 0..storage.group_count {
    invariant is_row_filled(storage, old storage, row, sheet, sheet_row, marks, group)

    at = storage.locate(group)
    marked = load_marks(marks, group, edit observer)
    combined = sheet.load(sheet.locate(group), sheet_row, edit observer)
    values = select(marked, combined, storage.load(at, row, edit observer))
    prove every slot in group * lanes..(group + 1) * lanes {
      values[slot % lanes]
        == if marks.get(slot) == true {
          sheet.word(slot, sheet_row)
        } else {
          (old storage).word(slot, row)
        }
    }

    storage.store(at, row, values, edit observer)
  }
}
