// The scratch space of a total or a match. It has a slot for each of the tables' slots, with a key
// of one word and room for two values, so its size doesn't depend on how wide the records are.
//
// A stable sort brings the records with each key together. A scan then works on every slot alike,
// however many share a key, and a second sort returns each slot to its *origin*, where it started.
//
// The records whose values are combined are the *sources*. They're those whose origin is at least
// `first_source`, so a sort leaves them after the other records with their key.

import ./bitonic { sort_by_key, sort_by_tag }
import ./ranks { SortKey, position_before_sort }
import ./recording { Observer }
import ./rows { choose, lanes, positions_in }
import ./storage { Storage, record_bit, tag_row }
import ./ways { Way }

pub const value_count = 2

pub type Worksheet = Storage<(1 + value_count)>

pub const key_row = 1

pub inline fn value_row(index: Size) -> Int { key_row + 1 + index }

// Sorts the records by one row, and leaves each slot's origin in its tag.
pub fn sort_by_row(edit sheet: Worksheet, row: Int, edit observer: any Observer) {
  require key_row <= row <= key_row + value_count

  sort_by_key(edit sheet, SortKey { word: row - 1, is_descending: false }, edit observer)
}

// A slot's key, unless it's padding, which has none.
data SlotKey { word: u64 = 0, is_record: Bool = false }

inline fn load_key(sheet: Worksheet, slot: Size, edit observer: any Observer) -> secret SlotKey {
  proved require slot < sheet.group_count * lanes

  is_record = sheet.load_word(slot, tag_row, edit observer) & record_bit != 0
  SlotKey { word: sheet.load_word(slot, key_row, edit observer), is_record }
}

inline fn is_same_key(a: secret SlotKey, b: secret SlotKey) -> secret Bool {
  a.is_record & b.is_record & (a.word == b.word)
}

inline fn is_source(tag: secret u64, first_source: Size) -> secret Bool {
  (tag & record_bit != 0) & (position_before_sort(tag) >= u64(first_source))
}

// In a sorted worksheet, replaces each record's value with the combination of those of the sources
// with its key, from its own slot on.
pub fn combine_values(
  edit sheet: Worksheet,
  row: Int,
  way: Way,
  first_source: Size,
  edit observer: any Observer,
) {
  require key_row < row <= key_row + value_count

  var next: secret SlotKey = SlotKey {}, combined: secret u64 = way.initial()
  for slot in reverse 0..sheet.group_count * lanes {
    key = load_key(sheet, slot, edit observer)
    later = choose(is_same_key(key, next), combined, way.initial())
    tag = sheet.load_word(slot, tag_row, edit observer)
    value = sheet.load_word(slot, row, edit observer)
    combined = choose(is_source(tag, first_source), way.combine(value, later), later)
    sheet.store_word(slot, row, combined, edit observer)
    next = key
  }
}

const mark_bit: u64 = 2

// Returns a tag that sorts a slot back to its origin, and takes a mark there.
inline fn return_tag(origin: secret u64, mark: secret Bool, is_record: secret Bool) -> secret u64 {
  (origin <<% 2) | choose(mark, mark_bit, 0) | u64(is_record)
}

pub inline fn is_marked(tag: secret u64) -> secret Bool { tag & mark_bit != 0 }

inline fn set_mark(
  edit sheet: Worksheet,
  slot: Size,
  mark: secret Bool,
  edit observer: any Observer,
) {
  proved require slot < sheet.group_count * lanes

  tag = sheet.load_word(slot, tag_row, edit observer)
  marked = return_tag(position_before_sort(tag), mark, tag & record_bit != 0)
  sheet.store_word(slot, tag_row, marked, edit observer)
}

// Tags a sorted worksheet to be sorted back, and marks the first record with each key.
pub fn mark_firsts(edit sheet: Worksheet, edit observer: any Observer) {
  var previous: secret SlotKey = SlotKey {}
  for slot in 0..sheet.group_count * lanes {
    key = load_key(sheet, slot, edit observer)
    set_mark(edit sheet, slot, key.is_record & (not is_same_key(key, previous)), edit observer)
    previous = key
  }
}

// The same, but marks each record that is a source, or is followed by one with its key.
pub fn mark_matches(edit sheet: Worksheet, first_source: Size, edit observer: any Observer) {
  var next: secret SlotKey = SlotKey {}, is_matched: secret Bool = false
  for slot in reverse 0..sheet.group_count * lanes {
    key = load_key(sheet, slot, edit observer)
    tag = sheet.load_word(slot, tag_row, edit observer)
    is_matched = is_source(tag, first_source) | (is_same_key(key, next) & is_matched)
    set_mark(edit sheet, slot, is_matched, edit observer)
    next = key
  }
}

// No values are loaded until the key is complete, so their rows are free until then.
pub const next_key_row = key_row + 1
const origin_row = key_row + 2

// Folds the word in `next_key_row` into each key, by numbering the different pairs. Unlike a hash,
// that never gives two of them the same word.
pub fn extend_keys(edit sheet: Worksheet, edit observer: any Observer) {
  // The second sort overwrites the origins that the first leaves in the tags.
  for group in 0..sheet.group_count {
    sheet.store(sheet.place(group), origin_row, positions_in(group), edit observer)
  }

  sort_by_row(edit sheet, next_key_row, edit observer)
  sort_by_row(edit sheet, key_row, edit observer)
  number_pairs(edit sheet, edit observer)
  sort_by_tag(edit sheet, edit observer)
}

// A pair's number is the slot of the first record that has it. Each slot is tagged to be sorted
// back.
fn number_pairs(edit sheet: Worksheet, edit observer: any Observer) {
  var previous: secret SlotKey = SlotKey {}, previous_word: secret u64 = 0, number: secret u64 = 0
  for slot in 0..sheet.group_count * lanes {
    key = load_key(sheet, slot, edit observer)
    word = sheet.load_word(slot, next_key_row, edit observer)
    origin = sheet.load_word(slot, origin_row, edit observer)
    number = choose(is_same_key(key, previous) & (word == previous_word), number, u64(slot))
    sheet.store_word(slot, key_row, number, edit observer)
    sheet.store_word(slot, tag_row, return_tag(origin, mark: false, key.is_record), edit observer)
    (previous, previous_word) = (key, word)
  }
}
