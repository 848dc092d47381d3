// The scratch space of a total or a match. It has a slot for each of the tables' slots, with a key
// of one word and room for two values, so its size doesn't depend on how wide the records are.
//
// A stable sort brings the records with each key together. A scan then works on every slot alike,
// however many share a key, and a second sort returns each slot to its *origin*, where it started.
//
// The records whose values are combined are the *sources*. They're those whose origin is at least
// `first_source`, so a sort leaves them after the other records with their key.

import ./bitonic { sort_by_key, sort_by_tag }
import ./ranks { SortKey }
import ./recording { Observer }
import ./rows { choose, lanes, positions_in }
import ./storage { Storage, tag_row }
import ./tags { has_record_bit, is_return_tag, position_before_sort, return_tag }
import ./ways { Way, combine_adds_one_value }

pub const value_count = 2

pub type Worksheet = Storage<(1 + value_count)>

// After the tags come the key's row, and then one for each value.
pub const key_row = 1
pub const last_row = key_row + value_count

// No values are loaded until the key is complete, so their rows are free until then.
pub const next_key_row = key_row + 1
const origin_row = key_row + 2

pub inline fn value_row(index: Size) -> Int { key_row + 1 + index }

// Sorts the records by one row, and leaves each slot's origin in its tag.
pub fn sort_by_row(edit sheet: Worksheet, row: Int, edit observer: any Observer) {
  require key_row <= row <= last_row

  sort_by_key(edit sheet, SortKey { word: row - 1, is_descending: false }, edit observer)
}

spec fn share_key(sheet: Worksheet, a: Int, b: Int) -> Bool {
  sheet.has_record(a) and sheet.has_record(b) and sheet.word(a, key_row) == sheet.word(b, key_row)
}

// What the scans need from a sort: nothing comes between two records with the same key.
spec fn are_keys_together(sheet: Worksheet) -> Bool {
  every last in 0..sheet.slot_count() {
    every first in 0..last {
      if share_key(sheet, first, last) {
        share_key(sheet, first, first + 1) and share_key(sheet, last - 1, last)
      }
    }
  }
}

pub proof fn sorted_keys_are_together(sheet: Worksheet) {
  require every later in 0..sheet.slot_count() {
    every slot in 0..later {
      if sheet.has_record(later) {
        sheet.has_record(slot) and sheet.word(slot, key_row) <= sheet.word(later, key_row)
      }
    }
  }

  claim are_keys_together(sheet)
}

// A slot's key, unless it's padding, which has none.
data SlotKey { word: u64 = 0, is_record: Bool = false }

spec fn SlotKey.is_at(self, sheet: Worksheet, slot: Int) -> Bool {
  @word == sheet.word(slot, key_row) and @is_record == sheet.has_record(slot)
}

inline fn load_key(sheet: Worksheet, slot: Size, edit observer: any Observer) -> secret SlotKey {
  proved require slot < sheet.group_count * lanes
  claim result.is_at(sheet, slot)

  is_record = has_record_bit(sheet.load_word(slot, tag_row, edit observer))
  SlotKey { word: sheet.load_word(slot, key_row, edit observer), is_record }
}

inline fn is_same_key(a: secret SlotKey, b: secret SlotKey) -> secret Bool {
  a.is_record & b.is_record & (a.word == b.word)
}

inline fn is_source(tag: secret u64, first_source: Size) -> secret Bool {
  has_record_bit(tag) & (position_before_sort(tag) >= u64(first_source))
}

spec fn has_source(sheet: Worksheet, slot: Int, key: u64, first_source: Size) -> Bool {
  sheet.has_record(slot)
    and sheet.word(slot, key_row) == key
    and position_before_sort(sheet.word(slot, tag_row)) >= first_source
}

// The value of each source with a key, from the slot `start` to the end.
spec fn values_for(sheet: Worksheet, row: Int, key: u64, first_source: Size, start: Int) -> [u64] {
  claim if every slot in start..sheet.slot_count() {
    not has_source(sheet, slot, key, first_source)
  } {
    result.size == 0
  }

  decreases max(sheet.slot_count() - start, 0)

  if start >= sheet.slot_count() { return [] }
  rest = values_for(sheet, row, key, first_source, start + 1)
  if has_source(sheet, start, key, first_source) { [sheet.word(start, row)] + rest } else { rest }
}

spec fn combination_at(sheet: Worksheet, row: Int, way: Way, first_source: Size, slot: Int) -> Int {
  opaque

  way.applied_to(values_for(sheet, row, sheet.word(slot, key_row), first_source, slot))
}

// A slot's combination follows from the next one's, if that has the same key.
proof fn combination_from_next(
  sheet: Worksheet,
  row: Int,
  way: Way,
  first_source: Size,
  slot: Int,
  later: u64,
) {
  require are_keys_together(sheet) and sheet.has_record(slot)
  require later
    == if share_key(sheet, slot, slot + 1) {
      combination_at(sheet, row, way, first_source, slot + 1)
    } else {
      Int(way.initial())
    }

  claim combination_at(sheet, row, way, first_source, slot)
    == if is_source(sheet.word(slot, tag_row), first_source) {
      way.combine(sheet.word(slot, row), later)
    } else {
      later
    }

  rest = values_for(sheet, row, sheet.word(slot, key_row), first_source, slot + 1)
  combine_adds_one_value(way, sheet.word(slot, row), rest, later)
}

// Whether nothing has changed but one row of the slots from `start` to `end`.
spec fn is_only_scanned(
  sheet: Worksheet,
  before: Worksheet,
  row: Int,
  start: Int,
  end: Int,
) -> Bool {
  every slot in 0..sheet.slot_count() {
    every other in 0..=last_row {
      (other == row and start <= slot < end) or sheet.word(slot, other) == before.word(slot, other)
    }
  }
}

// In a sorted worksheet, replaces each record's value with the combination of those of the sources
// with its key, from its own slot on.
pub fn combine_values(
  edit sheet: Worksheet,
  row: Int,
  way: Way,
  first_source: Size,
  edit observer: any Observer,
) {
  require key_row < row <= last_row
  spec end = (old sheet).slot_count()
  claim is_only_scanned(sheet, old sheet, row, 0, end)
  claim every slot in 0..end {
    if are_keys_together(old sheet) and (old sheet).has_record(slot) {
      sheet.word(slot, row) == combination_at(old sheet, row, way, first_source, slot)
    }
  }

  var next: secret SlotKey = SlotKey {}, combined: secret u64 = way.initial()
  for slot in reverse 0..sheet.group_count * lanes {
    invariant is_only_scanned(sheet, old sheet, row, slot, end)
    invariant next.is_at(old sheet, slot) and (slot == end or combined == sheet.word(slot, row))
    invariant every done in slot..end {
      if are_keys_together(old sheet) and (old sheet).has_record(done) {
        sheet.word(done, row) == combination_at(old sheet, row, way, first_source, done)
      }
    }

    key = load_key(sheet, slot, edit observer)
    later = choose(is_same_key(key, next), combined, way.initial())
    proof if are_keys_together(old sheet) and (old sheet).has_record(slot) {
      combination_from_next(old sheet, row, way, first_source, slot, later)
    }

    tag = sheet.load_word(slot, tag_row, edit observer)
    value = sheet.load_word(slot, row, edit observer)
    combined = choose(is_source(tag, first_source), way.combine(value, later), later)
    sheet.store_word(slot, row, combined, edit observer)
    next = key
  }
}

// Whether a slot of a sorted worksheet has been tagged to return with this mark.
spec fn returns_with(sheet: Worksheet, sorted: Worksheet, slot: Int, mark: Bool) -> Bool {
  origin = position_before_sort(sorted.word(slot, tag_row))
  is_return_tag(sheet.word(slot, tag_row), origin, mark, sorted.has_record(slot))
}

inline fn set_mark(
  edit sheet: Worksheet,
  slot: Size,
  mark: secret Bool,
  edit observer: any Observer,
) {
  proved require slot < sheet.group_count * lanes
  claim is_only_scanned(sheet, old sheet, tag_row, slot, slot + 1)
  claim returns_with(sheet, old sheet, slot, mark)

  tag = sheet.load_word(slot, tag_row, edit observer)
  marked = return_tag(position_before_sort(tag), mark, has_record_bit(tag))
  sheet.store_word(slot, tag_row, marked, edit observer)
}

spec fn is_first(sheet: Worksheet, slot: Int) -> Bool {
  opaque

  sheet.has_record(slot) and every earlier in 0..slot { not share_key(sheet, earlier, slot) }
}

// Tags a sorted worksheet to be sorted back, and marks the first record with each key.
pub fn mark_firsts(edit sheet: Worksheet, edit observer: any Observer) {
  claim is_only_scanned(sheet, old sheet, tag_row, 0, sheet.slot_count())
  claim if are_keys_together(old sheet) {
    every slot in 0..sheet.slot_count() {
      returns_with(sheet, old sheet, slot, is_first(old sheet, slot))
    }
  }

  var previous: secret SlotKey = SlotKey {}
  for slot in 0..sheet.group_count * lanes {
    invariant is_only_scanned(sheet, old sheet, tag_row, 0, slot)
    invariant previous.is_at(old sheet, slot - 1)
    invariant if are_keys_together(old sheet) {
      every done in 0..slot {
        returns_with(sheet, old sheet, done, is_first(old sheet, done))
      }
    }

    key = load_key(sheet, slot, edit observer)
    mark = key.is_record & (not is_same_key(key, previous))
    prove if are_keys_together(old sheet) { mark == is_first(old sheet, slot) }
    set_mark(edit sheet, slot, mark, edit observer)
    previous = key
  }
}

spec fn has_match(sheet: Worksheet, slot: Int, first_source: Size) -> Bool {
  opaque

  sheet.has_record(slot) and any other in slot..sheet.slot_count() {
    has_source(sheet, other, sheet.word(slot, key_row), first_source)
  }
}

proof fn match_from_next(sheet: Worksheet, slot: Int, first_source: Size) {
  require are_keys_together(sheet)
  claim has_match(sheet, slot, first_source)
    == (has_source(sheet, slot, sheet.word(slot, key_row), first_source)
      or (share_key(sheet, slot, slot + 1) and has_match(sheet, slot + 1, first_source)))
}

// Like `mark_firsts`, but marks each record that is a source, or is followed by one with its key.
pub fn mark_matches(edit sheet: Worksheet, first_source: Size, edit observer: any Observer) {
  spec end = (old sheet).slot_count()
  claim is_only_scanned(sheet, old sheet, tag_row, 0, end)
  claim if are_keys_together(old sheet) {
    every slot in 0..end {
      returns_with(sheet, old sheet, slot, has_match(old sheet, slot, first_source))
    }
  }

  var next: secret SlotKey = SlotKey {}, is_matched: secret Bool = false
  for slot in reverse 0..sheet.group_count * lanes {
    invariant is_only_scanned(sheet, old sheet, tag_row, slot, end)
    invariant next.is_at(old sheet, slot)
    invariant if are_keys_together(old sheet) {
      is_matched == has_match(old sheet, slot, first_source) and every done in slot..end {
        returns_with(sheet, old sheet, done, has_match(old sheet, done, first_source))
      }
    }

    proof if are_keys_together(old sheet) { match_from_next(old sheet, slot, first_source) }
    key = load_key(sheet, slot, edit observer)
    tag = sheet.load_word(slot, tag_row, edit observer)
    is_matched = is_source(tag, first_source) | (is_same_key(key, next) & is_matched)
    set_mark(edit sheet, slot, is_matched, edit observer)
    next = key
  }
}

// Folds the word in `next_key_row` into each key, by numbering the different pairs. Unlike a hash,
// that never gives two of them the same word.
pub fn extend_keys(edit sheet: Worksheet, edit observer: any Observer) {
  // The second sort overwrites the origins that the first leaves in the tags.
  for group in 0..sheet.group_count {
    sheet.store(sheet.locate(group), origin_row, positions_in(group), edit observer)
  }

  sort_by_row(edit sheet, next_key_row, edit observer)
  sort_by_row(edit sheet, key_row, edit observer)
  number_pairs(edit sheet, edit observer)
  sort_by_tag(edit sheet, edit observer)
}

spec fn share_pair(sheet: Worksheet, a: Int, b: Int) -> Bool {
  share_key(sheet, a, b) and sheet.word(a, next_key_row) == sheet.word(b, next_key_row)
}

spec fn are_pairs_together(sheet: Worksheet) -> Bool {
  every last in 0..sheet.slot_count() {
    every first in 0..last {
      not share_pair(sheet, first, last) or share_pair(sheet, last - 1, last)
    }
  }
}

spec fn is_first_with_pair(sheet: Worksheet, first: Int, slot: Int) -> Bool {
  opaque

  share_pair(sheet, first, slot)
    and every earlier in 0..first { not share_pair(sheet, earlier, slot) }
}

// Whether the slots before `end` have been numbered, and tagged to return.
spec fn are_numbered(sheet: Worksheet, sorted: Worksheet, end: Int) -> Bool {
  every slot in 0..end {
    is_record = sorted.has_record(slot)
    is_return_tag(sheet.word(slot, tag_row), sorted.word(slot, origin_row), mark: false, is_record)
      and (not is_record or is_first_with_pair(sorted, sheet.word(slot, key_row), slot))
  }
}

// A pair's number is the slot of the first record that has it. Each slot is tagged to be sorted
// back.
fn number_pairs(edit sheet: Worksheet, edit observer: any Observer) {
  claim if are_pairs_together(old sheet) { are_numbered(sheet, old sheet, sheet.slot_count()) }

  var previous: secret SlotKey = SlotKey {}, previous_word: secret u64 = 0, number: secret u64 = 0
  for slot in 0..sheet.group_count * lanes {
    invariant every later in slot..sheet.slot_count() {
      every row in 0..=origin_row { sheet.word(later, row) == (old sheet).word(later, row) }
    }

    invariant previous.is_at(old sheet, slot - 1)
    invariant previous_word == (old sheet).word(slot - 1, next_key_row)
    invariant number == sheet.word(slot - 1, key_row)
    invariant if are_pairs_together(old sheet) { are_numbered(sheet, old sheet, slot) }

    key = load_key(sheet, slot, edit observer)
    word = sheet.load_word(slot, next_key_row, edit observer)
    origin = sheet.load_word(slot, origin_row, edit observer)
    number = choose(is_same_key(key, previous) & (word == previous_word), number, u64(slot))
    prove if are_pairs_together(old sheet) and key.is_record {
      is_first_with_pair(old sheet, number, slot)
    }

    sheet.store_word(slot, key_row, number, edit observer)
    sheet.store_word(slot, tag_row, return_tag(origin, mark: false, key.is_record), edit observer)
    (previous, previous_word) = (key, word)
  }
}
