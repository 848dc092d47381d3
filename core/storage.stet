// The array that holds a table's slots. Its field is private, so every access goes through this
// module, which reports it to an observer.
//
// Slots are stored in groups of eight. A group has one row for its slots' tags and then one for
// each word of their records, so a row is one vector and one cache line's worth of bytes.
//
// A tag's lowest bit is 1 for a record and 0 for padding. Its other bits are scratch space, which
// each algorithm sets before it reads them. Between calls, all of a padding slot is zero.

import ./recording { Access, AccessKind, Array, Observer }
import ./rows { Row, lanes }

const row_bytes = 8 * lanes
pub const tag_row = 0
pub const record_bit: u64 = 1

type BlockGroups = Int where it >= 2 and it.is_power_of_two()

pub type Storage<words> {
  array: Array,
  groups: secret List<[Row; words + 1]>,

  // How much the algorithms should work on at a time, and the same in groups.
  pub readonly block_bytes: Size,
  pub readonly block_groups: BlockGroups,
}

// Returns the row that holds a word of each record.
pub inline fn row_of(word: Int) -> Int { word + 1 }

// A block has at least two groups however small `block_bytes` is, since every step needs that many.
pub fn Storage.new(array: Array, block_bytes: Size) -> Storage<words> {
  fitting = max(block_bytes / ((words + 1) * row_bytes), 2)
  Storage { array, groups: [], block_bytes, block_groups: 1 << (fitting.bit_width() - 1) }
}

pub inline fn Storage.group_count(self) -> Size { @groups.size }

// Adds groups of padding, or drops groups, to have room for `size` slots. The count is always even,
// because the sort's smallest step works on two groups. The spare slots are padding.
pub fn Storage.resize(edit self, size: Size, edit observer: any Observer) {
  count = 2 * size.ceil_div(2 * lanes)
  for group in @groups.size..count {
    for row in 0..words + 1 { @report(:write, group, row, edit observer) }
  }

  @groups.grow_to(count, [[0; lanes]; words + 1])
  @groups.truncate(count)
}

pub inline fn Storage.load(self, group: Int, row: Int, edit observer: any Observer) -> secret Row {
  @report(:read, group, row, edit observer)
  copy @groups[group][row]
}

pub inline fn Storage.store(
  edit self,
  group: Int,
  row: Int,
  value: secret Row,
  edit observer: any Observer,
) {
  @report(:write, group, row, edit observer)
  @groups[group][row] = copy value
}

// Reads one slot's part of a row.
pub inline fn Storage.load_word(
  self,
  slot: Size,
  row: Int,
  edit observer: any Observer,
) -> secret u64 {
  @report(:read, slot / lanes, row, edit observer)
  @groups[slot / lanes][row][slot % lanes]
}

pub inline fn Storage.store_word(
  edit self,
  slot: Size,
  row: Int,
  value: secret u64,
  edit observer: any Observer,
) {
  @report(:write, slot / lanes, row, edit observer)
  @groups[slot / lanes][row][slot % lanes] = value
}

inline fn Storage.report(
  self,
  kind: AccessKind,
  group: Int,
  row: Int,
  edit observer: any Observer,
) {
  observer.observe(Access { kind, array: @array, index: group * (words + 1) + row })
}

// Returns how many of the slots from `start` on hold a record.
pub fn Storage.count_records(self, start: Size, edit observer: any Observer) -> secret Int {
  var count: secret u64 = 0
  for slot in start..@groups.size * lanes {
    count +%= @load_word(slot, tag_row, edit observer) & record_bit
  }

  Int.wrap(count)
}

// Makes padding of every slot from `start` on.
pub fn Storage.clear_from(edit self, start: Size, edit observer: any Observer) {
  for slot in start..@groups.size * lanes {
    for row in 0..words + 1 { @store_word(slot, row, 0, edit observer) }
  }
}
