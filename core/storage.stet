// The memory that holds a table's slots. The blocks are private to this module and its parts, in
// storage/, so every access goes through a function here, which reports it to an observer.
//
// Slots are stored in groups of eight. A group has one row for its slots' tags and then one for
// each word of their records, so a row is one vector and one cache line's worth of bytes.
//
// Groups are stored in cache-sized blocks, each of which is allocated by itself. So a table that
// grows isn't copied, and doesn't need room for twice its size.
//
// tags.stet says what a tag holds. Between calls, a padding slot's words are zero.

part storage/lending, storage/prefetching, storage/resizing

import ./layout {
  BlockBits, GroupCount, Layout, group_is_in_block, group_is_in_storage, min_groups, nth_block,
}
import ./recording { Access, AccessKind, Array, Observer }
import ./rows { Row, lanes }
import ./tags { is_record }

const row_bytes = 8 * lanes
pub const tag_row = 0

pub type Storage<words> {
  array: Array,

  // Those that are past the last group are empty, and keep their memory for when the table grows.
  blocks: secret List<List<[Row; words + 1]>> = [],
  pub readonly group_count: GroupCount = 0,

  // The size of block that was asked for. A block has 2^`block_bits` groups.
  pub readonly block_bytes: Size,
  pub readonly block_bits: BlockBits,

  // It's stored so that the compiler can't see it, for `Blocks.row_count`.
  rows: Size = words + 1,
} where rows == words + 1
  claim @group_count % min_groups == 0

  // The blocks hold exactly the groups, in order.
  claim Layout { total: @group_count, bits: @block_bits }.block_count() <= @blocks.size
  claim every block in 0..@blocks.size {
    @blocks[block].size == Layout { total: @group_count, bits: @block_bits }.groups_in(block)
  }

pub spec fn Storage.layout(self) -> Layout { Layout { total: @group_count, bits: @block_bits } }

// Where a group is, in a storage or among some blocks that it has lent.
pub data Location { block: Int, offset: Int }

// Returns how many groups a storage of `size` slots has.
pub fn groups_for(size: Size) -> GroupCount {
  claim result % min_groups == 0 and size <= result * lanes < size + min_groups * lanes

  min_groups * size.ceil_div(min_groups * lanes)
}

// Returns the row that holds a word of each record.
pub inline fn row_of(word: Size) -> Int { word + 1 }

// A block has at least `min_groups`, however small `block_bytes` is.
pub fn Storage.new(array: Array, block_bytes: Size) -> Storage<words> {
  fitting = max(block_bytes / ((words + 1) * row_bytes), min_groups)
  Storage { array, block_bytes, block_bits: fitting.bit_width() - 1 }
}

pub inline fn Storage.block_groups(self) -> Size { 1 << @block_bits }

pub inline fn Storage.locate(self, group: Int) -> Location {
  claim if 0 <= group < @group_count { @has(result) and @group_at(result) == group }
  claim if group >= 0 {
    result.block == @layout().block_of(group) and result.offset == @layout().offset_of(group)
  }

  Location { block: group >> @block_bits, offset: group & (@block_groups() - 1) }
}

pub spec fn Storage.has(self, at: Location) -> Bool {
  at.offset >= 0 and @layout().has_block(at.block, at.offset + 1)
}

pub spec fn Storage.slot_count(self) -> Int { @group_count * lanes }

// Which group is at a location.
pub spec fn Storage.group_at(self, at: Location) -> Int { @layout().group_at(at.block, at.offset) }

// A slot's part of a row. The slots that are past the end count as blank padding.
pub spec fn Storage.word(self, slot: Int, row: Int) -> u64 {
  opaque

  claim if slot < 0 or slot >= @slot_count() { result == 0 }

  if slot < 0 or slot >= @slot_count() or row < 0 or row > words { return 0 }
  group_is_in_block(@layout(), slot / lanes)
  @blocks[@layout().block_of(slot / lanes)][@layout().offset_of(slot / lanes)][row][slot % lanes]
}

pub spec fn Storage.has_record(self, slot: Int) -> Bool { is_record(@word(slot, tag_row)) }

// Whether nothing has changed but one row of the groups from `start` to `end`.
pub spec fn Storage.only_differs_in(
  self,
  before: Storage<words>,
  row: Int,
  start: Int,
  end: Int,
) -> Bool {
  every slot in 0..@slot_count() {
    every other in 0..=words {
      (other == row and start * lanes <= slot < end * lanes)
        or @word(slot, other) == before.word(slot, other)
    }
  }
}

// Whether nothing has changed but one group.
pub spec fn Storage.only_differs_at(self, before: Storage<words>, group: Int) -> Bool {
  every slot in 0..@slot_count() {
    every row in 0..=words {
      slot / lanes == group or @word(slot, row) == before.word(slot, row)
    }
  }
}

pub spec fn Storage.is_padding_blank(self) -> Bool {
  every slot in 0..@slot_count() {
    @has_record(slot) or every row in 1..=words { @word(slot, row) == 0 }
  }
}

// Whether every record is before all of the padding.
pub spec fn Storage.is_packed(self) -> Bool {
  every slot in 1..@slot_count() { @has_record(slot - 1) or not @has_record(slot) }
}

pub inline fn Storage.load(
  self,
  at: Location,
  row: Int,
  edit observer: any Observer,
) -> secret Row {
  proved require @has(at) and 0 <= row <= words
  claim every lane in 0..lanes { result[lane] == @word(@group_at(at) * lanes + lane, row) }

  proof group_is_in_storage(@layout(), at.block, at.offset + 1)
  @report(:read, at, row, edit observer)
  copy @blocks[at.block][at.offset][row]
}

// Reads a row for another table's match, and tells that table's observer too.
pub inline fn Storage.load_for<words, R: Observer>(
  self,
  edit reader: R,
  at: Location,
  row: Int,
  edit observer: any Observer,
) -> secret Row {
  proved require @has(at) and 0 <= row <= words

  if R.is_watching {
    reader.observe(Access { ..@access(:read, at, row), array: :second_table })
  }

  @load(at, row, edit observer)
}

pub inline fn Storage.store(
  edit self,
  at: Location,
  row: Int,
  value: secret Row,
  edit observer: any Observer,
) {
  proved require @has(at) and 0 <= row <= words
  claim every slot in 0..@slot_count() {
    every other_row in 0..=words {
      is_stored = slot / lanes == @group_at(at) and other_row == row
      @word(slot, other_row)
        == if is_stored { value[slot % lanes] } else { (old self).word(slot, other_row) }
    }
  }

  proof group_is_in_storage(@layout(), at.block, at.offset + 1)
  @report(:write, at, row, edit observer)
  @blocks[at.block][at.offset][row] = copy value
}

pub inline fn Storage.load_group(
  self,
  at: Location,
  edit observer: any Observer,
) -> secret [Row; words + 1] {
  proved require @has(at)
  claim every row in 0..=words {
    every lane in 0..lanes {
      result[row][lane] == @word(@group_at(at) * lanes + lane, row)
    }
  }

  var group: secret [Row; words + 1] = [[0; lanes]; words + 1]
  for row in 0..words + 1 { group[row] = @load(at, row, edit observer) }
  group
}

pub inline fn Storage.store_group(
  edit self,
  at: Location,
  group: secret [Row; words + 1],
  edit observer: any Observer,
) {
  proved require @has(at)
  claim @only_differs_at(old self, @group_at(at))
  claim every row in 0..=words {
    every lane in 0..lanes { @word(@group_at(at) * lanes + lane, row) == group[row][lane] }
  }

  proof group_is_in_storage(@layout(), at.block, at.offset + 1)
  for row in 0..words + 1 { @store(at, row, group[row], edit observer) }
}

// Reads one slot's part of a row.
pub inline fn Storage.load_word(
  self,
  slot: Size,
  row: Int,
  edit observer: any Observer,
) -> secret u64 {
  proved require slot < @group_count * lanes and 0 <= row <= words
  claim result == @word(slot, row)

  at = @locate(slot / lanes)
  @report(:read, at, row, edit observer)
  @blocks[at.block][at.offset][row][slot % lanes]
}

pub inline fn Storage.store_word(
  edit self,
  slot: Size,
  row: Int,
  value: secret u64,
  edit observer: any Observer,
) {
  proved require slot < @group_count * lanes and 0 <= row <= words
  claim every other in 0..@slot_count() {
    every other_row in 0..=words {
      @word(other, other_row)
        == if other == slot and other_row == row {
          value
        } else {
          (old self).word(other, other_row)
        }
    }
  }

  at = @locate(slot / lanes)
  @report(:write, at, row, edit observer)
  @blocks[at.block][at.offset][row][slot % lanes] = value
}

inline fn Storage.report<words, O: Observer>(
  self,
  kind: AccessKind,
  at: Location,
  row: Int,
  edit observer: O,
) {
  proved require @has(at)

  if O.is_watching { observer.observe(@access(kind, at, row)) }
}

fn Storage.access(self, kind: AccessKind, at: Location, row: Int) -> Access {
  proved require @has(at)

  // The group exists, so its number can't overflow.
  proof group_is_in_storage(@layout(), at.block, at.offset + 1)
  access_to<words>(kind, @array, (at.block << @block_bits) + at.offset, row)
}

// The index can't wrap, since it counts rows that are in memory. A proof can't see that.
fn access_to<words>(kind: AccessKind, array: Array, group: Int, row: Int) -> Access {
  Access { kind, array, index: group *% (words + 1) +% row }
}

// Whether only the slots from `start` to `end`, and the first `rows` of the next, have been zeroed.
pub spec fn Storage.is_cleared(
  self,
  before: Storage<words>,
  start: Int,
  end: Int,
  rows: Int,
) -> Bool {
  every slot in 0..@slot_count() {
    every row in 0..=words {
      is_zeroed = start <= slot < end or (slot == end and row < rows)
      @word(slot, row) == if is_zeroed { 0 } else { before.word(slot, row) }
    }
  }
}

// Makes padding of every slot from `start` on.
pub fn Storage.clear_from(edit self, start: Size, edit observer: any Observer) {
  claim @is_cleared(old self, start, @slot_count(), 0)

  for slot in start..@group_count * lanes {
    for row in 0..words + 1 {
      invariant @is_cleared(old self, start, slot, row)

      @store_word(slot, row, 0, edit observer)
    }
  }
}
