// The arithmetic of groups and blocks, for the proofs that every index is in range. None of it is
// compiled. It's apart from the generic code, so that it's proved once and not for each width.

// The sort's smallest step works on this many groups, so the count is always a multiple of it.
pub const min_groups = 8

// This is enough for as many slots as a Size can count.
pub type GroupCount = Int where 0 <= it <= 1 << 53

pub type BlockBits = Int where 3 <= it <= 50

// A storage has `total` groups, and a full block has 2^`bits` of them.
pub spec data Layout { total: GroupCount, bits: BlockBits }

pub spec fn Layout.full(self) -> Int { 1 << @bits }

pub spec fn Layout.block_count(self) -> Int {
  opaque

  claim 0 <= result <= 1 << 50

  (@total + @full() - 1) >> @bits
}

pub spec fn Layout.groups_in(self, block: Int) -> Int {
  opaque

  claim 0 <= result <= @full()
  claim (result > 0) == (block < @block_count())

  min(max(@total - (block << @bits), 0), @full())
}

pub spec fn Layout.block_of(self, group: Int) -> Int {
  opaque

  group >> @bits
}

pub spec fn Layout.offset_of(self, group: Int) -> Int {
  opaque

  claim result >= 0
  claim if group >= 0 { @group_at(@block_of(group), result) == group }

  group & (@full() - 1)
}

pub spec fn Layout.group_at(self, block: Int, offset: Int) -> Int {
  opaque

  (block << @bits) + offset
}

// Whether a block exists, and has at least `count` groups.
pub spec fn Layout.has_block(self, block: Int, count: Int) -> Bool {
  0 <= block < @block_count() and 0 < count <= @groups_in(block)
}

pub spec fn nth_block(first: Int, spacing: Int, index: Int) -> Int {
  opaque

  first + index * spacing
}

// The same, of each of several evenly spaced blocks.
pub spec fn Layout.has_blocks(self, first: Int, spacing: Int, blocks: Int, count: Int) -> Bool {
  spacing != 0 and every index in 0..blocks { @has_block(nth_block(first, spacing, index), count) }
}

// Whether a range of groups exists, and either starts a block or is all in one.
pub spec fn Layout.has_range(self, start: Int, count: Int) -> Bool {
  0 <= start and 0 <= count and start + count <= @total and @is_aligned(start, count)
}

spec fn Layout.is_aligned(self, start: Int, count: Int) -> Bool {
  opaque

  offset = start % @full()
  offset == 0 or offset + count <= @full()
}

// Whether the sort's steps can work on a range.
pub spec fn Layout.has_run(self, start: Int, count: Int) -> Bool {
  @has_range(start, count) and count >= min_groups and count.is_power_of_two()
}

// Whether the groups from `start` to the end are fewer than some power of two that divides `start`.
pub spec fn Layout.is_tail(self, start: Int) -> Bool {
  opaque

  0 <= start <= @total
    and start % min_groups == 0
    and @total % min_groups == 0
    and start % (1 << (@total - start).bit_width()) == 0
}

// Whether the groups before `end` are whole blocks, or are all in the first.
pub spec fn Layout.is_head(self, end: Int) -> Bool {
  opaque

  0 <= end <= @total and end % min_groups == 0 and (end <= @full() or end & (@full() - 1) == 0)
}

proof fn smaller_power_divides(number: Size, small: Int, large: Int) {
  require small.is_power_of_two() and large.is_power_of_two() and small <= large <= 1 << 56
  require number % large == 0
  claim number % small == 0
}

proof fn next_multiple_fits(number: Int, step: Int, whole: Int) {
  require step > 0 and 0 <= number < whole and number % step == 0 and whole % step == 0
  claim number + step <= whole
}

proof fn multiple_is_aligned(layout: Layout, start: GroupCount, size: Int, count: Int) {
  require size.is_power_of_two() and count <= size <= 1 << 56 and start % size == 0
  claim layout.is_aligned(start, count)

  full = layout.full()
  if size >= full {
    smaller_power_divides(start, full, size)
  } else {
    smaller_power_divides(full, size, full)
    next_multiple_fits(start % full, size, full)
  }
}

pub proof fn next_piece_fits(start: Int, size: Int, whole: Int) {
  require size.is_power_of_two() and whole.is_power_of_two() and size <= whole <= 1 << 56
  require 0 <= start < whole and start % size == 0
  claim start + size <= whole

  smaller_power_divides(whole, size, whole)
}

pub proof fn group_is_in_block(layout: Layout, group: Int) {
  require 0 <= group
  claim layout.has_block(layout.block_of(group), layout.offset_of(group) + 1)
    == (group < layout.total)
}

pub proof fn group_is_in_storage(layout: Layout, block: Int, count: Int) {
  require layout.has_block(block, count)
  claim 0 <= block << layout.bits and (block << layout.bits) + count <= layout.total

  spec group = layout.group_at(block, count - 1)
  claim 0 <= group < layout.total
    and layout.block_of(group) == block
    and layout.offset_of(group) == count - 1
}

pub proof fn short_range_is_in_block(layout: Layout, start: Int, count: Int) {
  require layout.has_range(start, count) and 0 < count <= layout.full()
  claim layout.has_block(start >> layout.bits, (start & (layout.full() - 1)) + count)
}

pub proof fn piece_is_run(layout: Layout, start: Int, count: Int, piece: Int, size: Int) {
  require layout.has_run(start, count) and count > layout.full()
  require size.is_power_of_two() and layout.full() <= size <= count
  require start <= piece < start + count and (piece - start) % size == 0
  claim layout.has_run(piece, size)

  next_multiple_fits(piece - start, size, count)
  smaller_power_divides(piece - start, layout.full(), size)
  prove start % layout.full() == 0
}

pub proof fn last_run_before_tail(layout: Layout, start: GroupCount) {
  require layout.is_tail(start) and start > 0

  spec count = 1 << start.trailing_zeros()
  claim layout.has_run(start - count, count) and layout.is_tail(start - count)

  left = layout.total - start
  prove 1 << left.bit_width() <= count
  prove (start - count) % (2 * count) == 0
  multiple_is_aligned(layout, start - count, 2 * count, count)
}

pub proof fn first_run_of_tail(layout: Layout, start: GroupCount) {
  require layout.is_tail(start) and start < layout.total

  spec left = layout.total - start
  spec count = 1 << (left.bit_width() - 1)
  claim layout.has_run(start, count) and layout.has_range(start, left) and left - count < count
  claim layout.is_tail(start + count)

  multiple_is_aligned(layout, start, 2 * count, left)
}

pub proof fn last_run_of_head(layout: Layout, end: GroupCount) {
  require layout.is_head(end) and end > 0

  spec count = 1 << (end.bit_width() - 1)
  claim layout.has_run(end - count, count) and layout.has_range(0, end) and end - count < count
  claim layout.is_head(end - count)
}

pub proof fn full_blocks_of_range(layout: Layout, start: Int, count: Int, block: Int) {
  require layout.has_range(start, count) and count >= layout.full()
  require start >> layout.bits <= block < (start >> layout.bits) + (count >> layout.bits)
  claim layout.has_block(block, layout.full())
}

pub proof fn partner_blocks(layout: Layout, start: Int, stride: Int, count: Int, group: Int) {
  require layout.has_range(start, stride + count)
    and stride.is_power_of_two()
    and stride >= layout.full()
  require start <= group < start + count and (group - start) % layout.full() == 0
  claim group & (layout.full() - 1) == 0
  claim layout.has_blocks(
    group >> layout.bits,
    stride >> layout.bits,
    2,
    min(start + count - group, layout.full()),
  )
}

// A run is cut into 2^`steps` pieces, each of `spacing` blocks. `first` is in the first piece.
pub proof fn pieces_of_run(
  layout: Layout,
  start: Int,
  count: Int,
  steps: Int,
  first: Int,
  size: Int,
) {
  require layout.has_run(start, count) and 1 <= steps <= 6 and layout.full() << steps <= count

  spec blocks = count >> layout.bits
  spec spacing = blocks >> steps

  require start >> layout.bits <= first < (start >> layout.bits) + spacing
    and 0 < size <= layout.full()

  claim layout.has_blocks(first, spacing, 1 << steps, size)
  claim layout.has_blocks(first + blocks - spacing, -spacing, 1 << steps, size)

  prove every block in first..first + blocks - spacing + 1 { layout.has_block(block, size) } by {
    full_blocks_of_range(layout, start, count, block)
  }
}

// Takes `taken` of the blocks, which are `stride` apart among them, starting from the one at
// `skip`.
pub proof fn some_of_blocks(
  layout: Layout,
  first: Int,
  spacing: Int,
  blocks: Int,
  count: Int,
  skip: Int,
  stride: Int,
  taken: Int,
) {
  require layout.has_blocks(first, spacing, blocks, count)
  require skip >= 0 and stride > 0 and taken > 0 and skip + (taken - 1) * stride < blocks
  claim layout.has_blocks(first + skip * spacing, spacing * stride, taken, count)

  prove every index in 0..taken {
    layout.has_block(nth_block(first + skip * spacing, spacing * stride, index), count)
  } by {
    prove nth_block(first + skip * spacing, spacing * stride, index)
      == nth_block(first, spacing, skip + index * stride)
  }
}

// The tiles of a span each have 2^`steps` groups that are `stride` apart. This is the nth.
pub proof fn tile_is_in_span(count: Size, stride: Size, steps: Int, number: Int) {
  require count.is_power_of_two() and stride.is_power_of_two() and 1 <= steps <= 3
  require stride << steps <= count and 0 <= number < count >> steps

  spec within = number & (stride - 1)
  claim 0 <= within <= number and within < stride
  claim ((number - within) << steps) + (stride << steps) <= count

  prove (count >> steps).is_power_of_two()
    and stride <= count >> steps
    and (count >> steps) << steps == count

  next_piece_fits(number - within, stride, count >> steps)
}

pub proof fn stride_is_in_run(run: Size, piece: Size, left: Int, steps: Int) {
  require run.is_power_of_two() and piece.is_power_of_two() and left >= 0 and 1 <= steps <= 3
  require left + steps <= run.trailing_zeros() - piece.trailing_zeros()
  claim left <= 56 and (piece << left) << steps <= run and (piece << left).is_power_of_two()

  shift_of_sum(piece.trailing_zeros(), left)
}
