// The compare-and-swap steps of the sorting network, eight at a time. Each function does several
// steps on a tile of a few groups, and reads and writes their rows only once. It works out its
// swaps from the rows that decide the order, and then makes the same swaps in the others, so it
// needs no more registers for wider records. What decides a swap is up to a rule, from rules.stet.

import cpu/simd512
import ./layout {
  GroupCount, min_groups, next_piece_fits, partner_blocks, short_range_is_in_block, tile_is_in_span,
}
import ./recording { Observer }
import ./rows {
  Row, are_masks, exchange, exchange_by_sums, first_of_pair, is_exchange, lanes, mask_of,
  min_and_max, partners, select, sign_mask, transpose,
}
import ./rules { Rule }
import ./storage { Blocks, Location, Storage, tag_row }
import ./tags { number_bit_mask }

// The row of the first word, by which a rule that has a key orders the slots.
pub const compared_row = 1

// Neighboring groups in one block.
pub data Span { start: Size, count: Size }

// Whether the span is in the block, and its count is a power of two that's at least `min_groups`.
pub inline fn Span.is_run_of<words>(self, block: Blocks<words, 1>) -> Bool {
  @count.is_power_of_two() and @count >= min_groups and @start + @count <= block.end
}

// Which way a step sorts. It goes the other way in the groups of a span whose number has
// `reversing_bit`.
pub data Direction { is_descending: Bool, reversing_bit: Int = 0 }

type SlotBit = Int where 0 <= it <= 59

// Returns which bit of a position tells apart the slots of groups that are `stride` apart.
inline fn slot_bit(stride: Int) -> SlotBit { (stride * lanes).trailing_zeros() }

// Groups that are `spacing` apart in one block, or one group from each of several blocks.
data Tile { first: Int, spacing: Int }

// Whether the first and the last of a tile's groups are before `end`, and so all of them are.
spec fn Tile.fits(self, size: Int, end: Int) -> Bool {
  0 <= @first < end and 0 <= @first + (size - 1) * @spacing < end
}

// Merging the same groups in reverse is merging them downward.
inline fn Tile.reversed_if(self, is_reversed: Bool, size: Int) -> Tile {
  if is_reversed {
    Tile { first: @first + (size - 1) * @spacing, spacing: -@spacing }
  } else {
    self
  }
}

inline fn load_rows<words, count, size>(
  blocks: Blocks<words, count>,
  tile: Tile,
  row: Int,
  edit observer: any Observer,
) -> secret [Row; size] {
  proved require tile.fits(size, blocks.end) and 0 <= row <= words

  var rows: secret [Row; size] = [[0; lanes]; size]
  for index in 0..size {
    at = Location { block: index % count, offset: tile.first + index * tile.spacing }
    rows[index] = blocks.load(at, row, edit observer)
  }

  rows
}

inline fn store_rows<words, count, size>(
  edit blocks: Blocks<words, count>,
  tile: Tile,
  row: Int,
  rows: secret [Row; size],
  edit observer: any Observer,
) {
  proved require tile.fits(size, blocks.end) and 0 <= row <= words

  for index in 0..size {
    at = Location { block: index % count, offset: tile.first + index * tile.spacing }
    blocks.store(at, row, rows[index], edit observer)
  }
}

// The rows that decide a tile's swaps. If the rule has no key, the keys are zero and unused.
type Ranks<R: Rule, size> { keys: secret [Row; size], tags: secret [Row; size] }

// Whether each rank is small enough for the comparisons to be right.
spec fn are_small(ranks: Row) -> Bool {
  every lane in 0..lanes { ranks[lane] < 1 << 63 }
}

// Whether a slot has to change places with a later one, which is 2^`bit` away.
spec fn is_swapped<R: Rule>(key: u64, tag: u64, later_key: u64, later_tag: u64, bit: Int) -> Bool {
  if R.is_routing {
    has_bit(tag, bit + 1) or has_bit(later_tag, bit + 1)
  } else if R.has_key {
    later_key < key or (later_key == key and later_tag < tag)
  } else {
    later_tag < tag
  }
}

inline fn first_carried_row<R: Rule>() -> Int {
  if R.has_key { compared_row + 1 } else { tag_row + 1 }
}

inline fn load_ranks<R: Rule, words, count, size>(
  blocks: Blocks<words, count>,
  tile: Tile,
  edit observer: any Observer,
) -> Ranks<R, size> {
  proved require tile.fits(size, blocks.end)

  tags: secret [Row; size] = load_rows(blocks, tile, tag_row, edit observer)
  var keys: secret [Row; size] = [[0; lanes]; size]
  if R.has_key { keys = load_rows(blocks, tile, compared_row, edit observer) }
  Ranks { keys, tags }
}

inline fn store_ranks<R: Rule, words, count, size>(
  edit blocks: Blocks<words, count>,
  tile: Tile,
  ranks: Ranks<R, size>,
  edit observer: any Observer,
) {
  proved require tile.fits(size, blocks.end)

  if R.has_key {
    store_rows(edit blocks, tile, compared_row, ranks.keys, edit observer)
  }

  store_rows(edit blocks, tile, tag_row, ranks.tags, edit observer)
}

// Returns the mask of the lanes in which a group's slot has to change places with the one that's
// 2^`bit` after it, which has the given key and tag.
inline fn Ranks.must_swap(
  self,
  group: Int,
  keys: secret Row,
  tags: secret Row,
  bit: Int,
) -> secret Row {
  require 0 <= group < size and 0 <= bit <= 62
  claim are_masks(result)
  claim if R.is_routing
      or are_small(@keys[group])
        and are_small(@tags[group])
        and are_small(keys)
        and are_small(tags) {
    every lane in 0..lanes {
      (result[lane] != 0)
        == is_swapped<R>(@keys[group][lane], @tags[group][lane], keys[lane], tags[lane], bit)
    }
  }

  var mask: secret Row = [0; lanes]
  for lane in 0..lanes {
    difference = tags[lane] -% @tags[group][lane]
    mask[lane] = if R.is_routing {
      number_bit_mask(tags[lane] | @tags[group][lane], bit)
    } else if R.has_key {
      sign_mask(keys[lane] -% @keys[group][lane] -% (difference >> 63))
    } else {
      sign_mask(difference)
    }
  }

  mask
}

// Does one step on two groups whose slots are 2^`bit` apart, and returns the mask of its swaps.
inline fn Ranks.compare_and_swap(edit self, low: Int, high: Int, bit: Int) -> secret Row {
  require 0 <= low < high < size and 0 <= bit <= 62

  spec keys = old @keys
  spec tags = old @tags
  spec can_compare = R.is_routing
    or are_small(keys[low])
      and are_small(keys[high])
      and are_small(tags[low])
      and are_small(tags[high])
  claim are_masks(result)
  claim if can_compare {
    every lane in 0..lanes {
      (result[lane] != 0)
        == is_swapped<R>(keys[low][lane], tags[low][lane], keys[high][lane], tags[high][lane], bit)
    }
  }

  // A key stays with its tag, and the mask is true to both, so it can move the rest of each slot.
  claim if can_compare { is_exchange(result, tags, @tags, low, high) }
  claim if can_compare and R.has_key { is_exchange(result, keys, @keys, low, high) }

  swaps = @must_swap(low, @keys[high], @tags[high], bit)
  if R.is_routing {
    exchange(swaps, edit @tags, low, high)
  } else if R.has_key {
    min_and_max(edit @keys, low, high)
    exchange_by_sums(swaps, edit @tags, low, high)
  } else {
    min_and_max(edit @tags, low, high)
  }

  swaps
}

// Merges each lane of the tile upward, and returns the masks of the swaps that each step made. The
// last step's slots are 2^`last_bit` apart.
inline fn Ranks.merge_groups<R: Rule, size, steps>(
  edit self,
  last_bit: Int,
) -> secret [[Row; size / 2]; steps] {
  var swaps: secret [[Row; size / 2]; steps] = [[[0; lanes]; size / 2]; steps]
  for step in reverse 0..steps {
    for pair in 0..size / 2 {
      low = first_of_pair(pair, 1 << step)
      swaps[step][pair] = @compare_and_swap(low, low + (1 << step), last_bit + step)
    }
  }

  swaps
}

inline fn swap_groups<size, steps>(
  swaps: secret [[Row; size / 2]; steps],
  edit rows: secret [Row; size],
  is_stored_next: Bool,
) {
  for step in reverse 0..steps {
    for pair in 0..size / 2 {
      low = first_of_pair(pair, 1 << step)
      if step == 0 and is_stored_next {
        exchange_by_sums(swaps[step][pair], edit rows, low, low + 1)
      } else {
        exchange(swaps[step][pair], edit rows, low, low + (1 << step))
      }
    }
  }
}

// Compares the slots of each group that are `stride` lanes apart, and returns the swaps' masks.
inline fn Ranks.order_lanes<R: Rule, size, stride>(
  edit self,
  is_descending: Bool,
) -> secret [Row; size] {
  spec keys_before = old @keys
  spec tags_before = old @tags
  claim every group in 0..size { are_masks(result[group]) }

  // A lane takes its partner's key and tag exactly where its mask is set.
  claim every group in 0..size {
    every lane in 0..lanes {
      source = if result[group][lane] == 0 { lane } else { lane ^ stride }
      @keys[group][lane] == keys_before[group][source]
        and @tags[group][lane] == tags_before[group][source]
    }
  }

  // The two lanes of a pair agree, unless they tie, and swap if they're the wrong way round.
  claim every group in 0..size {
    (keys, tags) = (keys_before[group], tags_before[group])
    every low in 0..lanes {
      high = low | stride
      if low != high
          and (R.is_routing or are_small(keys) and are_small(tags) and tags[low] != tags[high]) {
        is_wrong =
          is_swapped<R>(keys[low], tags[low], keys[high], tags[high], stride.trailing_zeros())
        result[group][low] == result[group][high]
          and (result[group][low] != 0) == (is_wrong != (is_descending and not R.is_routing))
      }
    }
  }

  reversed = reversed_lanes<stride>(is_descending)
  var swaps: secret [Row; size] = [[0; lanes]; size]
  for group in 0..size {
    keys = partners<stride>(@keys[group])
    tags = partners<stride>(@tags[group])
    var mask = @must_swap(group, keys, tags, stride.trailing_zeros())
    if not R.is_routing {
      for lane in 0..lanes { mask[lane] ^= reversed[lane] }
    }

    @keys[group] = select(mask, keys, @keys[group])
    @tags[group] = select(mask, tags, @tags[group])
    swaps[group] = mask
  }

  swaps
}

// Each lane keeps its own half of a comparison, so the later of two looks at it in reverse.
inline fn reversed_lanes<stride>(is_descending: Bool) -> Row {
  var reversed: Row = [0; lanes]
  for lane in 0..lanes {
    reversed[lane] = mask_of(lane & stride != 0) ^ mask_of(is_descending)
  }

  reversed
}

inline fn swap_lanes<size, stride>(swaps: secret [Row; size], edit rows: secret [Row; size]) {
  claim every group in 0..size {
    every lane in 0..lanes {
      source = if swaps[group][lane] == 0 { lane } else { lane ^ stride }
      if are_masks(swaps[group]) { rows[group][lane] == (old rows)[group][source] }
    }
  }

  for group in 0..size {
    rows[group] = select(swaps[group], partners<stride>(rows[group]), rows[group])
  }
}

inline fn compare_tile<R: Rule, words, count, steps>(
  edit blocks: Blocks<words, count>,
  tile: Tile,
  last_bit: SlotBit,
  edit observer: any Observer,
) {
  proved require tile.fits(1 << steps, blocks.end)

  var ranks: Ranks<R, (1 << steps)> = load_ranks(blocks, tile, edit observer)
  swaps = ranks.merge_groups<steps>(last_bit)
  store_ranks(edit blocks, tile, ranks, edit observer)
  for row in first_carried_row<R>()..blocks.row_count() {
    var rows: secret [Row; 1 << steps] = load_rows(blocks, tile, row, edit observer)
    swap_groups<(1 << steps), steps>(swaps, edit rows, is_stored_next: true)
    store_rows(edit blocks, tile, row, rows, edit observer)
  }
}

// Does `steps` steps of a merge, the last of which compares groups that are `stride` apart.
pub simd fn compare_groups<R: Rule, words, steps>(
  edit block: Blocks<words, 1>,
  span: Span,
  stride: Size,
  direction: Direction,
  edit observer: any Observer,
) {
  require span.is_run_of(block)
  require 1 <= steps <= 3
  proved require stride.is_power_of_two() and stride << steps <= span.count

  simd512.enable()

  last_bit = slot_bit(stride)
  for number in 0..span.count >> steps {
    block.note_progress(1 << steps, steps)
    within = number & (stride - 1)
    group = ((number - within) << steps) + within
    is_descending = direction.is_descending != (group & direction.reversing_bit != 0)
    tile =
      Tile { first: span.start + group, spacing: stride }.reversed_if(is_descending, 1 << steps)
    proof tile_is_in_span(span.count, stride, steps, number)
    compare_tile<R, words, 1, steps>(edit block, tile, last_bit, edit observer)
  }
}

// Does `steps` steps of a merge on the same span of 2^`steps` blocks, which are `spacing` apart.
// The smallest slots go to the first block, so a negative spacing merges downward. Meanwhile it
// prefetches half as many groups of each block, starting from `upcoming`.
pub simd fn compare_blocks<R: Rule, words, steps>(
  edit storage: Storage<words>,
  first: Int,
  spacing: Int,
  span: Span,
  upcoming: GroupCount?,
  edit observer: any Observer,
) {
  proved require span.count > 0
    and storage.layout().has_blocks(first, spacing, 1 << steps, span.start + span.count)

  simd512.enable()

  last_bit = slot_bit(spacing.abs() * storage.block_groups())
  storage.with_blocks<(1 << steps)>(first, spacing, span.start + span.count, (edit blocks) => {
    blocks.check_end()
    for group in span.start..blocks.end {
      if upcoming is some(start) {
        blocks.prefetch_alternate(start + (group - span.start) / 2, are_odd: group % 2 == 1)
      }

      tile = Tile { first: group, spacing: 0 }
      compare_tile<R, words, (1 << steps), steps>(edit blocks, tile, last_bit, edit observer)
    }
  })
}

// Compares the `count` groups from `start` with those that are `stride` later. Either they're all
// in one block, or `start` and `stride` are whole numbers of blocks.
pub simd fn compare_range<R: Rule, words>(
  edit storage: Storage<words>,
  start: Size,
  count: Size,
  stride: Size,
  edit observer: any Observer,
) {
  proved require stride.is_power_of_two() and 0 <= count < stride
  proved require storage.layout().has_range(start, stride + count)

  simd512.enable()

  end = start + count
  bit = slot_bit(stride)
  for group in start..end by storage.block_groups() {
    at = storage.locate(group)
    span = Span { start: at.offset, count: min(end - group, storage.block_groups()) }
    if stride >= storage.block_groups() {
      proof partner_blocks(storage.layout(), start, stride, count, group)
      compare_blocks<R, words, 1>(
        edit storage,
        at.block,
        stride >> storage.block_bits,
        span,
        upcoming: none,
        edit observer,
      )
    } else {
      proof short_range_is_in_block(storage.layout(), start, stride + count)
      prove group == start
      storage.with_blocks<1>(at.block, 0, span.start + span.count + stride, (edit block) => {
        for first in span.start..block.end - stride {
          compare_tile<R, words, 1, 1>(
            edit block,
            Tile { first, spacing: stride },
            bit,
            edit observer,
          )
        }
      })
    }
  }
}

// Does the last six steps of a merge, which compare slots that are from 32 down to 1 apart.
pub simd fn compare_neighbors<R: Rule, words>(
  edit block: Blocks<words, 1>,
  span: Span,
  is_descending: Bool,
  edit observer: any Observer,
) {
  require span.is_run_of(block)

  simd512.enable()

  for first in span.start..span.start + span.count by 8 {
    proof next_piece_fits(first - span.start, 8, span.count)
    block.note_progress(8, 6)
    tile = Tile { first, spacing: 1 }.reversed_if(is_descending, 8)
    var ranks: Ranks<R, 8> = load_ranks(block, tile, edit observer)
    swaps = ranks.merge_groups<3>(slot_bit(1))
    swaps_4 = ranks.order_lanes<4>(is_descending)
    swaps_2 = ranks.order_lanes<2>(is_descending)
    swaps_1 = ranks.order_lanes<1>(is_descending)
    store_ranks(edit block, tile, ranks, edit observer)
    for row in first_carried_row<R>()..block.row_count() {
      var rows: secret [Row; 8] = load_rows(block, tile, row, edit observer)
      swap_groups<8, 3>(swaps, edit rows, is_stored_next: false)
      swap_lanes<8, 4>(swaps_4, edit rows)
      swap_lanes<8, 2>(swaps_2, edit rows)
      swap_lanes<8, 1>(swaps_1, edit rows)
      store_rows(edit block, tile, row, rows, edit observer)
    }
  }
}

// For a span whose slots are ordered down each lane in turn, does the steps that cross lanes in a
// merge of `width` lanes. Both halves are sorted the same way, so the first step reverses one.
pub simd fn compare_lanes<R: Rule, words, width>(
  edit block: Blocks<words, 1>,
  span: Span,
  is_descending: Bool,
  edit observer: any Observer,
) {
  require span.is_run_of(block)

  simd512.enable()

  reversed = reversed_lanes<(width / 2)>(is_descending)
  for group in 0..span.count / 2 {
    tile = Tile { first: span.start + group, spacing: span.count - 1 - 2 * group }
    var ranks: Ranks<R, 2> = load_ranks(block, tile, edit observer)
    keys = partners<(width - 1)>(ranks.keys[1])
    tags = partners<(width - 1)>(ranks.tags[1])
    var swaps = ranks.must_swap(0, keys, tags, bit: 0)
    for lane in 0..lanes { swaps[lane] ^= reversed[lane] }
    swap_mirrored<width>(swaps, edit ranks.keys)
    swap_mirrored<width>(swaps, edit ranks.tags)
    swaps_2 = if width > 4 { ranks.order_lanes<2>(is_descending) } else { [[0; lanes]; 2] }
    swaps_1 = if width > 2 { ranks.order_lanes<1>(is_descending) } else { [[0; lanes]; 2] }
    store_ranks(edit block, tile, ranks, edit observer)
    for row in first_carried_row<R>()..block.row_count() {
      var rows: secret [Row; 2] = load_rows(block, tile, row, edit observer)
      swap_mirrored<width>(swaps, edit rows)
      if width > 4 { swap_lanes<2, 2>(swaps_2, edit rows) }
      if width > 2 { swap_lanes<2, 1>(swaps_1, edit rows) }
      store_rows(edit block, tile, row, rows, edit observer)
    }
  }
}

inline fn swap_mirrored<width>(swaps: secret Row, edit rows: secret [Row; 2]) {
  claim if are_masks(swaps) {
    every lane in 0..lanes {
      mirror = lane ^ (width - 1)
      before = ((old rows)[0][lane], (old rows)[1][mirror])
      (rows[0][lane], rows[1][mirror])
        == if swaps[lane] == 0 { before } else { (before.1, before.0) }
    }
  }

  rows = [
    select(swaps, partners<(width - 1)>(rows[1]), rows[0]),
    select(partners<(width - 1)>(swaps), partners<(width - 1)>(rows[0]), rows[1]),
  ]
}

// Transposes each eight groups that are an eighth of the span apart.
pub simd fn transpose_eighths<words>(
  edit block: Blocks<words, 1>,
  span: Span,
  edit observer: any Observer,
) {
  require span.is_run_of(block)

  simd512.enable()

  for first in span.start..span.start + span.count / lanes {
    tile = Tile { first, spacing: span.count / lanes }
    for row in 0..block.row_count() {
      var rows: secret [Row; lanes] = load_rows(block, tile, row, edit observer)
      transpose(edit rows)
      store_rows(edit block, tile, row, rows, edit observer)
    }
  }
}
