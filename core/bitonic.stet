// A stable sort by a bitonic network, for any number of slots. This module chooses the steps, from
// sizes alone, and comparators.stet does them. Positions and counts here are in groups.
//
// Steps that touch different slots can run in any order, so they're arranged to do as much as
// possible on one cache-sized block before moving to the next.

import ./comparators {
  Direction, Span, compare_blocks, compare_groups, compare_lanes, compare_neighbors, compare_range,
  transpose_eighths,
}
import ./layout {
  GroupCount, first_run_of_tail, last_run_before_tail, min_groups, next_piece_fits, piece_is_run,
  pieces_of_run, short_range_is_in_block, some_of_blocks, stride_is_in_run,
}
import ./ranks { SortKey, restore_records, set_ranks }
import ./recording { Observer }
import ./rows { lanes }
import ./rules { ByKey, ByTag, Rule }
import ./storage { Blocks, Storage }

// The registers have room for a tile of eight groups, which is three steps of a merge.
const tile_steps = 3

// A merge of many blocks does up to this many steps in one pass over memory. More would mean
// shorter reads, which are prefetched less well.
const pass_steps = 6

type PassSteps = Int where 1 <= it <= pass_steps

// Groups to sort or merge, whose count is a power of two. If nothing more will be done to them,
// `restoring` is the key whose ranks can be turned back into records, while they're in the cache.
pub data Run { start: Int, count: Size, is_descending: Bool = false, restoring: SortKey? = none }

inline fn is_key_for<words>(key: SortKey?) -> Bool {
  if key is some(chosen) { 0 <= chosen.word < words } else { true }
}

inline fn Run.is_valid<words>(self) -> Bool {
  @count.is_power_of_two() and @count >= min_groups and is_key_for<words>(@restoring)
}

// Sorts the records by one of their words, and puts the padding after them.
pub fn sort_by_key<words>(edit storage: Storage<words>, key: SortKey, edit observer: any Observer) {
  require 0 <= key.word < words

  sort<ByKey, words>(edit storage, key, edit observer)
}

pub fn sort_by_tag<words>(edit storage: Storage<words>, edit observer: any Observer) {
  sort<ByTag, words>(edit storage, none, edit observer)
}

fn sort<R: Rule, words>(edit storage: Storage<words>, key: SortKey?, edit observer: any Observer) {
  proved require is_key_for<words>(key)

  // The count is a sum of powers of two. Starting from the smallest, which is at the end, each such
  // run is sorted downward and merged with all that follows it, which has been sorted upward.
  var start = storage.group_count
  while start > 0 {
    // What has been sorted is shorter than the next run, so the two can be merged.
    invariant storage.layout().is_tail(start)
    decreases start

    proof last_run_before_tail(storage.layout(), start)
    count = 1 << start.trailing_zeros()
    is_last_run = start == storage.group_count
    start -= count
    restoring = if start == 0 { key } else { none }
    if is_last_run {
      sort_run<R, words>(edit storage, Run { start, count, restoring }, key, edit observer)
    } else {
      falling = Run { start, count, is_descending: true }
      sort_run<R, words>(edit storage, falling, key, edit observer)
      merge_to_end<R, words>(edit storage, start, restoring, edit observer)
    }
  }
}

fn sort_run<R: Rule, words>(
  edit storage: Storage<words>,
  run: Run,
  key: SortKey?,
  edit observer: any Observer,
) {
  require run.is_valid<words>() and is_key_for<words>(key)
  proved require storage.layout().has_run(run.start, run.count)
  decreases run.count

  if run.count > storage.block_groups() {
    rising = Run { start: run.start, count: run.count / 2 }
    falling = Run { start: run.start + rising.count, count: rising.count, is_descending: true }
    proof piece_is_run(storage.layout(), run.start, run.count, falling.start, falling.count)
    sort_run<R, words>(edit storage, rising, key, edit observer)
    sort_run<R, words>(edit storage, falling, key, edit observer)
    merge_run<R, words>(edit storage, run, edit observer)
    return
  }

  proof short_range_is_in_block(storage.layout(), run.start, run.count)
  at = storage.locate(run.start)
  span = Span { start: at.offset, count: run.count }
  levels = merge_steps(run.count)
  storage.with_block(at.block, span.start + span.count, levels * (levels + 1) / 2, (edit block) => {
    if words > 0 and R.has_key and key is some(ranked) {
      set_ranks(edit block, span, ranked, edit observer)
    }

    sort_span<R, words>(edit block, span, run.is_descending, edit observer)
    finish<R, words>(edit block, span, run, edit observer)
  })
}

fn finish<R: Rule, words>(
  edit block: Blocks<words, 1>,
  span: Span,
  run: Run,
  edit observer: any Observer,
) {
  require span.is_run_of(block) and is_key_for<words>(run.restoring)

  if words > 0 and R.has_key and run.restoring is some(key) {
    restore_records(edit block, span, key, edit observer)
  }
}

// Steps that cross lanes cost twice as much as the rest. So this sorts each lane by itself, merges
// the lanes, which takes only six such steps, and then transposes them. For that to work in place,
// a lane's order takes a group from each eighth of the span in turn.
fn sort_span<R: Rule, words>(
  edit block: Blocks<words, 1>,
  span: Span,
  is_descending: Bool,
  edit observer: any Observer,
) {
  require span.is_run_of(block)

  eighth = span.count / 8
  pairs = Direction { is_descending, reversing_bit: 2 * eighth }
  fours = Direction { is_descending, reversing_bit: 4 * eighth }
  compare_groups<R, words, 1>(edit block, span, eighth, pairs, edit observer)
  compare_groups<R, words, 2>(edit block, span, eighth, fours, edit observer)
  for level in 0..eighth.trailing_zeros() {
    direction = Direction { is_descending, reversing_bit: 1 << level }
    merge_each_lane<R, words>(edit block, span, 1 << level, direction, edit observer)
  }

  direction = Direction { is_descending }
  merge_each_lane<R, words>(edit block, span, eighth, direction, edit observer)
  compare_lanes<R, words, 2>(edit block, span, is_descending, edit observer)
  merge_each_lane<R, words>(edit block, span, eighth, direction, edit observer)
  compare_lanes<R, words, 4>(edit block, span, is_descending, edit observer)
  merge_each_lane<R, words>(edit block, span, eighth, direction, edit observer)
  compare_lanes<R, words, 8>(edit block, span, is_descending, edit observer)
  merge_each_lane<R, words>(edit block, span, eighth, direction, edit observer)
  transpose_eighths(edit block, span, edit observer)
}

// Sorts each lane's bitonic runs, which have `run` groups in each eighth of the span.
fn merge_each_lane<R: Rule, words>(
  edit block: Blocks<words, 1>,
  span: Span,
  run: Int,
  direction: Direction,
  edit observer: any Observer,
) {
  require span.is_run_of(block)
  proved require run.is_power_of_two() and run <= span.count

  split_runs<R, words>(edit block, span, run, 1, direction, edit observer)
  compare_groups<R, words, 3>(edit block, span, span.count / 8, direction, edit observer)
}

// Does the steps that split each bitonic run of `run` groups into bitonic pieces of `piece` groups.
fn split_runs<R: Rule, words>(
  edit block: Blocks<words, 1>,
  span: Span,
  run: Int,
  piece: Int,
  direction: Direction,
  edit observer: any Observer,
) {
  require span.is_run_of(block)
  require run.is_power_of_two() and piece.is_power_of_two() and piece <= run <= span.count

  var left = run.trailing_zeros() - piece.trailing_zeros()
  while left > 0 {
    decreases left

    steps = next_steps(left, tile_steps)
    left -= steps
    proof stride_is_in_run(run, piece, left, steps)
    match steps {
      1 => compare_groups<R, words, 1>(edit block, span, piece << left, direction, edit observer)
      2 => compare_groups<R, words, 2>(edit block, span, piece << left, direction, edit observer)
      else => compare_groups<R, words, 3>(edit block, span, piece << left, direction, edit observer)
    }
  }
}

// Returns how many of the steps that are left to do in one pass. It avoids leaving a single step,
// which would do little for each read and write.
fn next_steps(left: Size, most: Size) -> Int {
  if left == most + 1 { most - 1 } else { min(left, most) }
}

// How many steps it takes to merge a run of `count` groups.
fn merge_steps(count: Size) -> Size { (count * lanes).trailing_zeros() }

// Sorts a run that is already bitonic.
pub fn merge_run<R: Rule, words>(
  edit storage: Storage<words>,
  run: Run,
  edit observer: any Observer,
) {
  require run.is_valid<words>()
  proved require storage.layout().has_run(run.start, run.count)
  decreases run.count

  if run.count <= storage.block_groups() {
    proof short_range_is_in_block(storage.layout(), run.start, run.count)
    at = storage.locate(run.start)
    span = Span { start: at.offset, count: run.count }
    direction = Direction { is_descending: run.is_descending }
    storage.with_block(at.block, span.start + span.count, merge_steps(run.count), (edit block) => {
      split_runs<R, words>(edit block, span, run.count, 1 << tile_steps, direction, edit observer)
      compare_neighbors<R, words>(edit block, span, run.is_descending, edit observer)
      finish<R, words>(edit block, span, run, edit observer)
    })

    return
  }

  steps_left = run.count.trailing_zeros() - storage.block_bits
  steps: PassSteps = min(steps_left, min(storage.block_bits, pass_steps))
  split_across_blocks<R, words>(edit storage, run, steps, edit observer)
  count = run.count >> steps
  for start in run.start..run.start + run.count by count {
    proof piece_is_run(storage.layout(), run.start, run.count, start, count)
    merge_run<R, words>(edit storage, Run { ..run, start, count }, edit observer)
  }
}

// A merge's first steps only compare groups at the same offset in different pieces of the run. So
// they can all be done on the same short stretch of every piece, while that's in the cache.
fn split_across_blocks<R: Rule, words>(
  edit storage: Storage<words>,
  run: Run,
  steps: PassSteps,
  edit observer: any Observer,
) {
  require steps <= storage.block_bits
  proved require storage.layout().has_run(run.start, run.count)
  proved require storage.layout().full() << steps <= run.count

  first_block = run.start >> storage.block_bits
  blocks = run.count >> storage.block_bits
  spacing = blocks >> steps
  stretch = storage.block_groups() >> steps
  for first in first_block..first_block + spacing {
    pieces = if run.is_descending {
      Pieces { first: first + blocks - spacing, spacing: -spacing }
    } else {
      Pieces { first, spacing }
    }

    for start in 0..storage.block_groups() by stretch {
      span = Span { start, count: stretch }
      proof next_piece_fits(start, stretch, storage.block_groups())
      proof pieces_of_run(storage.layout(), run.start, run.count, steps, first, start + stretch)
      order_pieces<R, words>(edit storage, pieces, steps, span, edit observer)
    }
  }
}

// A block from each piece of a run, starting with the piece that gets the smallest slots.
data Pieces { first: Int, spacing: Int }

fn order_pieces<R: Rule, words>(
  edit storage: Storage<words>,
  pieces: Pieces,
  total_steps: PassSteps,
  span: Span,
  edit observer: any Observer,
) {
  proved require span.count > 0
  proved require storage.layout()
    .has_blocks(pieces.first, pieces.spacing, 1 << total_steps, span.start + span.count)

  spec end = span.start + span.count

  // Half of the next stretch is prefetched in each of two rounds. With only one round, the stretch
  // is long, and the processor does that itself.
  var next = span.start + span.count
  next_end = if total_steps > tile_steps { next + span.count } else { next }
  var left = total_steps
  while left > 0 {
    invariant 0 <= left <= total_steps and end <= next <= end + (total_steps - left) * span.count
    decreases left

    steps = next_steps(left, tile_steps)
    left -= steps
    spacing = pieces.spacing * (1 << left)
    upcoming: GroupCount? = if next < next_end { next } else { none }
    next += span.count / 2
    for run_start in 0..1 << total_steps by 1 << (left + steps) {
      for piece in run_start..run_start + (1 << left) {
        proof next_piece_fits(run_start, 1 << (left + steps), 1 << total_steps)
        proof some_of_blocks(
          storage.layout(),
          pieces.first,
          pieces.spacing,
          1 << total_steps,
          end,
          piece,
          1 << left,
          1 << steps,
        )
        first = pieces.first + piece * pieces.spacing
        match steps {
          1 => compare_blocks<R, words, 1>(
            edit storage,
            first,
            spacing,
            span,
            upcoming,
            edit observer,
          )
          2 => compare_blocks<R, words, 2>(
            edit storage,
            first,
            spacing,
            span,
            upcoming,
            edit observer,
          )
          else =>
            compare_blocks<R, words, 3>(edit storage, first, spacing, span, upcoming, edit observer)
        }
      }
    }
  }
}

// Sorts the groups from `first` to the end, which fall and then rise. It's the usual merge, as if
// padding filled them out to a power of two, without the steps that would only touch that padding.
fn merge_to_end<R: Rule, words>(
  edit storage: Storage<words>,
  first: Int,
  restoring: SortKey?,
  edit observer: any Observer,
) {
  proved require storage.layout().is_tail(first)
  proved require is_key_for<words>(restoring)

  var start = first
  while start < storage.group_count {
    // Each run that's taken from a tail starts a block, or is all in one.
    invariant storage.layout().is_tail(start)

    proof first_run_of_tail(storage.layout(), start)
    left = storage.group_count - start
    count = 1 << (left.bit_width() - 1)
    compare_range<R, words>(edit storage, start, left - count, count, edit observer)
    merge_run<R, words>(edit storage, Run { start, count, restoring }, edit observer)
    start += count
  }
}
