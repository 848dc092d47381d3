// Moves each record toward the front by its own distance, with one shift for each bit of a
// distance. The shift for bit k moves a record by 2^k slots if its distance has that bit. A
// record's distance is its tag's number, and all of a padding slot has to be zero.
//
// The records have to keep their order, and no distance may be less than the one before it. Then no
// two ever meet, as long as the shifts start with the lowest bit.
//
// One sweep from the front does a band of several shifts. It picks up each group in turn, puts back
// the records that stay, and carries the rest to the group that the first shift reaches. That group
// has then had all of that shift, so it's picked up for the second, and so on.

import cpu/simd512
import ./layout { GroupCount }
import ./recording { Observer }
import ./rows { Row, lanes, mask_of, only, union, window, without }
import ./storage { Storage, tag_row }
import ./tags { number_bit_mask }

const lane_bits = 3

// The first shifts, of up to a group, each reach just the group before.
const short_bits = lane_bits + 1

// The most shifts in a band that reaches across blocks.
const far_bits = 10

type Bit = Int where 0 <= it <= 56

// The shifts for a range of bits, which aren't the short ones.
data Band { first: Bit, end: Bit } where first >= short_bits

// How many groups away a shift moves records.
inline fn reach(bit: Bit) -> GroupCount { 1 << max(bit - lane_bits, 0) }

// How many neighboring groups a sweep does at a time. That's few enough for the innermost cache.
fn stretch_of<words>(storage: Storage<words>) -> GroupCount { storage.block_groups().ceil_div(64) }

// Moves every record by its distance. `prepare` is called on each range of groups in turn, just
// before it's needed, to set the tags.
pub fn shift<words, O: Observer>(
  edit storage: Storage<words>,
  edit observer: O,
  prepare: fn(edit Storage<words>, Size, Size, edit O),
) {
  claim storage.group_count == old storage.group_count

  count = storage.group_count
  if count == 0 { return }

  bits = (count * lanes - 1).bit_width()
  near = Band { first: short_bits, end: min(bits, lane_bits + storage.block_bits) }

  // The first two bands take turns on each stretch. Each short shift trails by one group.
  stretch = stretch_of(storage)
  for start in 0..count by stretch {
    end = min(start + stretch, count)
    prepare(edit storage, start, end, edit observer)
    sweep_short(edit storage, start, end, 0, edit observer)
    sweep(
      edit storage,
      max(start - short_bits, 0),
      end - short_bits,
      near,
      2 * stretch,
      edit observer,
    )
  }

  for bit in 1..short_bits {
    sweep_short(edit storage, count - 1, count, bit, edit observer)
  }

  sweep(edit storage, count - short_bits, count, near, 0, edit observer)
  near.each_ending(
    count,
    (start, rest) => sweep(edit storage, start, count, rest, 0, edit observer),
  )

  for first in near.end..bits by far_bits {
    shift_far(edit storage, Band { first, end: min(first + far_bits, bits) }, edit observer)
  }
}

// A shift carries nothing to the last groups, so a sweep doesn't pick them up for later shifts.
// This visits where each such range starts, with the shifts that it still needs.
inline fn Band.each_ending(self, count: GroupCount, visit: fn(GroupCount, Band)) {
  for bit in @first + 1..@end {
    visit(max(count - reach(bit - 1), 0), Band { ..self, first: bit })
  }
}

// Think of the groups as laid out in lines, each as long as the first shift reaches. The band moves
// records by whole lines, so a short stretch of every line can be finished by itself.
fn shift_far<words>(edit storage: Storage<words>, band: Band, edit observer: any Observer) {
  count = storage.group_count
  line = reach(band.first)
  stretch = stretch_of(storage)
  for column in 0..line by stretch {
    for start in column..count by line {
      sweep(edit storage, start, min(start + stretch, count), band, line, edit observer)
    }

    band.each_ending(count, (ending, rest) => {
      for start in ending / line * line + column..count by line {
        sweep(edit storage, max(start, ending), min(start + stretch, count), rest, 0, edit observer)
      }
    })
  }
}

// Does the short shifts, starting with the one for `first_bit`.
simd fn sweep_short<words>(
  edit storage: Storage<words>,
  start: Size,
  end: Size,
  first_bit: Int,
  edit observer: any Observer,
) {
  proved require end <= storage.group_count

  simd512.enable()

  for first in start..end { carry_short(edit storage, first, first_bit, edit observer) }
}

inline fn carry_short<words>(
  edit storage: Storage<words>,
  first: Int,
  first_bit: Int,
  edit observer: any Observer,
) {
  proved require 0 <= first < storage.group_count

  var group = first, held = storage.load_group(storage.locate(first), edit observer)
  if first_bit <= 0 and not carry<words, 1>(edit storage, edit group, edit held, edit observer) {
    return
  }

  if first_bit <= 1 and not carry<words, 2>(edit storage, edit group, edit held, edit observer) {
    return
  }

  if first_bit <= 2 and not carry<words, 4>(edit storage, edit group, edit held, edit observer) {
    return
  }

  if carry<words, 8>(edit storage, edit group, edit held, edit observer) {
    storage.store_group(storage.locate(group), held, edit observer)
  }
}

spec fn staying_part<size>(group: [Row; size], row: Int, lane: Int, bit: Int) -> u64 {
  require 0 <= row < size and 0 <= lane < lanes

  if has_bit(group[tag_row][lane], bit + 1) { 0 } else { group[row][lane] }
}

// It's zero for a lane that's outside the group.
spec fn moving_part<size>(group: [Row; size], row: Int, lane: Int, bit: Int) -> u64 {
  require 0 <= row < size

  if 0 <= lane < lanes and has_bit(group[tag_row][lane], bit + 1) { group[row][lane] } else { 0 }
}

// Shifts the group that's held by `distance` lanes, puts back what's still in it, and picks up the
// one before it. Returns false if there isn't one.
inline fn carry<words, distance>(
  edit storage: Storage<words>,
  edit group: Int,
  edit held: secret [Row; words + 1],
  edit observer: any Observer,
) -> Bool {
  require 1 <= distance <= lanes
  proved require 0 <= group < storage.group_count
  claim result == (old group > 0) and group == old group - Int(result)

  // Each slot has whatever stays there, along with whatever arrives from `distance` slots later.
  spec bit = distance.trailing_zeros()
  spec first = old group * lanes
  claim every row in 0..=words {
    every lane in 0..lanes {
      storage.word(first + lane, row)
        == staying_part(old held, row, lane, bit) | moving_part(old held, row, lane + distance, bit)
    }
  }

  claim if result {
    every row in 0..=words {
      every lane in 0..lanes {
        held[row][lane]
          == (old storage).word(first - lanes + lane, row)
            | moving_part(old held, row, lane + distance - lanes, bit)
      }
    }
  }

  claim storage.only_differs_at(old storage, old group)

  var staying = split_off(edit held, distance.trailing_zeros())
  spec stayed = staying
  if distance < lanes {
    for row in 0..words + 1 {
      invariant every done in 0..row {
        every lane in 0..lanes {
          staying[done][lane]
            == stayed[done][lane] | moving_part(old held, done, lane + distance, bit)
        }
      }

      staying[row] = union(staying[row], window<distance>(held[row], [0; lanes]))
    }
  }

  storage.store_group(storage.locate(group), staying, edit observer)
  if group == 0 { return false }

  group -= 1
  for row in 0..words + 1 {
    invariant every done in 0..row {
      every lane in 0..lanes {
        held[done][lane] == moving_part(old held, done, lane + distance - lanes, bit)
      }
    }

    held[row] = window<distance>([0; lanes], held[row])
  }

  join(edit held, storage.load_group(storage.locate(group), edit observer))
  true
}

// Does a band of longer shifts. Meanwhile it fetches the groups that are `ahead` of these.
simd fn sweep<words>(
  edit storage: Storage<words>,
  start: Size,
  end: Int,
  band: Band,
  ahead: GroupCount,
  edit observer: any Observer,
) {
  proved require end <= storage.group_count

  simd512.enable()

  for first in start..end {
    storage.prefetch(first + ahead)

    var group = first, at = storage.locate(first), distance = reach(band.first)
    var held = storage.load_group(at, edit observer)
    for bit in band.first..band.end {
      invariant 0 <= group <= first and distance > 0 and identical(at, storage.locate(group))

      if distance > group { break }

      storage.store_group(at, split_off(edit held, bit), edit observer)
      group -= distance
      distance *= 2
      at = storage.locate(group)
      join(edit held, storage.load_group(at, edit observer))
    }

    storage.store_group(at, held, edit observer)
  }
}

// Leaves just the records that a shift moves, and returns those that stay.
inline fn split_off<size>(edit group: secret [Row; size], bit: Bit) -> secret [Row; size] {
  claim every row in 0..size {
    every lane in 0..lanes {
      result[row][lane] == staying_part(old group, row, lane, bit)
        and group[row][lane] == moving_part(old group, row, lane, bit)
    }
  }

  var moves: secret Row = [0; lanes], staying: secret [Row; size] = [[0; lanes]; size]
  for lane in 0..lanes { moves[lane] = number_bit_mask(group[tag_row][lane], bit) }
  prove every lane in 0..lanes {
    moves[lane] == mask_of(has_bit(group[tag_row][lane], bit + 1))
  }

  for row in 0..size {
    staying[row] = without(moves, group[row])
    group[row] = only(moves, group[row])
  }

  staying
}

// Adds records that are in other slots.
inline fn join<size>(edit group: secret [Row; size], others: secret [Row; size]) {
  claim every row in 0..size {
    every lane in 0..lanes {
      group[row][lane] == (old group)[row][lane] | others[row][lane]
    }
  }

  for row in 0..size { group[row] = union(group[row], others[row]) }
}
