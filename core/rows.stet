// Branch-free operations on a row, which is one word from each of eight slots. In a `simd fn`, each
// loop here becomes a few vector instructions. A mask is a word of all ones or all zeros.

pub const lanes = 8

pub type Row = [u64; lanes]

pub const all_ones: u64 = 0xffff_ffff_ffff_ffff

pub spec fn are_masks(row: Row) -> Bool {
  every lane in 0..lanes { row[lane] == 0 or row[lane] == all_ones }
}

// Whether `after` is `before` with rows `a` and `b` swapped in the lanes where the mask is set.
pub spec fn is_exchange<count>(
  mask: Row,
  before: [Row; count],
  after: [Row; count],
  a: Int,
  b: Int,
) -> Bool {
  require 0 <= a < b < count

  (every row in 0..count { row == a or row == b or after[row] == before[row] })
    and every lane in 0..lanes {
      if mask[lane] == 0 {
        after[a][lane] == before[a][lane] and after[b][lane] == before[b][lane]
      } else {
        after[a][lane] == before[b][lane] and after[b][lane] == before[a][lane]
      }
    }
}

pub inline fn mask_of(condition: constant_time Bool) -> constant_time u64 {
  claim result == if condition { all_ones } else { 0 }

  0 -% u64(condition)
}

// An `if` for one word, with no branch.
pub inline fn choose(
  condition: secret Bool,
  chosen: secret u64,
  otherwise: secret u64,
) -> secret u64 {
  claim result == if condition { chosen } else { otherwise }

  otherwise ^ ((chosen ^ otherwise) & mask_of(condition))
}

// Returns a mask that's set if the word's highest bit is.
pub inline fn sign_mask(word: constant_time u64) -> constant_time u64 {
  claim result == if word >= 1 << 63 { all_ones } else { 0 }

  u64.wrap(Int.wrap(word) >> 63)
}

// Returns the positions of a group's slots.
pub inline fn positions_in(group: Size) -> Row {
  claim every lane in 0..lanes { result[lane] == group * lanes + lane }

  var positions: Row = [0; lanes]
  for lane in 0..lanes { positions[lane] = u64(group * lanes) + u64(lane) }
  positions
}

// Swaps the lanes of two rows where the mask is set.
pub inline fn exchange<count>(mask: secret Row, edit rows: secret [Row; count], a: Int, b: Int) {
  require 0 <= a < b < count
  claim if are_masks(mask) { is_exchange(mask, old rows, rows, a, b) }

  var first = copy rows[a], second = copy rows[b]
  for lane in 0..lanes {
    difference = (first[lane] ^ second[lane]) & mask[lane]
    first[lane] ^= difference
    second[lane] ^= difference
  }

  rows[a] = first
  rows[b] = second
}

// The same by arithmetic. It takes more instructions, but they don't compete with stores for the
// processor's ports, and a comparison has often worked out the difference already.
pub inline fn exchange_by_sums<count>(
  mask: secret Row,
  edit rows: secret [Row; count],
  a: Int,
  b: Int,
) {
  require 0 <= a < b < count
  claim if are_masks(mask) { is_exchange(mask, old rows, rows, a, b) }

  var first = copy rows[a], second = copy rows[b]
  for lane in 0..lanes {
    difference = (second[lane] -% first[lane]) & mask[lane]
    first[lane] +%= difference
    second[lane] -%= difference
  }

  rows[a] = first
  rows[b] = second
}

// Leaves each lane's smaller word in row `a`, and its larger one in row `b`. They have to be below
// 2^63, since it compares them as signed numbers, which is all that AVX2 has an instruction for.
pub inline fn min_and_max<count>(edit rows: secret [Row; count], a: Int, b: Int) {
  require 0 <= a < b < count
  claim every row in 0..count { row == a or row == b or rows[row] == (old rows)[row] }
  claim every lane in 0..lanes {
    spec (x, y) = ((old rows)[a][lane], (old rows)[b][lane])
    if max(x, y) < 1 << 63 { rows[a][lane] == min(x, y) and rows[b][lane] == max(x, y) }
  }

  var first = copy rows[a], second = copy rows[b]
  for lane in 0..lanes {
    (x, y) = (Int.wrap(first[lane]), Int.wrap(second[lane]))
    (first[lane], second[lane]) = (u64.wrap(min(x, y)), u64.wrap(max(x, y)))
  }

  rows[a] = first
  rows[b] = second
}

// Returns the first row of the nth pair, when rows are paired with those that are `stride` away.
pub inline fn first_of_pair(pair: Size, stride: Size) -> Int { pair + (pair & -stride) }

// Turns each row into a lane, and each lane into a row.
pub inline fn transpose(edit rows: secret [Row; lanes]) {
  claim every row in 0..lanes {
    every lane in 0..lanes { rows[row][lane] == (old rows)[lane][row] }
  }

  transpose_bit<4>(edit rows)
  transpose_bit<2>(edit rows)
  transpose_bit<1>(edit rows)
}

inline fn transpose_bit<stride>(edit rows: secret [Row; lanes]) {
  for pair in 0..lanes / 2 {
    first = first_of_pair(pair, stride)
    a = copy rows[first]
    b = copy rows[first + stride]
    var earlier: secret Row = [0; lanes], later: secret Row = [0; lanes]
    for lane in 0..lanes {
      earlier[lane] = if lane & stride == 0 { a[lane] } else { b[lane ^ stride] }
      later[lane] = if lane & stride == 0 { a[lane ^ stride] } else { b[lane] }
    }

    rows[first] = earlier
    rows[first + stride] = later
  }
}

// Gives each lane the word of the lane whose number differs from its own in `bits`.
pub inline fn partners<bits>(row: secret Row) -> secret Row {
  claim every lane in 0..lanes { result[lane] == row[lane ^ bits] }

  var swapped: secret Row = [0; lanes]
  for lane in 0..lanes { swapped[lane] = row[lane ^ bits] }
  swapped
}

// Takes `chosen` where the mask is set, and `otherwise` elsewhere.
pub inline fn select(mask: secret Row, chosen: secret Row, otherwise: secret Row) -> secret Row {
  claim every lane in 0..lanes {
    if mask[lane] == 0 {
      result[lane] == otherwise[lane]
    } else if mask[lane] == all_ones {
      result[lane] == chosen[lane]
    }
  }

  var row: secret Row = [0; lanes]
  for lane in 0..lanes {
    row[lane] = otherwise[lane] ^ ((chosen[lane] ^ otherwise[lane]) & mask[lane])
  }

  row
}

// Keeps the lanes where the mask is set, and zeroes the rest.
pub inline fn only(mask: secret Row, row: secret Row) -> secret Row {
  claim every lane in 0..lanes {
    (mask[lane] != 0 or result[lane] == 0) and (mask[lane] != all_ones or result[lane] == row[lane])
  }

  var kept: secret Row = [0; lanes]
  for lane in 0..lanes { kept[lane] = row[lane] & mask[lane] }
  kept
}

// Zeroes the lanes where the mask is set.
pub inline fn without(mask: secret Row, row: secret Row) -> secret Row {
  claim every lane in 0..lanes {
    (mask[lane] != 0 or result[lane] == row[lane]) and (mask[lane] != all_ones or result[lane] == 0)
  }

  var kept: secret Row = [0; lanes]
  for lane in 0..lanes { kept[lane] = row[lane] & ~mask[lane] }
  kept
}

pub inline fn union(a: secret Row, b: secret Row) -> secret Row {
  claim every lane in 0..lanes { result[lane] == a[lane] | b[lane] }

  var both: secret Row = [0; lanes]
  for lane in 0..lanes { both[lane] = a[lane] | b[lane] }
  both
}

// Returns eight words of `a` followed by `b`, starting from lane `start` of `a`.
pub inline fn window<start>(a: secret Row, b: secret Row) -> secret Row {
  claim every lane in 0..lanes {
    result[lane] == if start + lane < lanes { a[start + lane] } else { b[start + lane - lanes] }
  }

  var row: secret Row = [0; lanes]
  for lane in 0..lanes {
    row[lane] = if start + lane < lanes {
      a[(start + lane) % lanes]
    } else {
      b[(start + lane) % lanes]
    }
  }

  row
}

// Gives each lane the sum of its own word and those before it.
pub inline fn running_sums(row: secret Row) -> secret Row {
  claim if every word in row { word <= 1 } {
    result[0] == row[0] and every lane in 1..lanes { result[lane] == result[lane - 1] + row[lane] }
  }

  add_earlier<4>(add_earlier<2>(add_earlier<1>(row)))
}

inline fn add_earlier<distance>(row: secret Row) -> secret Row {
  var sums = window<(lanes - distance)>([0; lanes], row)
  for lane in 0..lanes { sums[lane] +%= row[lane] }
  sums
}
