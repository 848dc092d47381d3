// Branch-free operations on a row, which is one word from each of eight slots. In a `simd fn`, each
// loop here becomes a few vector instructions. A mask is a word of all ones or all zeros.

pub const lanes = 8

pub type Row = [u64; lanes]

pub inline fn mask_of(condition: constant_time Bool) -> constant_time u64 {
  claim result == if condition { 0xffff_ffff_ffff_ffff } else { 0 }

  0 -% u64(condition)
}

// Swaps the lanes of `a` and `b` where the mask is set.
pub inline fn exchange(mask: secret Row, edit a: secret Row, edit b: secret Row) {
  for lane in 0..lanes {
    difference = (a[lane] ^ b[lane]) & mask[lane]
    a[lane] ^= difference
    b[lane] ^= difference
  }
}

// Gives each lane the word of the lane that's `stride` away, for a stride of 1, 2 or 4.
pub inline fn partners<stride>(row: secret Row) -> secret Row {
  var swapped: secret Row = [0; lanes]
  for lane in 0..lanes { swapped[lane] = row[lane ^ stride] }
  swapped
}

// Rearranges two rows so that words that were `stride` lanes apart are in the same lane, with the
// earlier one in `a`. Doing it again undoes it.
pub inline fn transpose<stride>(edit a: secret Row, edit b: secret Row) {
  var earlier: secret Row = [0; lanes], later: secret Row = [0; lanes]
  for lane in 0..lanes {
    earlier[lane] = if lane & stride == 0 { a[lane] } else { b[lane ^ stride] }
    later[lane] = if lane & stride == 0 { a[lane ^ stride] } else { b[lane] }
  }

  a = earlier
  b = later
}

// Takes words from `a` and `b` in turn, and leaves the first eight in `a`. That undoes transposing
// by 4, 2 and then 1.
pub inline fn interleave(edit a: secret Row, edit b: secret Row) {
  var first: secret Row = [0; lanes], second: secret Row = [0; lanes]
  for lane in 0..lanes {
    first[lane] = if lane & 1 == 0 { a[lane >> 1] } else { b[lane >> 1] }
    second[lane] = if lane & 1 == 0 { a[4 + (lane >> 1)] } else { b[4 + (lane >> 1)] }
  }

  a = first
  b = second
}

// Takes `arriving` where the first mask is set, `own` where the second is, and zero elsewhere. No
// lane may have both.
pub inline fn combine(
  arrives: secret Row,
  arriving: secret Row,
  stays: secret Row,
  own: secret Row,
) -> secret Row {
  var row: secret Row = [0; lanes]
  for lane in 0..lanes {
    row[lane] = (arriving[lane] & arrives[lane]) | (own[lane] & stays[lane])
  }

  row
}

// Returns eight words of `a` followed by `b`, starting from lane `start` of `a`.
pub inline fn window<start>(a: secret Row, b: secret Row) -> secret Row {
  var row: secret Row = [0; lanes]
  for lane in 0..lanes {
    row[lane] = if start + lane < lanes {
      a[(start + lane) % lanes]
    } else {
      b[(start + lane) % lanes]
    }
  }

  row
}
