// Moves each record by its own distance, with one pass over the slots for each bit of a distance.
// In the pass for bit k, every slot takes the record that's 2^k away if its distance has that bit.
// A record's distance is in its tag, above the record bit.
//
// The records have to keep their order, and no distance may be less than the one before it. Then no
// two ever meet, as long as a move to the front starts with the lowest bit. A move to the back is
// the same thing in reverse, so it starts with the highest.

import cpu/simd512
import ./recording { Observer }
import ./rows { Row, combine, lanes, mask_of, window }
import ./storage { Storage, record_bit, tag_row }

// A band reaches less than a window, so after the first, each has four passes.
const window_lines = 16

pub type End = front | back

// Passes that run together, so that each group is fetched once for all of them. Think of the groups
// as laid out in lines of `line_size`. Apart from the first band's, the passes move records by
// whole lines, so a short stretch of every line can be finished without looking at the rest.
data Band { line_size: Int, bits: List<Int> }

// Runs of `stretch` groups that begin `spacing` apart, counted from the end that records move
// toward.
data Stripes { start: Int, end: Int, spacing: Int, stretch: Int }

inline fn Stripes.each(self, visit: fn(Int)) {
  for first in @start..@end by @spacing {
    for group in first..min(first + @stretch, @end) { visit(group) }
  }
}

// Returns the tag of a record that has to move by `distance` slots.
pub inline fn tag_for(distance: secret u64) -> secret u64 { (distance <<% 1) | record_bit }

// Moves every record toward one end by its distance, and leaves the other slots blank.
pub fn shift<words>(edit storage: Storage<words>, toward: End, edit observer: any Observer) {
  // A block has room for a window, and for the lines by which the last pass trails the first.
  stretch = max(storage.block_groups() / (2 * window_lines), 1)
  for band in bands(storage.group_count, stretch, toward) {
    for place in 0..band.line_size by stretch {
      shift_band(edit storage, band, place, stretch, toward, edit observer)
    }
  }
}

// Returns all of the passes, in the order that they have to run.
fn bands(group_count: Size, stretch: Int, toward: End) -> List<Band> {
  var all = List<Band>(), line_size = stretch
  for bit in 0..max(group_count * lanes - 1, 0).bit_width() {
    is_out_of_reach = reach(bit) >= line_size * window_lines
    if is_out_of_reach { line_size *= window_lines }
    if is_out_of_reach or all.is_empty() { all.push(Band { line_size, bits: [] }) }
    all[all.size - 1].bits.push(bit)
  }

  if toward is :back {
    all.reverse()
    for edit band in all { band.bits.reverse() }
  }

  all
}

// Runs a band's passes on one stretch of every line, a window of lines at a time. Each pass trails
// the one before it by as far as it reaches, so it only reads what that one has finished.
fn shift_band<words>(
  edit storage: Storage<words>,
  band: Band,
  place: Int,
  stretch: Int,
  toward: End,
  edit observer: any Observer,
) {
  count = storage.group_count
  window_size = window_lines * band.line_size
  total_lag = band.bits.sum(bit => max(reach(bit), band.line_size))
  for window_start in 0..count + total_lag by window_size {
    var start = window_start
    for bit in band.bits {
      start -= max(reach(bit), band.line_size)
      stripes = Stripes {
        start: max(start, 0) + place,
        end: min(start + window_size, count),
        spacing: band.line_size,
        stretch,
      }

      if stripes.start >= stripes.end { continue }
      match bit {
        0 => shift_groups<words, 1>(edit storage, stripes, bit, toward, edit observer)
        1 => shift_groups<words, 2>(edit storage, stripes, bit, toward, edit observer)
        2 => shift_groups<words, 4>(edit storage, stripes, bit, toward, edit observer)
        else => shift_groups<words, lanes>(edit storage, stripes, bit, toward, edit observer)
      }
    }
  }
}

// How many groups away a pass reads.
inline fn reach(bit: Int) -> Int { max((1 << bit) / lanes, 1) }

// Does part of a pass in place, starting from the end that the records move toward, so that each
// group reads one that hasn't changed yet. `crossing` lanes come from that group, and the rest are
// its own.
simd fn shift_groups<words, crossing>(
  edit storage: Storage<words>,
  stripes: Stripes,
  bit: Int,
  toward: End,
  edit observer: any Observer,
) {
  simd512.enable()

  count = storage.group_count
  moving_bit = u64(2) << bit
  stripes.each(from_end => {
    // A group with nothing that far away reads itself instead, and nothing arrives from it.
    has_source = from_end + reach(bit) < count
    source_from_end = if has_source { from_end + reach(bit) } else { from_end }
    group = if toward is :front { from_end } else { count - 1 - from_end }
    source = if toward is :front { source_from_end } else { count - 1 - source_from_end }

    tags = storage.load(storage.place(group), tag_row, edit observer)
    var source_tags = storage.load(storage.place(source), tag_row, edit observer)
    for lane in 0..lanes { source_tags[lane] &= mask_of(has_source) }
    arriving_tags = incoming<crossing>(tags, source_tags, toward)

    var arrives: secret Row = [0; lanes], stays: secret Row = [0; lanes]
    for lane in 0..lanes {
      arrives[lane] = mask_of(arriving_tags[lane] & moving_bit == moving_bit)
      stays[lane] = mask_of(tags[lane] & (moving_bit | record_bit) == record_bit)
    }

    storage.store(
      storage.place(group),
      tag_row,
      combine(arrives, arriving_tags, stays, tags),
      edit observer,
    )
    for row in 1..words + 1 {
      own = storage.load(storage.place(group), row, edit observer)
      arriving =
        incoming<crossing>(own, storage.load(storage.place(source), row, edit observer), toward)
      storage.store(
        storage.place(group),
        row,
        combine(arrives, arriving, stays, own),
        edit observer,
      )
    }
  })
}

// Returns the word that each lane would get if every slot moved.
inline fn incoming<crossing>(own: secret Row, source: secret Row, toward: End) -> secret Row {
  if toward is :front {
    window<crossing>(own, source)
  } else {
    window<lanes - crossing>(source, own)
  }
}
