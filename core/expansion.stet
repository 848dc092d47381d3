// Spreads records to given slots, in place. They're first packed at the front in the order of their
// destinations. From there, the steps of one merge take each to its own, by correcting the bits of
// its position from the highest down. No two ever want the same slot, since their destinations are
// at least as far apart as they started.
//
// The destinations are checked before any record moves. If they aren't valid, the same steps run
// and swap nothing. Either way, the caller has to cut the storage back to its proper size.

import cpu/simd512
import ./arguments { load_destinations }
import ./bitonic { Run, merge_run, sort_by_tag }
import ./compaction { close_gaps }
import ./comparators { compare_range }
import ./layout { GroupCount, last_run_of_head }
import ./recording { Observer }
import ./rows { Row, lanes, mask_of, positions_in, window }
import ./rules { ByRoute }
import ./storage { Storage, groups_for, row_of, tag_row }
import ./tags {
  is_record, is_route, is_sort_tag, record_bit, record_mask, route_tag, sort_tag, tag_for,
}

// Whether each record's destination is in range, and is above the one in the slot before it. If the
// records are packed, that's all that an expansion asks.
pub spec fn are_valid<words>(storage: Storage<words>, destinations: [Int], size: Int) -> Bool {
  every slot, destination in destinations {
    if storage.has_record(slot) {
      0 <= destination < size and (slot == 0 or destinations[slot - 1] < destination)
    }
  }
}

// Returns whether the records' destinations increase and are below `size`.
pub fn expand<words>(
  edit storage: Storage<words>,
  destinations: secret [Int],
  size: Size,
  edit observer: any Observer,
) -> secret Bool {
  // Packing needs the tags, so the labels are packed by themselves, as records of one word.
  var labels = copy_of_tags<words, 1>(storage, edit observer)
  _ = set_labels(edit labels, row_of(0), destinations, size, edit observer)
  close_gaps(edit labels, is_enabled: true, edit observer)
  is_valid = are_increasing(labels, row_of(0), size, edit observer)

  close_gaps(edit storage, is_valid, edit observer)
  adopt_labels(edit storage, labels, edit observer)
  route(edit storage, size, is_valid, edit observer)
  is_valid
}

// The same, for records that are already packed.
pub fn expand_packed<words>(
  edit storage: Storage<words>,
  destinations: secret [Int],
  size: Size,
  edit observer: any Observer,
) -> secret Bool {
  claim if (old storage).is_packed()
      and every slot in destinations.size..(old storage).slot_count() {
        not (old storage).has_record(slot)
      } {
    result == are_valid(old storage, destinations, size)
  }

  is_valid = set_labels(edit storage, tag_row, destinations, size, edit observer)
  route(edit storage, size, is_valid, edit observer)
  is_valid
}

// Returns whether the records' destinations are all different, and are below `size`.
pub fn scatter<words>(
  edit storage: Storage<words>,
  destinations: secret [Int],
  size: Size,
  edit observer: any Observer,
) -> secret Bool {
  _ = set_labels(edit storage, tag_row, destinations, size, edit observer)
  is_valid = can_scatter(storage, size, edit observer)
  set_sort_tags(is_valid, edit storage, edit observer)
  sort_by_tag(edit storage, edit observer)
  route(edit storage, size, is_valid, edit observer)
  is_valid
}

// Returns whether the labeled records all have different destinations, which are below `size`.
fn can_scatter<words>(
  storage: Storage<words>,
  size: Size,
  edit observer: any Observer,
) -> secret Bool {
  var labels = copy_of_tags<words, 0>(storage, edit observer)
  sort_by_tag(edit labels, edit observer)
  are_increasing(labels, tag_row, size, edit observer)
}

// Moves packed records to the slots that their tags are labeled with.
fn route<words>(
  edit storage: Storage<words>,
  size: Size,
  is_valid: secret Bool,
  edit observer: any Observer,
) {
  claim storage.group_count >= old storage.group_count

  var end = groups_for(size)
  if end > storage.block_groups() { end = end.round_up(storage.block_groups()) }

  // A merge needs a power of two. The groups that are missing count as being before the first one,
  // where no record ever goes, since none is ever nearer the front than it started.
  missing = (1 << end.bit_width()) - end
  set_routes(edit storage, missing, is_valid, edit observer)
  storage.resize(max(end, storage.group_count) * lanes, edit observer)
  while end > 0 {
    invariant storage.layout().is_head(end)

    proof last_run_of_head(storage.layout(), end)
    count = 1 << (end.bit_width() - 1)
    end -= count
    compare_range<ByRoute, words>(edit storage, 0, end, count, edit observer)
    merge_run<ByRoute, words>(edit storage, Run { start: end, count }, edit observer)
  }
}

fn copy_of_tags<words, kept>(
  storage: Storage<words>,
  edit observer: any Observer,
) -> Storage<kept> {
  claim result.group_count == storage.group_count

  var tags = Storage<kept>.new(:scratch, storage.block_bytes)
  tags.resize(storage.group_count * lanes, edit observer)
  for group in 0..storage.group_count {
    row = storage.load(storage.locate(group), tag_row, edit observer)
    tags.store(tags.locate(group), tag_row, row, edit observer)
  }

  tags
}

// Checks packed records' labels, a group at a time.
type OrderCheck { previous: secret Row = [0; lanes], faults: secret Row = [0; lanes] }

spec fn OrderCheck.is_clear(self) -> Bool {
  every lane in 0..lanes { @faults[lane] == 0 }
}

spec fn may_follow(label: u64, earlier: u64, size: Int) -> Bool {
  not is_record(label) or earlier < label <= 2 * size
}

// Whether the labels in a row are right, as far as the slot `end`.
spec fn are_in_order<words>(storage: Storage<words>, row: Int, size: Int, end: Int) -> Bool {
  every slot in 0..end {
    may_follow(storage.word(slot, row), storage.word(slot - 1, row), size)
  }
}

spec fn is_row_in_order(previous: Row, labels: Row, size: Int) -> Bool {
  every lane in 0..lanes {
    may_follow(labels[lane], if lane == 0 { previous[lanes - 1] } else { labels[lane - 1] }, size)
  }
}

proof fn order_of_next_group<words>(
  storage: Storage<words>,
  row: Int,
  size: Int,
  group: Size,
  previous: Row,
  labels: Row,
) {
  require previous[lanes - 1] == storage.word(group * lanes - 1, row)
  require every lane in 0..lanes { labels[lane] == storage.word(group * lanes + lane, row) }
  claim are_in_order(storage, row, size, (group + 1) * lanes)
    == (are_in_order(storage, row, size, group * lanes) and is_row_in_order(previous, labels, size))
}

spec fn label_for<words>(
  storage: Storage<words>,
  slot: Int,
  destinations: [Int],
  size: Int,
) -> Int {
  destination = destinations.get(slot) else 0
  if not storage.has_record(slot) {
    0
  } else if 0 <= destination < size {
    2 * destination + 1
  } else {
    2 * size + 1
  }
}

inline fn OrderCheck.add(edit self, labels: secret Row, size: Size) {
  claim @previous == labels
  claim @is_clear() == ((old self).is_clear() and is_row_in_order(old @previous, labels, size))

  before = window<(lanes - 1)>(@previous, labels)
  for lane in 0..lanes {
    is_wrong = mask_of(labels[lane] <= before[lane]) | mask_of(labels[lane] > 2 * u64(size))
    @faults[lane] |= is_wrong & labels[lane] & record_bit
  }

  @previous = copy labels
}

inline fn OrderCheck.passes(self) -> secret Bool {
  claim result == @is_clear()

  var fault: secret u64 = 0
  for lane in 0..lanes { fault |= @faults[lane] }
  fault == 0
}

// A record's label is a tag with its destination, and padding's is zero. Any destination that's out
// of range is labeled as `size`, which the check refuses. A negative one has wrapped to a number
// that's larger than any size. If the records are packed, it returns what `are_increasing` would.
simd fn set_labels<words>(
  edit storage: Storage<words>,
  row: Int,
  destinations: secret [Int],
  size: Size,
  edit observer: any Observer,
) -> secret Bool {
  require 0 <= row <= words
  claim storage.only_differs_in(old storage, row, 0, storage.group_count)
  claim every slot in 0..storage.slot_count() {
    storage.word(slot, row) == label_for(old storage, slot, destinations, size)
  }

  claim result == are_in_order(storage, row, size, storage.slot_count())

  simd512.enable()

  var check = OrderCheck {}
  for group in 0..storage.group_count {
    invariant storage.only_differs_in(old storage, row, 0, group)
    invariant every slot in 0..group * lanes {
      storage.word(slot, row) == label_for(old storage, slot, destinations, size)
    }

    // The check carries the last label from one group to the next.
    invariant check.previous[lanes - 1] == storage.word(group * lanes - 1, row)
    invariant check.is_clear() == are_in_order(storage, row, size, group * lanes)

    spec before = storage
    at = storage.locate(group)
    tags = storage.load(at, tag_row, edit observer)
    var labels = load_destinations(destinations, group, edit observer)
    for lane in 0..lanes {
      labels[lane] = tag_for(min(labels[lane], u64(size))) & record_mask(tags[lane])
    }

    prove every lane in 0..lanes {
      labels[lane] == label_for(old storage, group * lanes + lane, destinations, size)
    }

    storage.store(at, row, labels, edit observer)
    prove every slot in -1..group * lanes { storage.word(slot, row) == before.word(slot, row) }
    proof order_of_next_group(storage, row, size, group, check.previous, labels)
    check.add(labels, size)
  }

  check.passes()
}

// Returns whether packed records' destinations increase and are below `size`.
simd fn are_increasing<words>(
  storage: Storage<words>,
  row: Int,
  size: Size,
  edit observer: any Observer,
) -> secret Bool {
  require 0 <= row <= words
  claim result == are_in_order(storage, row, size, storage.slot_count())

  simd512.enable()

  var check = OrderCheck {}
  for group in 0..storage.group_count {
    invariant check.previous[lanes - 1] == storage.word(group * lanes - 1, row)
    invariant check.is_clear() == are_in_order(storage, row, size, group * lanes)

    labels = storage.load(storage.locate(group), row, edit observer)
    check.add(labels, size)
  }

  check.passes()
}

// Each tag keeps its own record bit, since the records haven't been packed if the call is refused.
simd fn adopt_labels<words>(
  edit storage: Storage<words>,
  labels: Storage<1>,
  edit observer: any Observer,
) {
  proved require labels.group_count == storage.group_count

  simd512.enable()

  for group in 0..storage.group_count {
    at = storage.locate(group)
    var tags = storage.load(at, tag_row, edit observer)
    adopted = labels.load(labels.locate(group), row_of(0), edit observer)
    for lane in 0..lanes {
      tags[lane] = (adopted[lane] & ~record_bit) | (tags[lane] & record_bit)
    }

    storage.store(at, tag_row, tags, edit observer)
  }
}

// Tags the padding to be sorted last. But if the labels aren't valid, it tags each slot with its
// own position, so that a sort leaves it there.
simd fn set_sort_tags<words>(
  is_valid: secret Bool,
  edit storage: Storage<words>,
  edit observer: any Observer,
) {
  claim storage.only_differs_in(old storage, tag_row, 0, storage.group_count)
  claim every slot in 0..storage.slot_count() {
    is_sort_tag(storage.word(slot, tag_row), (old storage).word(slot, tag_row), slot, is_valid)
  }

  simd512.enable()

  for group in 0..storage.group_count {
    invariant storage.only_differs_in(old storage, tag_row, 0, group)
    invariant every slot in 0..group * lanes {
      is_sort_tag(storage.word(slot, tag_row), (old storage).word(slot, tag_row), slot, is_valid)
    }

    at = storage.locate(group)
    var tags = storage.load(at, tag_row, edit observer)
    positions = positions_in(group)
    for lane in 0..lanes { tags[lane] = sort_tag(tags[lane], positions[lane], is_valid) }

    storage.store(at, tag_row, tags, edit observer)
  }
}

// Turns each record's label into its route, which is the bits of its position that have to change.
simd fn set_routes<words>(
  edit storage: Storage<words>,
  missing_groups: GroupCount,
  is_valid: secret Bool,
  edit observer: any Observer,
) {
  claim storage.only_differs_in(old storage, tag_row, 0, storage.group_count)
  claim every slot in 0..storage.slot_count() {
    is_route(
      storage.word(slot, tag_row),
      (old storage).word(slot, tag_row),
      missing_groups * lanes + slot,
      missing_groups * lanes,
      is_valid,
    )
  }

  simd512.enable()

  missing_slots = u64(missing_groups * lanes)
  for group in 0..storage.group_count {
    invariant storage.only_differs_in(old storage, tag_row, 0, group)
    invariant every slot in 0..group * lanes {
      is_route(
        storage.word(slot, tag_row),
        (old storage).word(slot, tag_row),
        missing_groups * lanes + slot,
        missing_groups * lanes,
        is_valid,
      )
    }

    at = storage.locate(group)
    var tags = storage.load(at, tag_row, edit observer)
    positions = positions_in(missing_groups + group)
    for lane in 0..lanes {
      tags[lane] = route_tag(tags[lane], positions[lane], missing_slots, is_valid)
    }

    storage.store(at, tag_row, tags, edit observer)
  }
}
