// Moves records to the front, in order. Each has to move by the amount of padding before it.

import cpu/simd512
import ./arguments { load_marks }
import ./counting { records_in }
import ./recording { Observer }
import ./rows { Row, lanes, only, running_sums }
import ./shifts { shift }
import ./storage { Storage, tag_row }
import ./tags { record_mask, tag_for }

// How much padding has been passed, in every lane, and how far each slot of it moves a record.
type Gaps { total: secret Row, step: secret u64 }

// A closure can only use a secret that's in a record.
type Marks { all: secret [Bool] }

// Makes padding of each slot that isn't marked, and closes the gaps.
pub fn keep_marked<words>(
  edit storage: Storage<words>,
  marks: secret [Bool],
  edit observer: any Observer,
) {
  marked = Marks { all: marks }
  var gaps = Gaps { total: [0; lanes], step: 1 }
  shift(edit storage, edit observer, (edit slots, start, end, edit watcher) => {
    drop_unmarked(edit slots, start, end, marked, edit watcher)
    set_distances(edit slots, start, end, edit gaps, edit watcher)
  })
}

// If it isn't enabled, it makes the same accesses and moves nothing.
pub fn close_gaps<words>(
  edit storage: Storage<words>,
  is_enabled: secret Bool,
  edit observer: any Observer,
) {
  var gaps = Gaps { total: [0; lanes], step: u64(is_enabled) }
  shift(edit storage, edit observer, (edit slots, start, end, edit watcher) => {
    set_distances(edit slots, start, end, edit gaps, edit watcher)
  })
}

// Whether just the unmarked slots have been zeroed, in the groups from `start` to `end` and the
// first `rows` of the next.
spec fn are_dropped<words>(
  storage: Storage<words>,
  before: Storage<words>,
  marks: [Bool],
  start: Int,
  end: Int,
  rows: Int,
) -> Bool {
  every slot in 0..storage.slot_count() {
    every row in 0..=words {
      is_done = start <= slot / lanes < end or (slot / lanes == end and row < rows)
      storage.word(slot, row)
        == if is_done and marks.get(slot) != true { 0 } else { before.word(slot, row) }
    }
  }
}

simd fn drop_unmarked<words>(
  edit storage: Storage<words>,
  start: Size,
  end: Size,
  marks: Marks,
  edit observer: any Observer,
) {
  proved require end <= storage.group_count
  claim are_dropped(storage, old storage, marks.all, start, end, 0)

  simd512.enable()

  for group in start..end {
    invariant are_dropped(storage, old storage, marks.all, start, group, 0)

    at = storage.locate(group)
    kept = load_marks(marks.all, group, edit observer)
    for row in 0..words + 1 {
      invariant are_dropped(storage, old storage, marks.all, start, group, row)

      values = only(kept, storage.load(at, row, edit observer))
      prove every slot in group * lanes..(group + 1) * lanes {
        values[slot % lanes]
          == if marks.all.get(slot) == true { (old storage).word(slot, row) } else { 0 }
      }

      storage.store(at, row, values, edit observer)
    }
  }
}

// `passed` is the distance at the group `start`. It only grows if `step` is 1.
spec fn distance_at<words>(
  storage: Storage<words>,
  start: Int,
  slot: Int,
  passed: Int,
  step: Int,
) -> Int {
  opaque

  padding = slot - start * lanes - records_in(storage, start * lanes, slot)
  if step == 0 { passed } else { passed + padding }
}

spec fn are_distances_set<words>(
  storage: Storage<words>,
  before: Storage<words>,
  start: Int,
  end: Int,
  passed: Int,
  step: Int,
) -> Bool {
  every slot in start * lanes..end * lanes {
    storage.word(slot, tag_row)
      == if before.has_record(slot) {
        2 * distance_at(before, start, slot, passed, step) + 1
      } else {
        0
      }
  }
}

proof fn distances_in_group<words>(
  storage: Storage<words>,
  start: Size,
  group: Size,
  passed: Int,
  step: Int,
  steps: Row,
  sums: Row,
) {
  require start <= group and 0 <= step <= 1
  require every lane in 0..lanes {
    steps[lane] == if storage.has_record(group * lanes + lane) { 0 } else { step }
  }

  require sums[0] == steps[0]
    and every lane in 1..lanes { sums[lane] == sums[lane - 1] + steps[lane] }

  spec first = distance_at(storage, start, group * lanes, passed, step)
  claim passed <= first <= passed + (group - start) * lanes
  claim every lane in 0..lanes {
    sums[lane] <= lanes
      and first + sums[lane] == distance_at(storage, start, group * lanes + lane + 1, passed, step)
  }

  claim every lane in 0..lanes {
    not storage.has_record(group * lanes + lane)
      or first + sums[lane] == distance_at(storage, start, group * lanes + lane, passed, step)
  }
}

simd fn set_distances<words>(
  edit storage: Storage<words>,
  start: Size,
  end: Size,
  edit gaps: Gaps,
  edit observer: any Observer,
) {
  proved require end <= storage.group_count
  spec passed = old gaps.total[0]
  spec is_counting = start <= end
    and old gaps.step <= 1
    and passed <= start * lanes
    and every lane in 0..lanes { (old gaps).total[lane] == passed }
  claim storage.only_differs_in(old storage, tag_row, start, end)

  // Each record's distance is the amount of padding before it, and a padding slot's tag is zero.
  claim if is_counting {
    are_distances_set(storage, old storage, start, end, passed, gaps.step)
  }

  claim if is_counting {
    every lane in 0..lanes {
      gaps.total[lane] == distance_at(old storage, start, end * lanes, passed, gaps.step)
    }
  }

  simd512.enable()

  var total = copy gaps.total
  for group in start..end {
    invariant storage.only_differs_in(old storage, tag_row, start, group)
    invariant if is_counting {
      are_distances_set(storage, old storage, start, group, passed, gaps.step)
    }

    invariant if is_counting {
      every lane in 0..lanes {
        total[lane] == distance_at(old storage, start, group * lanes, passed, gaps.step)
      }
    }

    at = storage.locate(group)
    var tags = storage.load(at, tag_row, edit observer), steps: secret Row = [0; lanes]
    for lane in 0..lanes { steps[lane] = gaps.step & ~tags[lane] }
    sums = running_sums(steps)
    spec slot = group * lanes

    proof if is_counting {
      distances_in_group(old storage, start, group, passed, gaps.step, steps, sums)
    }

    for lane in 0..lanes {
      tags[lane] = tag_for(total[lane] +% sums[lane]) & record_mask(tags[lane])
      total[lane] +%= sums[lanes - 1]
    }

    prove if is_counting {
      every lane in 0..lanes {
        tags[lane]
          == if (old storage).has_record(slot + lane) {
            2 * distance_at(old storage, start, slot + lane, passed, gaps.step) + 1
          } else {
            0
          }
      }
    }

    storage.store(at, tag_row, tags, edit observer)
  }

  gaps.total = total
}
