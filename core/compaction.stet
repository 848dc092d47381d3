// Moves records to the front, in order. Each has to move by the amount of padding before it.

import cpu/simd512
import ./arguments { load_marks }
import ./recording { Observer }
import ./rows { Row, lanes, running_sums }
import ./shifts { shift }
import ./storage { Storage, record_mask, tag_for, tag_row }

// How much padding has been passed, in every lane, and how far each slot of it moves a record.
type Gaps { total: secret Row, step: secret u64 }

// A closure can only use a secret that's in a record.
type Marks { all: secret [Bool] }

// Makes padding of each slot that isn't marked, and closes the gaps.
pub fn keep_marked<words>(
  edit storage: Storage<words>,
  marks: secret [Bool],
  edit observer: any Observer,
) {
  marked = Marks { all: marks }
  var gaps = Gaps { total: [0; lanes], step: 1 }
  shift(edit storage, edit observer, (edit slots, start, end, edit watcher) => {
    drop_unmarked(edit slots, start, end, marked, edit watcher)
    set_distances(edit slots, start, end, edit gaps, edit watcher)
  })
}

// If it isn't enabled, it makes the same accesses and moves nothing.
pub fn close_gaps<words>(
  edit storage: Storage<words>,
  is_enabled: secret Bool,
  edit observer: any Observer,
) {
  var gaps = Gaps { total: [0; lanes], step: u64(is_enabled) }
  shift(edit storage, edit observer, (edit slots, start, end, edit watcher) => {
    set_distances(edit slots, start, end, edit gaps, edit watcher)
  })
}

simd fn drop_unmarked<words>(
  edit storage: Storage<words>,
  start: Size,
  end: Size,
  marks: Marks,
  edit observer: any Observer,
) {
  proved require end <= storage.group_count

  simd512.enable()

  for group in start..end {
    at = storage.place(group)
    kept = load_marks(marks.all, group, edit observer)
    for row in 0..words + 1 {
      var values = storage.load(at, row, edit observer)
      for lane in 0..lanes { values[lane] &= kept[lane] }
      storage.store(at, row, values, edit observer)
    }
  }
}

simd fn set_distances<words>(
  edit storage: Storage<words>,
  start: Size,
  end: Size,
  edit gaps: Gaps,
  edit observer: any Observer,
) {
  proved require end <= storage.group_count

  simd512.enable()

  var total = copy gaps.total
  for group in start..end {
    at = storage.place(group)
    var tags = storage.load(at, tag_row, edit observer), steps: secret Row = [0; lanes]
    for lane in 0..lanes { steps[lane] = gaps.step & ~tags[lane] }
    sums = running_sums(steps)
    for lane in 0..lanes {
      tags[lane] = tag_for(total[lane] +% sums[lane]) & record_mask(tags[lane])
      total[lane] +%= sums[lanes - 1]
    }

    storage.store(at, tag_row, tags, edit observer)
  }

  gaps.total = total
}
