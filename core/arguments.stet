// Reads a caller's list, which has an item for each slot, a group at a time. The slots that are
// past its end read as zero. It also writes the marks that a call works out for itself.

import ./layout { GroupCount }
import ./recording { Access, Observer }
import ./rows { Row, lanes, mask_of }

// Returns a mask for each mark.
pub inline fn load_marks(
  marks: secret [Bool],
  group: GroupCount,
  edit observer: any Observer,
) -> secret Row {
  claim every lane in 0..lanes {
    result[lane] == mask_of(marks.get(group * lanes + lane) else false)
  }

  first = group * lanes
  report_reads(first, min(first + lanes, marks.size), edit observer)
  if first + lanes > marks.size { return last_marks(marks, first) }

  var row: secret Row = [0; lanes]
  for lane in 0..lanes { row[lane] = mask_of(marks[first + lane]) }
  row
}

fn last_marks(marks: secret [Bool], first: Size) -> secret Row {
  require first + lanes > marks.size
  claim every lane in 0..lanes { result[lane] == mask_of(marks.get(first + lane) else false) }

  var row: secret Row = [0; lanes]
  for slot in first..marks.size { row[slot - first] = mask_of(marks[slot]) }
  row
}

pub inline fn push_mark(
  edit marks: secret List<Bool>,
  mark: secret Bool,
  edit observer: any Observer,
) {
  observer.observe(Access { kind: :write, array: :argument, index: marks.size })
  marks.push(mark)
}

pub inline fn load_destinations(
  destinations: secret [Int],
  group: GroupCount,
  edit observer: any Observer,
) -> secret Row {
  claim every lane in 0..lanes {
    result[lane] == u64.wrap(destinations.get(group * lanes + lane) else 0)
  }

  first = group * lanes
  report_reads(first, min(first + lanes, destinations.size), edit observer)
  if first + lanes > destinations.size { return last_destinations(destinations, first) }

  var row: secret Row = [0; lanes]
  for lane in 0..lanes { row[lane] = u64.wrap(destinations[first + lane]) }
  row
}

fn last_destinations(destinations: secret [Int], first: Size) -> secret Row {
  require first + lanes > destinations.size
  claim every lane in 0..lanes {
    result[lane] == u64.wrap(destinations.get(first + lane) else 0)
  }

  var row: secret Row = [0; lanes]
  for slot in first..destinations.size { row[slot - first] = u64.wrap(destinations[slot]) }
  row
}

inline fn report_reads<O: Observer>(start: Int, end: Int, edit observer: O) {
  if not O.is_watching { return }

  for index in start..end {
    observer.observe(Access { kind: :read, array: :argument, index })
  }
}
