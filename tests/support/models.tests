// Plain versions of the calls, on lists. They share no code with the package.

import oblivious { Fill, Order, Total, Way }
import ./tables { Slots, largest }

// Adds or drops slots at the end.
pub fn padded<words>(slots: Slots<words>, size: Size) -> Slots<words> {
  List.filled_by(size, position => if position < slots.size { slots[position] } else { none })
}

// An insertion sort, which is stable.
pub fn plain_sort<words>(slots: Slots<words>, word: Int, order: Order) -> Slots<words> {
  var sorted = List<[u64; words]>()
  for record in slots.filter_map(slot => slot) {
    at = sorted.find_where(other => {
      if order is :ascending { other[word] > record[word] } else { other[word] < record[word] }
    })

    sorted.insert(at else sorted.size, record)
  }

  List.filled_by(slots.size, at => if at < sorted.size { sorted[at] } else { none })
}

pub fn plain_compact<words>(slots: Slots<words>, marks: [Bool]) -> Slots<words> {
  var kept = Slots<words>()
  for position, slot in slots {
    if marks[position] and slot is not none { kept.push(slot) }
  }

  padded(kept, slots.size)
}

// Returns none if a record has no slot of its own.
pub fn plain_scatter<words>(slots: Slots<words>, destinations: [Int], size: Size) -> Slots<words>? {
  var spread = padded<words>([], size)
  for position, slot in slots {
    if slot is none { continue }
    destination = destinations[position]
    if destination < 0 or destination >= size or spread[destination] is not none { return none }
    spread[destination] = slot
  }

  spread
}

// The same, but it's also none if the records' destinations are out of order.
pub fn plain_expand<words>(slots: Slots<words>, destinations: [Int], size: Size) -> Slots<words>? {
  var used = List<Int>()
  for position, slot in slots {
    if slot is not none { used.push(destinations[position]) }
  }

  if used.is_sorted() { plain_scatter(slots, destinations, size) } else { none }
}

// There has to be at least one value.
fn plain_combine(way: Way, values: [u64]) -> u64 {
  match way {
    :first => values[0]
    :sum => u64.of(values.sum(value => i128(value))) else largest
    :least => values.sorted()[0]
    :greatest => values.sorted()[values.size - 1]
    :count => u64(values.size)
  }
}

pub fn plain_total<words>(slots: Slots<words>, key: [Int], totals: [Total]) -> Slots<words> {
  var kept = Slots<words>()
  for _, same in slots.filter_map(slot => slot).group_by(record => key.map(word => record[word])) {
    var first = same[0]
    for total in totals {
      first[total.word] = plain_combine(total.way, same.map(record => record[total.word]))
    }

    kept.push(first)
  }

  padded(kept, slots.size)
}

// The first table's slots after a match, and the marks.
pub type Matched<words> = (Slots<words>, List<Bool>)

pub fn plain_match<words, second_words>(
  slots: Slots<words>,
  key: [Int],
  second: Slots<second_words>,
  second_key: [Int],
  fills: [Fill],
) -> Matched<words> {
  var filled = copy slots, marks = List.filled(slots.size, false)
  others = second.filter_map(slot => slot)
  by_key = others.group_by(other => second_key.map(word => other[word]))
  for position, slot in slots {
    var record = slot else continue
    matches = by_key.get(key.map(word => record[word])) else continue
    for fill in fills {
      record[fill.word] = plain_combine(fill.way, matches.map(other => other[fill.from]))
    }

    filled[position] = record
    marks[position] = true
  }

  (filled, marks)
}
