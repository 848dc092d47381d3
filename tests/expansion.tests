import oblivious { default_block_bytes }
import ./support/calls { SpreadCall, spread_in_both }
import ./support/lists { up_to }
import ./support/samples { sample, sample_marks, sample_positions }
import ./support/tables { Plain, Record, block_sizes, contents, table_of }

fn expect_plain_spread(
  slots: Plain,
  destinations: [Int],
  size: Size,
  block_bytes: Size = default_block_bytes,
) {
  for call in SpreadCall.all {
    var table = table_of(slots, block_bytes), model = copy slots
    spread_in_both(edit table, edit model, call, destinations, size)
  }
}

// Gives the records valid destinations, and the padding one that would be refused.
fn destinations_for(slots: Plain, positions: [Int]) -> List<Int> {
  var destinations = List<Int>(), used = 0
  for slot in slots {
    destinations.push(if slot is none { -1 } else { positions[used] })
    used += Int(slot is not none)
  }

  destinations
}

fn expect_valid_spreads(count: Size, spare: Size, seed: Int) {
  slots = sample(count, seed)
  records = slots.count(slot => slot is not none)
  positions = sample_positions(records, records + spare, seed)
  for block_bytes in block_sizes {
    for order in [positions, positions.sorted()] {
      expect_plain_spread(slots, destinations_for(slots, order), records + spare, block_bytes)
    }
  }
}

test "spreading agrees with a plain version, or is refused and changes nothing" (
  destined: List<(Record?, Int)>,
  size: u8,
) {
  expect_plain_spread(destined.map(pair => pair.0), destined.map(pair => pair.1), size)
}

test "spreading works at every length" {
  count = each(0..=70)
  expect_valid_spreads(count, each(0, 1, 100), count)
}

test "spreading works on longer tables" (count: u8, spare: u8, seed: u32) {
  expect_valid_spreads(2 * Int(count), 4 * Int(spare), seed)
}

test "spreading works when it takes several bands of passes" { expect_valid_spreads(2500, 9000, 1) }

test "spreading works with any number of blocks" {
  size = 64 * each(3, 4, 5, 7, 11, 21) - each(0, 63)
  for count in [size / 5, size] { expect_valid_spreads(count, size - count, size) }
}

test "a refusal changes nothing in a table of several blocks" (spare: u8, seed: u32) {
  var slots = sample(300, seed)
  (first, second) = (Int(seed) % 150, 150 + Int(spare) % 150)
  slots[first] = [1, 2]
  slots[second] = [3, 4]
  size = 300 + Int(spare)
  var destinations = sample_positions(300, size, seed).sorted()
  destinations[second] = destinations[first]
  expect_plain_spread(slots, destinations, size, block_bytes: 0)
}

test "every way of giving three slots a destination is done or refused" {
  slots: Plain = [[0, 0], each(none, some([u64(1), 1])), [2, 2]]
  size = each(0..=4)
  choices = [Int.min_value(), -1, 0, 1, 2, 3, 4, 16, Int.max_value()]
  for a in choices {
    for b in choices {
      for c in choices { expect_plain_spread(slots, [a, b, c], size) }
    }
  }
}

test "more records than slots are refused, even if the first ones fit" {
  size = each(0, 15, 16, 17, 32)
  slots: Plain = List.filled(33, [1, 1])
  expect_plain_spread(slots, up_to(33), size)
}

test "one repeated destination is refused wherever it is" {
  repeated = each(1..40)
  destinations = List.filled_by(40, at => 2 * if at == repeated { at - 1 } else { at })
  expect_plain_spread(List.filled(40, [1, 1]), destinations, 80)
}

test "expansion undoes compaction" (size: u8, seed: u32) {
  slots = sample(size, seed)
  marks = sample_marks(size, seed)
  var kept = copy slots, origins = List<Int>()
  for position in 0..size {
    if not marks[position] { kept[position] = none }
    if kept[position] is not none { origins.push(position) }
  }

  var table = table_of(slots)
  table.compact(marks)
  table.pad_to(origins.size)
  table.expand(origins, size)
  expect contents(edit table) == kept
}

test "a compacted table's expansion is done, or is refused and changes nothing" {
  slots: Plain = [[0, 0], [1, 1], each(none, some([u64(2), 2]))]
  size = each(0..=4)
  destinations = [each(-1, 0, 1), each(0, 1, 2, Int.max_value()), each(1, 2, 3, 4, 1 << 62)]
  var table = table_of(slots), model = copy slots
  table.compact([true; 3])
  spread_in_both(edit table, edit model, :expand, destinations, size)
}

type Unpacking = push | set | expand | scatter

test "expansion closes the gaps that a call has made since the last compaction" {
  var table = table_of(List.filled_by(100, at => some([u64(at), 1])))
  table.compact(List.filled_by(100, at => at < 64))
  doubled = List.filled_by(100, at => 2 * at)
  match each(Unpacking.all) {
    :push => {
      table.pad_to(128)
      table.push([7, 7])
    }
    :set => table.set(5, [0, 0], is_record: false)
    :expand => table.expand(doubled, 200)
    :scatter => table.scatter(doubled, 200)
  }

  slots = contents(edit table)
  records = slots.filter(slot => slot is not none)
  table.expand(destinations_for(slots, up_to(records.size)), records.size)
  expect contents(edit table) == records
}
