// Compares each operation with plain code on millions of records of several widths. Unlike the
// tests, a build of this runs the real vector instructions.

import oblivious { Access, Observer, Table }
import random
import ../support/lists { up_to }
import ./checking { check_slots }

fn check<words>(name: Str, edit table: Table<words>, expected: [[u64; words]?]) {
  check_slots(name, edit table, expected.size, position => expected[Int(position)])
}

// The keys cover all 64 bits, and many of them tie.
fn random_records<words>(size: Size, edit rng: random.Rng) -> List<[u64; words]> {
  var records = List<[u64; words]>()
  for _ in 0..size {
    var record = [u64(0); words]
    for word in 0..words {
      record[word] = u64(rng.below(size / 4)) *% 0x9e37_79b9_7f4a_7c15
    }

    records.push(record)
  }

  records
}

// Each of these calls has one thing wrong with it. There have to be at least two records.
fn check_refusals<words>(edit table: Table<words>, slots: [[u64; words]?], is_packed: Bool) {
  size = slots.size
  last = slots.find_last_where(slot => slot is not none) else panic("there are no records")
  before = slots[..last].find_last_where(slot => slot is not none) else panic("there's one record")
  var refused = 0
  table.pad_to(last) catch _ { refused += 1 }
  check("a refused pad_to", edit table, slots)

  for wrong in [-1, before, size] {
    destinations = List.filled_by(size, at => if at == last { wrong } else { at })
    table.expand(destinations, size) catch _ { refused += 1 }
    check("a refused expand", edit table, slots)
    table.scatter(destinations, size) catch _ { refused += 1 }
    check("a refused scatter", edit table, slots)

    // After any spread, it takes a compaction for `expand` to skip closing the gaps again.
    if is_packed { table.compact(List.filled(size, true)) }
  }

  if refused != 7 {
    panic("{refused} of 7 wrong calls were refused, with {words} words")
  }
}

fn check_operations<words>(size: Size) {
  var rng = random.new(size), table = Table<words>()
  var records = random_records<words>(size, edit rng)
  for record in records { table.push(record) }

  table.sort_by(words - 1)
  records.sort_by(record => record[words - 1])
  check("sort_by", edit table, records.map(record => some(record)))

  marks = List.filled_by(size, _ => rng.below(3) > 0)
  var kept = List<[u64; words]?>(), origins = List<Int>()
  var expanded = List<[u64; words]?>()
  for position, record in records {
    expanded.push(if marks[position] { record } else { none })
    if marks[position] {
      kept.push(record)
      origins.push(position)
    }
  }

  table.compact(marks)
  table.pad_to(kept.size)
  check("compact", edit table, kept)
  check_refusals(edit table, kept, is_packed: true)

  table.expand(origins, size)
  check("expand", edit table, expanded)

  // This moves no record, but has gaps to close first.
  table.expand(up_to(size), size)
  check("expand with gaps", edit table, expanded)

  var destinations = up_to(size), scattered = copy expanded
  rng.shuffle(edit destinations)
  for position, slot in expanded { scattered[destinations[position]] = slot }
  table.scatter(destinations, size)
  check("scatter", edit table, scattered)
  check_refusals(edit table, scattered, is_packed: false)

  // A third of the slots are padding by now.
  table.sort_by(0, :descending)
  var sorted =
    scattered.filter_map(slot => slot).sorted_by(record => ~record[0]).map(record => some(record))
  sorted.grow_to(size, none)
  check("a descending sort_by", edit table, sorted)
}

// Keeps a checksum of a trace that's too long to store.
data Digest { checksum: u64 = 0, count: Int = 0 }

Digest is Observer {
  fn new() -> Digest { Digest {} }

  fn observe(edit self, access: Access) {
    code = 8 * access.index + 2 * Int(access.array) + Int(access.kind)
    @checksum = (@checksum.rotate_left(7) ^ u64(code)) *% 0x9e37_79b9_7f4a_7c15
    @count += 1
  }
}

// Returns the trace of every kind of call. `share` sixteenths of the slots start as records.
fn digest_of<words>(size: Size, share: Int) -> Digest {
  var rng = random.new(share), table = Table<words, Digest>()
  for position, record in random_records<words>(size, edit rng) {
    table.push(record)
    table.set(position, record, is_record: rng.below(16) < share)
  }

  increasing = List.filled_by(size, at => 2 * at + rng.below(2))
  var shuffled = copy increasing
  rng.shuffle(edit shuffled)

  // These two are refused unless there are no records.
  table.expand(shuffled, size) catch _ {}
  table.scatter(shuffled, size) catch _ {}

  table.scatter(shuffled, 2 * size)
  table.sort_by(words - 1, :descending)
  table.pad_to(size)
  table.compact(List.filled_by(size, _ => rng.below(2) == 0))
  table.expand(increasing, 2 * size)
  table.observer
}

fn check_traces<words>(size: Size) {
  first = digest_of<words>(size, 0)
  if first.count < size {
    panic("the trace with {words} words has only {first.count} accesses")
  }

  for share in [5, 16] {
    if digest_of<words>(size, share) != first { panic("traces differ, with {words} words") }
  }
}

fn main() {
  check_operations<1>((1 << 21) + 1)
  check_operations<3>(1_000_003)
  check_operations<20>((1 << 17) - 1)
  check_operations<200>(10_007)
  check_traces<20>(100_003)
}
