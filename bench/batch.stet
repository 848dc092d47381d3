// Times a benefits portal's batch on two large tables and many small ones. It prints a checksum of
// each result, and logs how long each step took.

import oblivious { Table }
import random

const position_word = 0
const income_word = 1
const household_word = 2

// Incomes are below 90,000, so about a third qualify.
const income_limit = 30_000

type Step =
  | push
  | mark
  | compact
  | origins
  | expand
  | sort
  | truncate
  | scatter
  | pad
  | count
  | read

type Stopwatch { last: MonotonicTime, totals: List<Duration> }

fn Stopwatch.lap(edit self, step: Step) {
  now = Clock.monotonic()
  @totals[Int(step)] += now - @last
  @last = now
}

fn apply<words>(edit table: Table<words>, count: Size, edit rng: random.Rng) {
  for position in 0..count {
    draw = u64(rng.below(8 * 90_000))
    var record = [draw; words]
    record[position_word] = u64(position)
    record[income_word] = draw / 8
    record[household_word] = 1 + draw % 8
    table.push(record)
  }
}

fn qualifying<words>(edit table: Table<words>, edit watch: Stopwatch) -> secret List<Bool> {
  var marks: secret List<Bool> = []
  marks.reserve(table.size)
  for position in 0..table.size {
    marks.push(table.get(position).1[income_word] < income_limit)
  }

  watch.lap(:mark)
  marks
}

// Returns the slot that each record was first in.
fn origins<words>(edit table: Table<words>, edit watch: Stopwatch) -> secret List<Int> {
  var slots: secret List<Int> = []
  slots.reserve(table.size)
  for position in 0..table.size { slots.push(Int.wrap(table.get(position).1[position_word])) }
  watch.lap(:origins)
  slots
}

// Returns a checksum of every slot that's left.
fn run_batch<words>(count: Size, edit rng: random.Rng, edit watch: Stopwatch) -> u64 {
  var table = Table<words>()
  apply(edit table, count, edit rng)
  watch.lap(:push)
  table.compact(qualifying(edit table, edit watch))
  watch.lap(:compact)
  table.expand(origins(edit table, edit watch), count)
  watch.lap(:expand)
  table.sort_by(income_word)
  watch.lap(:sort)
  table.truncate(count / 4)
  watch.lap(:truncate)
  table.scatter(origins(edit table, edit watch), count)
  watch.lap(:scatter)
  table.pad_to(count.round_up(4096))
  watch.lap(:pad)
  var checksum: secret u64 = u64.wrap(table.count())
  watch.lap(:count)

  for position in 0..table.size {
    (is_record, record) = table.get(position)
    var sum = u64(is_record)
    for word in 0..words { sum +%= record[word] }
    checksum = checksum *% 31 +% sum
  }

  watch.lap(:read)
  reveal checksum
}

fn time_batches<words>(title: Str, counts: [Size]) {
  var rng = random.new(1), checksum: u64 = 0
  start = Clock.monotonic()
  var watch = Stopwatch { last: start, totals: List.filled(Step.all.size, 0s) }
  for count in counts { checksum ^= run_batch<words>(count, edit rng, edit watch) }

  Console.print("{title}: checksum {checksum}")
  steps = Step.all.map(step => "{step.name} {watch.totals[Int(step)].ms()}").join(", ")
  Log.line("{(Clock.monotonic() - start).ms()} ms: {steps}")
}

fn main() {
  time_batches<3>("10,000,019 of three words", [10_000_019])
  time_batches<8>("3,000,017 of eight words", [3_000_017])
  time_batches<3>("500 times about 5,000 of three words", List.filled_by(500, at => 4750 + at))
}
