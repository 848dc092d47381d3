// Each operation leaves its own scratch values in the tags, and `expand` relies on which calls came
// before it. So this mixes them on one table, including calls that are refused.

import oblivious { Order, Table }
import random
import ./support/calls { place_in_both, spread_in_both }
import ./support/models { padded, plain_compact, plain_match, plain_sort, plain_total }
import ./support/samples {
  sample_fills, sample_key, sample_marks, sample_of, sample_positions, sample_totals,
}
import ./support/tables { Slots, block_sizes, contents, table_of }

// What's wrong with one record's destination.
type Fault = negative | too_large | repeated | out_of_order

// The table is given `spare` more slots than it has records, so it may get longer or shorter.
data Spread { spare: u8, fault: Fault? }

type Step =
  | push(u64)
  | set(u8, u64?)
  | place(u64)
  | sort(u8, Order)
  | compact(u8)
  | expand(Spread)
  | scatter(Spread)
  | lengthen(u8)
  | shorten(i8)
  | truncate(u8)
  | total_by(u8)
  | match_by(u8)

type Steps = List<Step> where it.size <= 12

// Returns a destination for each slot, and the new size. Those of padding are out of range.
fn destinations_of<words>(
  model: Slots<words>,
  spread: Spread,
  is_ordered: Bool,
  seed: Int,
) -> (List<Int>, Size) {
  count = model.count(slot => slot is not none)
  size = count + spread.spare
  var used = sample_positions(count, size, seed), rng = random.new(seed)
  if is_ordered { used.sort() }
  if spread.fault is some(fault) and count > 1 {
    at = 1 + rng.below(count - 1)
    match fault {
      :negative => used[at] = -1
      :too_large => used[at] = size
      :repeated => used[at] = used[at - 1]
      :out_of_order => used.swap(at - 1, at)
    }
  }

  used.reverse()
  (model.map(slot => if slot is none { size } else { used.pop() else 0 }), size)
}

// Each of its words is different, unless they're all zero.
fn record_from<words>(value: u64) -> [u64; words] {
  var record = [value; words]
  for word in 0..words { record[word] *%= 2 * u64(word) + 1 }
  record
}

fn take_step<words>(edit table: Table<words>, edit model: Slots<words>, step: Step, seed: Int) {
  match step {
    :push(value) => {
      table.push(record_from<words>(value))
      model.push(record_from<words>(value))
    }
    :set(position, value) => if position < model.size {
      record = record_from<words>(value else 1)
      table.set(position, record, is_record: value is not none)
      model[position] = if value is none { none } else { record }
    }
    :place(value) => place_in_both(edit table, edit model, record_from<words>(value))
    :sort(choice, order) => if words > 0 {
      table.sort_by(choice % words, order)
      model = plain_sort(model, choice % words, order)
    }
    :compact(choice) => {
      marks = sample_marks(model.size, choice)
      table.compact(marks)
      model = plain_compact(model, marks)
    }
    :expand(spread) => {
      (destinations, size) = destinations_of(model, spread, is_ordered: true, seed)
      spread_in_both(edit table, edit model, :expand, destinations, size)
    }
    :scatter(spread) => {
      (destinations, size) = destinations_of(model, spread, is_ordered: false, seed)
      spread_in_both(edit table, edit model, :scatter, destinations, size)
    }
    :lengthen(spare) => {
      table.pad_to(model.size + spare)
      model = padded(model, model.size + spare)
    }

    // It's cut to `spare` slots after the last record, so a negative number is refused.
    :shorten(spare) => {
      end = (model.find_last_where(slot => slot is not none) else -1) + 1
      size = (end + spare).clamp(0, model.size)
      if size < end {
        expect table.pad_to(size) fails :record_cut_off
      } else {
        table.pad_to(size)
        model = padded(model, size)
      }
    }
    :truncate(size) => {
      table.truncate(size)
      model.truncate(size)
    }
    :total_by(choice) => if words > 0 {
      var rng = random.new(choice)
      key = sample_key(1 + choice % 2, words, edit rng)
      totals = sample_totals(words, key, edit rng)
      table.total_by(key, totals)
      model = plain_total(model, key, totals)
    }

    // The second table is a copy, so its tags have been used too.
    :match_by(choice) => if words > 0 {
      var rng = random.new(choice), second = copy table
      key = sample_key(1 + choice % 2, words, edit rng)
      second_key = sample_key(key.size, words, edit rng)
      fills = sample_fills(words, words, edit rng)
      (filled, marks) = plain_match(model, key, model, second_key, fills)
      expect (reveal table.match_by(key, edit second, second_key, fills)) == marks
      model = filled
    }
  }
}

fn expect_plain_steps<words>(size: Size, seed: Int, steps: [Step]) {
  var model = sample_of<words>(size, seed)
  var table = table_of(model, block_sizes[seed % block_sizes.size])
  for step in steps {
    take_step(edit table, edit model, step, seed)
    expect contents(edit table) == model
  }
}

test "any mix of calls agrees with a plain list" (size: u8, seed: u32, steps: Steps) {
  expect_plain_steps<2>(size, seed, steps)
}

// Above eight words, the steps loop over a record in another way.
fn expect_plain_steps_at_other_widths(size: Size, seed: Int, steps: [Step]) {
  expect_plain_steps<0>(size, seed, steps)
  expect_plain_steps<1>(size, seed, steps)
  expect_plain_steps<3>(size, seed, steps)
  expect_plain_steps<9>(size, seed, steps)
}

test "any mix of calls works on records of other widths" (size: u8, seed: u32, steps: Steps) {
  expect_plain_steps_at_other_widths(size, seed, steps)
}

const each_kind: List<Step> = [
  :push(0),
  :set(1, none),
  :sort(1, :descending),
  :compact(2),
  :expand(Spread { spare: 70, fault: none }),
  :expand(Spread { spare: 70, fault: :out_of_order }),
  :scatter(Spread { spare: 9, fault: none }),
  :scatter(Spread { spare: 9, fault: :repeated }),
  :lengthen(70),
  :shorten(0),
  :shorten(-1),
  :truncate(30),
  :match_by(2),
  :total_by(2),
  :place(7),
]

test "every kind of call works on several blocks of records of other widths" {
  expect_plain_steps_at_other_widths(333, each(0..8), each_kind)
}

// The last call goes wrong if the others leave gaps in a table that's thought to be packed.
test "any three kinds of call can be followed by an expansion" {
  (first, second) = (each(each_kind), each(each_kind))
  for third in each_kind {
    expect_plain_steps<2>(100, 4, [first, second, third, :expand(Spread { spare: 0, fault: none })])
  }
}
