// Each operation leaves its own scratch values in the tags, so this mixes them on one table.

import oblivious { Order, Unobserved }
import ./expansion { plain_scatter }
import ./helpers {
  Plain, Record, block_sizes, contents, padded, sample, sample_marks, sample_positions, table_of,
}
import ./sorting { plain_sort }

type Step =
  | push(Record)
  | set(u8, Record?)
  | sort(Bool, Order)
  | compact(u8)
  | expand(u8)
  | scatter(u8)
  | lengthen(u8)
  | truncate(u8)

type Steps = List<Step> where it.size <= 12

test "any mix of calls agrees with a plain list" (size: u8, seed: u32, steps: Steps) {
  var model = sample(size, seed)
  var table = table_of<Unobserved>(model, block_sizes[seed % block_sizes.size])
  for step in steps {
    match step {
      :push(record) => {
        table.push(record)
        model.push(record)
      }
      :set(position, slot) => if position < model.size {
        table.set(position, slot else [1, 1], is_record: slot is not none)
        model[position] = slot
      }
      :sort(by_second, order) => {
        table.sort_by(Int(by_second), order)
        model = plain_sort(model, Int(by_second), order)
      }
      :compact(choice) => {
        marks = sample_marks(model.size, choice)
        table.compact(marks)
        var kept = Plain()
        for position, slot in model {
          if marks[position] and slot is not none { kept.push(slot) }
        }

        model = padded(kept, model.size)
      }
      :expand(spare) | :scatter(spare) => {
        new_size = model.size + spare
        var destinations = sample_positions(model.size, new_size, seed)
        if step is :expand(_) {
          destinations.sort()
          table.expand(destinations, new_size)
        } else {
          table.scatter(destinations, new_size)
        }

        model = plain_scatter(model, destinations, new_size) else panic("they're all different")
      }
      :lengthen(spare) => {
        table.pad_to(model.size + spare)
        model = padded(model, model.size + spare)
      }
      :truncate(new_size) => {
        table.truncate(new_size)
        model.truncate(new_size)
      }
    }

    expect contents(edit table) == model
  }
}
