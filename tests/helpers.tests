// Converts between tables and plain lists, in which none stands for padding.

import oblivious { Observer, Table, Unobserved, default_block_bytes }
import random

pub type Slots<words> = List<[u64; words]?>

// Most tests use records of two words.
pub type Record = [u64; 2]
pub type Plain = Slots<2>

pub const largest: u64 = 0xffff_ffff_ffff_ffff

// Blocks of 8, 16, 128 and 2,048 groups. With the small ones, a short table takes a long one's
// paths.
pub const block_sizes: List<Size> = [0, 4000, 32 * 1024, default_block_bytes]

pub fn observed_table_of<O: Observer, words>(
  slots: [[u64; words]?],
  block_bytes: Size = default_block_bytes,
) -> Table<words, O> {
  var table = Table<words, O>(block_bytes)
  for position, slot in slots {
    // Padding is given words that aren't zero, which the table has to ignore.
    record = slot else [largest; words]
    table.push(record)
    table.set(position, record, is_record: slot is not none)
  }

  table
}

pub fn table_of<words>(
  slots: [[u64; words]?],
  block_bytes: Size = default_block_bytes,
) -> Table<words> {
  observed_table_of<Unobserved, words>(slots, block_bytes)
}

// Also checks what has to hold after every call: padding is blank, and so is every slot past
// the end.
pub fn contents<words, O: Observer + Copy>(edit table: Table<words, O>) -> Slots<words> {
  var slots = Slots<words>()
  for position in 0..table.size {
    (is_record, record) = reveal table.get(position)
    expect is_record or record == [0; words]
    slots.push(if is_record { record } else { none })
  }

  expect reveal table.count() == slots.count(slot => slot is not none)

  // The storage has up to 63 spare slots, which a longer table starts to use.
  var longer = copy table
  longer.pad_to(table.size.round_up(64)) catch _ { panic("lengthening can't be refused") }
  for position in table.size..longer.size {
    expect (reveal longer.get(position)) == (false, [0; words])
  }

  slots
}

const awkward: [u64; 6] = [0, 1, (1 << 63) - 1, 1 << 63, largest - 1, largest]

// Returns slots with many ties, and with the values that are likeliest to be confused with padding.
// The seed also picks how much padding there is, from none to all.
pub fn sample_of<words>(size: Size, seed: Int) -> Slots<words> {
  var rng = random.new(seed), slots = Slots<words>()
  padding_share = rng.below(5)
  for _ in 0..size {
    var record: [u64; words] = [0; words]
    for word in 0..words {
      record[word] = if rng.below(2) == 0 { awkward[rng.below(6)] } else { u64(rng.below(size)) }
    }

    slots.push(if rng.below(4) < padding_share { none } else { record })
  }

  slots
}

pub fn sample(size: Size, seed: Int) -> Plain { sample_of<2>(size, seed) }

// Returns slots with so few different values that even keys of several words repeat.
pub fn sample_with_repeats<words>(size: Size, seed: Int) -> Slots<words> {
  var slots = sample_of<words>(size, seed)
  for edit slot in slots {
    edit record = slot else continue
    for edit value in record {
      if not awkward.has(value) { value %= 3 }
    }
  }

  slots
}

// It may name a word more than once.
pub fn sample_key(length: Size, words: Size, edit rng: random.Rng) -> List<Int> {
  List.filled_by(length, _ => Int(rng.below(words)))
}

// Adds or drops slots at the end.
pub fn padded<words>(slots: Slots<words>, size: Size) -> Slots<words> {
  List.filled_by(size, position => if position < slots.size { slots[position] } else { none })
}

// The seed also picks how many are marked, from none to all.
pub fn sample_marks(size: Size, seed: Int) -> List<Bool> {
  var rng = random.new(seed + 1)
  share = rng.below(9)
  List.filled_by(size, _ => rng.below(8) < share)
}

// Returns `count` different positions below `size`, in any order.
pub fn sample_positions(count: Size, size: Size, seed: Int) -> List<Int> {
  var rng = random.new(seed + 2), positions = List.filled_by(size, at => Int(at))
  rng.shuffle(edit positions)
  positions.truncate(count)
  positions
}
