// Converts between tables and plain lists, in which none stands for padding.

import oblivious { Observer, Table, Unobserved, default_block_bytes }

pub type Slots<words> = List<[u64; words]?>

// Most tests use records of two words.
pub type Record = [u64; 2]
pub type Plain = Slots<2>

pub const largest: u64 = 0xffff_ffff_ffff_ffff

// Blocks of 8, 16, 128 and 2,048 groups. With the small ones, a short table takes a long one's
// paths.
pub const block_sizes: List<Size> = [0, 4000, 32 * 1024, default_block_bytes]

pub fn observed_table_of<O: Observer, words>(
  slots: [[u64; words]?],
  block_bytes: Size = default_block_bytes,
) -> Table<words, O> {
  var table = Table<words, O>(block_bytes)
  for position, slot in slots {
    // Padding is given words that aren't zero, which the table has to ignore.
    record = slot else [largest; words]
    table.push(record)
    table.set(position, record, is_record: slot is not none)
  }

  table
}

pub fn table_of<words>(
  slots: [[u64; words]?],
  block_bytes: Size = default_block_bytes,
) -> Table<words> {
  observed_table_of<Unobserved, words>(slots, block_bytes)
}

// Also checks what has to hold after every call: padding is blank, and so is every slot past
// the end.
pub fn contents<words, O: Observer + Copy>(edit table: Table<words, O>) -> Slots<words> {
  var slots = Slots<words>()
  for position in 0..table.size {
    (is_record, record) = reveal table.get(position)
    expect is_record or record == [0; words]
    slots.push(if is_record { record } else { none })
  }

  expect reveal table.count() == slots.count(slot => slot is not none)

  // The storage has up to 63 spare slots, which a longer table starts to use.
  var longer = copy table
  longer.pad_to(table.size.round_up(64)) catch _ { panic("lengthening can't be refused") }
  for position in table.size..longer.size {
    expect (reveal longer.get(position)) == (false, [0; words])
  }

  slots
}
