import ./support/models { padded }
import ./support/tables { Plain, contents, largest, table_of }

test "padding keeps every record, or is refused and changes nothing" (slots: Plain, size: u8) {
  var table = table_of(slots)
  if slots[min(size, slots.size)..].any(slot => slot is not none) {
    expect table.pad_to(size) fails :record_cut_off
    expect contents(edit table) == slots
  } else {
    table.pad_to(size)
    expect contents(edit table) == padded(slots, size)
  }
}

test "a table shrinks as far as its last record, whatever that holds" {
  last = each(0..35)
  var slots = padded<2>([], 40)
  slots[last] = [each(0, largest); 2]
  var table = table_of(slots)
  expect table.pad_to(last) fails :record_cut_off
  table.pad_to(last + 1)
  expect contents(edit table) == padded(slots, last + 1)
}

test "records that were truncated don't come back" {
  size = each(0..=40)
  slots: Plain = List.filled(35, [largest, 1])
  var table = table_of(slots)
  table.truncate(size)
  expect contents(edit table) == padded(slots, min(size, 35))
  table.pad_to(50)
  expect contents(edit table) == padded(padded(slots, size), 50)
}
