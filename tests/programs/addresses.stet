// Runs every operation on private data from standard input, for the scripts that watch addresses.
// Each byte makes one slot. The argument "narrow" or "wide" chooses the records' width, and
// "keyed" runs the totals and matches instead.
//
// To show that the scripts can see a leak, "sort" sorts the bytes in an ordinary way instead, and
// "index" uses one as an index, with no branch that depends on it.

import io
import oblivious { Fill, Table, Total, Way }

fn record_of<words>(byte: secret u64, position: Size) -> secret [u64; words] {
  var record: secret [u64; words] = [byte; words]
  record[1] = u64(position)
  record
}

// Each byte decides whether its slot is padding, its key, and a value that's large enough for a few
// to overflow a sum.
fn table_from_bytes<words>(input: [u8]) -> Table<words> {
  var table = Table<words>(block_bytes: 1024)
  for position, public_byte in input {
    byte: secret u64 = u64(public_byte)
    var record: secret [u64; words] = [byte; words]
    record[1] = (byte <<% 56) +% u64(position)
    table.push(record)
    table.set(position, record, is_record: byte & 3 != 0)
  }

  table
}

// Makes calls that are all refused. The first byte chooses which slot is at fault, and whether its
// destination is repeated (0), too large (from 7 to 127) or negative. Returns the count of records.
fn make_refused_calls<words>(input: [u8]) -> secret Int {
  size = input.size
  choice: secret u8 = input[0]
  culprit = (size / 2) +% Int(choice)
  wrong = 100 *% Int(i8.wrap(choice))

  var table = Table<words>(block_bytes: 1024)
  var with_gaps: secret List<Int> = [], packed: secret List<Int> = []
  for position, public_byte in input {
    byte: secret u64 = u64(public_byte)
    is_culprit = position == culprit
    table.push([0; words])
    table.set(
      position,
      record_of<words>(byte, position),
      is_record: (byte & 3 != 0) | is_culprit | (position == 0),
    )
    with_gaps.push(position +% (Int(is_culprit) *% (wrong -% position)))
    packed.push(if position == 1 { wrong } else { position })
  }

  var refused = 0
  table.pad_to(size / 2) catch _ { refused += 1 }
  table.expand(with_gaps, size) catch _ { refused += 1 }
  table.scatter(with_gaps, size) catch _ { refused += 1 }
  table.compact(List.filled(size, true))
  table.expand(packed, size) catch _ { refused += 1 }
  if refused != 4 { panic("only {refused} of the calls were refused") }
  table.count()
}

// Places two records in a table that has one free slot at its end, and any others that the input
// decides. So the second only fits for some inputs. Returns a checksum of the answers.
fn make_placing_calls<words>(input: [u8]) -> secret Int {
  late = record_of<words>(u64(input[0]), input.size)
  var table = table_from_bytes<words>(input)
  table.pad_to(input.size + 1)

  var checksum: secret Int = 0
  for _ in 0..2 {
    (is_placed, slot) = table.place(late)
    checksum = (checksum *% 31 +% slot) *% 2 +% Int(is_placed)
  }

  checksum
}

// Returns a checksum of the whole result, so that none of the work can be optimized away.
fn make_calls<words>(input: [u8]) -> u64 {
  size = input.size

  // The blocks are small, so that the code for long tables runs too.
  var table = Table<words>(block_bytes: 1024)
  var marks: secret List<Bool> = [], increasing: secret List<Int> = []
  var any_order: secret List<Int> = []
  for position, public_byte in input {
    byte: secret u64 = u64(public_byte)
    table.push([0; words])
    table.set(position, record_of<words>(byte, position), is_record: byte & 3 != 0)
    marks.push(byte & 4 != 0)
    increasing.push(2 *% position +% Int.wrap(byte & 1))
    any_order.push(2 *% (position * 7 % size) +% Int.wrap(byte & 1))
  }

  table.sort_by(0, :descending)
  table.compact(marks)
  table.expand(increasing, 2 * size)
  table.truncate(size)

  // This time there are gaps to close first.
  table.expand(increasing, 2 * size)
  table.truncate(size)
  table.scatter(any_order, 2 * size)
  table.sort_by(1)
  table.pad_to(size)

  var checksum: secret u64 = u64.wrap(table.count() +% make_refused_calls<words>(input))
  checksum = checksum *% 31 +% u64.wrap(make_placing_calls<words>(input))
  for position in 0..size { checksum = checksum *% 31 +% table.get(position).1[0] }
  reveal checksum
}

// Combines in every way, with keys of one word and two, and returns a checksum.
fn make_keyed_calls(input: [u8]) -> u64 {
  var wide = table_from_bytes<9>(input.first_items(100))
  var narrow = table_from_bytes<2>(input.last_items(130))
  fills = Way.all.map(way => Fill { word: 1 + Int(way), from: 1, way })
  marks = wide.match_by([0], edit narrow, [0], fills)
  wide.total_by([0, 8], [Total { word: 1, way: :sum }])
  narrow.total_by([0], [Total { word: 1, way: :least }])

  var checksum: secret u64 = 0
  for position, mark in marks {
    checksum = checksum *% 31 +% u64(mark) +% narrow.get(position).1[1]
    for word in wide.get(position).1 { checksum = checksum *% 31 +% word }
  }

  reveal checksum
}

fn main() {
  input = io.read_stdin()
  match Env.args() {
    ["narrow"] => io.write_stdout(make_calls<2>(input).le_bytes())

    // Above eight words, the steps loop over a record in another way.
    ["wide"] => io.write_stdout(make_calls<9>(input).le_bytes())
    ["keyed"] => io.write_stdout(make_keyed_calls(input).le_bytes())
    ["sort"] => io.write_stdout(input.sorted())
    ["index"] => io.write_stdout([input[input[0]]])
    else => panic("the argument has to be narrow, wide, keyed, sort or index")
  }
}
