// Spreads one table of three-word records, and fails if that raises the process's peak memory by
// more than README.md allows. A peak never falls, so each case needs a run of its own.

import oblivious { Table }
import unix
import ../support/lists { up_to }

const slot_bytes = 32

// The system hands out memory in pages of up to 2 MiB, and the table and its scratch space can each
// end partway through one.
const rounding_bytes = 4 * 1024 * 1024

// How the table gets its slots, which decides how much spare room its blocks have.
type Origin = pushed | padded | copied

// `expand_packed` is an expansion that follows a sort.
table Call      | scratch_bytes: Int {
  expand_packed | 0
  expand        | 16
  scatter       | 8
}

fn peak_bytes() -> Int {
  :ok(_, _, peak) = Process.resource_usage() else panic("the peak memory can't be read")
  peak
}

fn table_of(origin: Origin, size: Size, block_bytes: Size) -> Table<3> {
  var table = Table<3>(block_bytes)
  if origin is :pushed {
    for _ in 0..size { table.push([0; 3]) }
  } else {
    table.pad_to(size) catch _ { panic("lengthening can't be refused") }
  }

  for position in 0..size { table.set(position, [u64(position); 3], is_record: true) }
  table
}

// Returns how far the peak rises. That includes freeing the table, which can touch memory that it
// had only reserved.
fn rise_in_peak(take table: Table<3>, call: Call, new_size: Size) -> Int {
  size = table.size
  destinations = up_to(size)
  if call is not :expand { table.sort_by(0) }

  before = peak_bytes()
  if call is :scatter {
    table.scatter(destinations, new_size)
  } else {
    table.expand(destinations, new_size)
  }

  _ = table.count()
  table = Table<3>()
  rise = peak_bytes() - before

  // This keeps the destinations until now, since freeing them would hide some of the rise.
  if destinations.sum() < 0 { panic("a destination is negative") }
  rise
}

fn size_from(argument: Str) -> Size {
  Size.of(argument.to_int() else -1) else panic("{argument} isn't a size")
}

fn main() -> u8 {
  [call_name, origin_name, old_slots, new_slots, block] = Env.args() else {
    panic("usage: memory CALL ORIGIN SIZE NEW_SIZE BLOCK_BYTES")
  }

  call = Call.from_name(call_name) else panic("there's no such call")
  origin = Origin.from_name(origin_name) else panic("there's no such origin")
  (size, new_size, block_bytes) = (size_from(old_slots), size_from(new_slots), size_from(block))

  var table = table_of(origin, size, block_bytes)
  rise = if origin is :copied {
    copy_rise = rise_in_peak(copy table, call, new_size)

    // The original is kept until now, so that the copy can't use its memory.
    _ = table.count()
    copy_rise
  } else {
    rise_in_peak(table, call, new_size)
  }

  allowed = slot_bytes * max(new_size - size, 0) + call.scratch_bytes * size + block_bytes
  Console.print(
    "{call} of {size} {origin} slots to {new_size}: {rise / 1000} KB of {allowed / 1000} KB"
  )

  if rise > allowed + rounding_bytes { 1 } else { 0 }
}
