// Makes one call on a table of two slots of three words, for test/wrong_arguments.sh. The arguments
// are the call's name, and its position, its word or the length of its list.

import oblivious { Table }

fn main() {
  [call, argument] = Env.args() else panic("it takes a call and a number")
  number = argument.to_int() else panic("that isn't a number")

  var table = Table<3>()
  table.pad_to(2)
  match call {
    "get" => { _ = table.get(number) }
    "set" => table.set(number, [1, 2, 3], is_record: true)
    "sort_by" => table.sort_by(number)
    "compact" => table.compact(List.filled(number, true))
    "expand" => table.expand(List.filled(number, 0), 2)
    "scatter" => table.scatter(List.filled(number, 0), 2)
    else => panic("there's no such call")
  }
}
