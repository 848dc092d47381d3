// Makes one call on a table of two slots of three words, for test/wrong_arguments.sh. The arguments
// are the call's name, and its position, its word or the length of its list. For a total or a
// match, the name also says which argument the number is. A match's tables have no slots, and nor
// has a total's, since a mistake has to stop the program even then.

import oblivious { Fill, Table, Total }

fn total(key: [Int], summed: [Int]) {
  var table = Table<3>()
  table.total_by(key, summed.map(word => Total { word, way: :sum }))
}

// Each pair is a word to fill, and the one to count in the second table, which has two words.
fn fill(key: [Int], second_key: [Int], pairs: [(Int, Int)]) {
  var table = Table<3>(), second = Table<2>()
  fills = pairs.map(((word, from)) => Fill { word, from, way: :count })
  _ = table.match_by(key, edit second, second_key, fills)
}

fn main() {
  [call, argument] = Env.args() else panic("it takes a call and a number")
  number = argument.to_int() else panic("that isn't a number")

  var table = Table<3>()
  table.pad_to(2)
  match call {
    "get" => { _ = table.get(number) }
    "set" => table.set(number, [1, 2, 3], is_record: true)
    "sort_by" => table.sort_by(number)
    "compact" => table.compact(List.filled(number, true))
    "expand" => table.expand(List.filled(number, 0), 2)
    "scatter" => table.scatter(List.filled(number, 0), 2)
    "total_by key_length" => total(List.filled(number, 0), [])
    "total_by key_word" => total([0, number], [])
    "total_by word" => total([0], [number])
    "total_by later_word" => total([0], [1, number])
    "total_by word_of_longer_key" => total([0, 1], [number])
    "match_by key_lengths" => fill(List.filled(number, 0), List.filled(number, 0), [])
    "match_by second_key_length" => fill([0, 1], List.filled(number, 0), [])
    "match_by key_word" => fill([0, number], [0, 0], [])
    "match_by second_key_word" => fill([0, 0], [0, number], [])
    "match_by word" => fill([0], [0], [(number, 0)])
    "match_by later_word" => fill([0], [0], [(1, 0), (number, 1)])
    "match_by from" => fill([0], [0], [(1, number)])
    else => panic("there's no such call")
  }
}
