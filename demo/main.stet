// A benefits portal picks the applicants who qualify and ranks them by need. It does that for two
// very different weeks, and shows that the storage saw the same thing both times.

import oblivious { Recorder, Table }

const income_limit = 30_000

// The shortlist always has this many slots, so its length doesn't show how many qualified.
const shortlist_size = 4

// Which word of a record holds what.
const id_word = 0
const income_word = 1

type Applications = Table<2, Recorder>

// Applicants are numbered from 101.
fn shortlist(incomes: [u64]) -> Applications {
  var table = Applications()
  for position, income in incomes { table.push([u64(101 + position), income]) }

  // The table gives back secrets, which the compiler won't let this code branch on.
  var qualifies: secret List<Bool> = []
  for position in 0..table.size {
    (_, record) = table.get(position)
    qualifies.push(record[income_word] <= income_limit)
  }

  table.compact(qualifies)
  table.sort_by(income_word)

  // If too many qualify, this keeps those with the lowest incomes. `pad_to` alone would refuse.
  table.truncate(shortlist_size)
  table.pad_to(shortlist_size)
  table
}

// Only someone who may know the result should see this, since it reveals the slots.
fn print_shortlist(title: Str, edit table: Applications) {
  Console.print(title)
  for position in 0..table.size {
    (is_record, record) = reveal table.get(position)
    if is_record {
      Console.print("  applicant {record[id_word]}, income {record[income_word]}")
    } else {
      Console.print("  (padding)")
    }
  }
}

fn main() {
  var first = shortlist([52_000, 18_500, 30_000, 0, 18_500, 29_000, 31_000])
  var second = shortlist([64_000, 48_000, 90_000, 75_000, 41_000, 22_000, 58_000])
  print_shortlist("First week:", edit first)
  print_shortlist("Second week:", edit second)

  if first.observer.first_difference(second.observer) is some(at) {
    Console.print("The traces differ at access {at}.")
  } else {
    Console.print("Both weeks made the same {first.observer.accesses.size} reads and writes.")
  }
}
