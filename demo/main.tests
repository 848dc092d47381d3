fn ids(incomes: [u64]) -> List<u64?> {
  var table = shortlist(incomes), found = List<u64?>()
  for position in 0..table.size {
    (is_record, record) = reveal table.get(position)
    found.push(if is_record { record[id_word] } else { none })
  }

  found
}

test "the shortlist has the neediest who qualify, and is always the same length" {
  expect ids([52_000, 18_500, 30_000, 0, 18_500, 29_000, 31_000]) == [104, 102, 105, 106]
  expect ids([30_001, 30_000]) == [102, none, none, none]
  expect ids([]) == [none, none, none, none]
}

test "the storage can't tell who qualified" (incomes: List<u16>) {
  mixed = shortlist(incomes.map(income => u64(income)))
  nobody = shortlist(incomes.map(_ => income_limit + u64(1)))
  expect mixed.observer.first_difference(nobody.observer) is none
}
