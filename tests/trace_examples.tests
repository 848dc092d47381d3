// Worked examples of tables that hold very different records, and leave the same trace. The general
// properties are in traces.tests.

import oblivious { Fill, Recorder, Table, Total }
import ./support/lists { up_to }
import ./support/tables { Plain, Record, Slots, contents, largest, observed_table_of }

// Places five records in 100 slots, checks the answers, and then expands the table.
fn trace_of_late_records(booked: Size, answers: [(Bool, Int)]) -> Recorder {
  slots: Plain = List.filled_by(100, at => if at < booked { [u64(at), 1] } else { none })
  var table = observed_table_of<Recorder, 2>(slots)
  for late in 0..5 { expect (reveal table.place([u64(late), 2])) == answers[late] }
  expect reveal table.count() == 100
  table.expand(List.filled_by(100, at => 2 * at), 200)
  table.observer
}

test "placing five records in 100 slots doesn't show how many were booked" {
  full = (false, 100)
  traces = [
    trace_of_late_records(97, [(true, 97), (true, 98), (true, 99), full, full]),
    trace_of_late_records(98, [(true, 98), (true, 99), full, full, full]),
    trace_of_late_records(100, [full; 5]),
  ]

  expect traces.all(other => other.first_difference(traces[0]) is none)
}

// Cuts those who qualify to four slots, as README.md advises, and checks what's left and the count.
fn trace_of_shortlist(limit: u64, shortlist: Slots<1>, count: Int) -> Recorder {
  incomes: List<u64> = [52, 18, 64, 29, 90, 11, 75, 41]
  var table = observed_table_of<Recorder, 1>(incomes.map(income => some([income])))
  table.compact(incomes.map(income => income <= limit))
  expect reveal table.count() == count
  table.truncate(4)
  expect contents(edit table) == shortlist
  table.observer
}

test "counting and then truncating doesn't show whether all the records fit" {
  fitting = trace_of_shortlist(30, [[18], [29], [11], none], count: 3)
  too_many = trace_of_shortlist(60, [[52], [18], [29], [11]], count: 5)
  expect fitting.first_difference(too_many) is none
}

// The size stays the same either way, so nothing public tells the two tables apart.
test "a later expansion doesn't show whether a spread was refused" {
  var accepted = observed_table_of<Recorder, 1>([[1], [2]])
  accepted.compact([true, true])
  var refused = copy accepted
  if each(false, true) {
    accepted.expand([0, 1], 2)
    expect refused.expand([0, 0], 2) fails :bad_destinations
  } else {
    accepted.scatter([0, 1], 2)
    expect refused.scatter([0, 0], 2) fails :bad_destinations
  }

  accepted.expand([0, 1], 2)
  refused.expand([0, 1], 2)
  expect refused.observer.first_difference(accepted.observer) is none
}

// Returns each table's trace.
fn traces_of_means_test(slot_at: fn(u64) -> Record?) -> (Recorder, Recorder) {
  var table = observed_table_of<Recorder, 2>(List.filled_by(1000, at => slot_at(u64(at))))
  var second = observed_table_of<Recorder, 2>(List.filled_by(3001, at => slot_at(u64(1000 + at))))
  _ = table.match_by([0], edit second, [0], [Fill { word: 1, from: 1, way: :sum }])
  table.expand(up_to(1000), 1000)
  table.total_by([0], [Total { word: 1, way: :sum }])
  table.expand(up_to(1000), 1000)
  (table.observer, second.observer)
}

test "no trace shows which keys are equal, or whether a sum overflowed" {
  padding = traces_of_means_test(_ => none)
  for other in [traces_of_means_test(_ => [7, largest]), traces_of_means_test(at => [at, 1])] {
    expect other.0.first_difference(padding.0) is none
    expect other.1.first_difference(padding.1) is none
  }
}

// Books the three who qualify and earn most, and then a late applicant. Checks the slots that they
// get, and returns the trace.
fn trace_of_booking(incomes: [u64], late_slot: Int, booked: Plain) -> Recorder {
  var table = Table<2, Recorder>()
  for position, income in incomes { table.push([u64(101 + position), income]) }
  table.compact(incomes.map(income => income <= 30))
  table.sort_by(1, :descending)
  table.truncate(3)
  table.scatter([4, 0, 2], 5)
  expect (reveal table.place([200, 1])) == (true, late_slot)

  recorded = table.observer
  expect contents(edit table) == booked
  recorded
}

test "booking appointments doesn't show whether anyone qualified" {
  several =
    trace_of_booking([52, 18, 30, 18, 29], 1, [[105, 29], [200, 1], [102, 18], none, [103, 30]])
  nobody = trace_of_booking([52, 64, 90, 75, 41], 0, [[200, 1], none, none, none, none])
  expect several.first_difference(nobody) is none
  expect several.accesses.size == 2040
}
