const first = Access { kind: :read, array: :table, index: 0 }

fn recorded(accesses: [Access]) -> Recorder {
  var recorder = Recorder.new()
  for access in accesses { recorder.observe(access) }
  recorder
}

test "a recorder keeps every access in order" (accesses: List<Access>) {
  expect recorded(accesses).accesses == accesses
  expect recorded(accesses).first_difference(recorded(accesses)) is none
}

test "traces differ by an access's kind, array or index" {
  other = each(
    Access { ..first, kind: :write },
    Access { ..first, array: :scratch },
    Access { ..first, index: 1 },
  )

  expect recorded([first, first, first]).first_difference(recorded([first, other, other])) == 1
}

test "a trace that stops early differs where it ends" {
  expect recorded([first]).first_difference(recorded([first, first])) == 1
  expect recorded([first]).first_difference(recorded([])) == 0
}
