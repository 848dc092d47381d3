// What someone who watches the storage would see. Nothing here is marked `secret`, so the compiler
// rejects any access whose kind or index depends on private data.

pub type AccessKind = read | write

// `table` holds a table's own slots, and `scratch` a call's temporary ones. `argument` is a list of
// marks or destinations, which the caller passed or the call worked out. `second_table` holds the
// slots that a table is being matched against.
pub type Array = table | scratch | argument | second_table

// In `argument` the index counts items. In the other arrays it counts rows of 64 bytes.
pub data Access { kind: AccessKind, array: Array, index: Int }

// Is told of each array access that a table makes, in order.
pub trait Observer: Owned {
  // If this is false, a table needn't work out its accesses or report them.
  const is_watching: Bool = true

  new() -> Self
  observe(edit self, access: Access)
}

// The default observer, which compiles to nothing.
pub data Unobserved {}

pub Unobserved is Observer {
  is_watching = false

  fn new() -> Unobserved { Unobserved {} }
  inline fn observe(edit self, _access: Access) {}
}

// Keeps every access, so that traces can be compared.
pub data Recorder { accesses: List<Access> = [] }

pub Recorder is Observer {
  fn new() -> Recorder { Recorder {} }
  fn observe(edit self, access: Access) { @accesses.push(access) }
}

// Returns how many accesses two traces share before they differ, or none if they're identical.
pub fn Recorder.first_difference(self, other: Recorder) -> Int? {
  claim (result is none) == (@accesses == other.accesses)
  claim if result is some(at) {
    @accesses[..at] == other.accesses[..at] and @accesses.get(at) != other.accesses.get(at)
  }

  shorter = min(@accesses.size, other.accesses.size)
  for at in 0..shorter {
    if @accesses[at] != other.accesses[at] { return at }
  }

  if @accesses.size == other.accesses.size { none } else { shorter }
}
