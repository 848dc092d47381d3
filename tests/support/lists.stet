// This isn't a .tests file, so that the scripts' programs can import it too.

// Returns 0, 1, 2 and so on, below `end`. As destinations, they leave each record where it is.
pub fn up_to(end: Size) -> List<Int> { List.filled_by(end, at => Int(at)) }
