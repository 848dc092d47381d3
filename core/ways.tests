fn combined(way: Way, values: [u64]) -> u64 {
  var later: secret u64 = way.initial()
  for value in reverse values { later = way.combine(value, later) }
  reveal later
}

test combined {
  :first, [5, 0, 9]                 => 5
  :sum, [5, 0, 9]                   => 14
  :sum, [all_ones - 2, 1]           => 0xffff_ffff_ffff_fffe
  :sum, [all_ones, 2, 5]            => all_ones
  :sum, [0, 1 << 63, 1 << 63]       => all_ones
  :least, [all_ones, 5, 1 << 63]    => 5
  :least, [all_ones]                => all_ones
  :greatest, [5, all_ones, 1 << 63] => all_ones
  :greatest, [0]                    => 0
  :count, [5, 0, all_ones]          => 3
}
