// Generates slots, and the arguments of calls, from a seed.

import oblivious { Fill, Total, Way }
import random
import ./lists { up_to }
import ./tables { Plain, Slots, largest }

const awkward: [u64; 6] = [0, 1, (1 << 63) - 1, 1 << 63, largest - 1, largest]

// Returns slots with many ties, and with the values that are likeliest to be confused with padding.
// The seed also picks how much padding there is, from none to all.
pub fn sample_of<words>(size: Size, seed: Int) -> Slots<words> {
  var rng = random.new(seed), slots = Slots<words>()
  padding_share = rng.below(5)
  for _ in 0..size {
    var record: [u64; words] = [0; words]
    for word in 0..words {
      record[word] = if rng.below(2) == 0 { awkward[rng.below(6)] } else { u64(rng.below(size)) }
    }

    slots.push(if rng.below(4) < padding_share { none } else { record })
  }

  slots
}

pub fn sample(size: Size, seed: Int) -> Plain { sample_of<2>(size, seed) }

// Returns slots with so few different values that even keys of several words repeat.
pub fn sample_with_repeats<words>(size: Size, seed: Int) -> Slots<words> {
  var slots = sample_of<words>(size, seed)
  for edit slot in slots {
    edit record = slot else continue
    for edit value in record {
      if not awkward.has(value) { value %= 3 }
    }
  }

  slots
}

// The seed also picks how many are marked, from none to all.
pub fn sample_marks(size: Size, seed: Int) -> List<Bool> {
  var rng = random.new(seed + 1)
  share = rng.below(9)
  List.filled_by(size, _ => rng.below(8) < share)
}

// Returns `count` different positions below `size`, in any order.
pub fn sample_positions(count: Size, size: Size, seed: Int) -> List<Int> {
  var rng = random.new(seed + 2), positions = up_to(size)
  rng.shuffle(edit positions)
  positions.truncate(count)
  positions
}

// The seed picks whether they increase, are shuffled or all clash. Any that don't fit are negative.
pub fn sample_destinations(count: Size, size: Size, seed: Int) -> List<Int> {
  if seed % 3 == 2 { return List.filled(count, 0) }

  var destinations = sample_positions(min(count, size), size, seed)
  if seed % 3 == 0 { destinations.sort() }
  destinations.grow_to(count, -1)
  destinations
}

// It may name a word more than once.
pub fn sample_key(length: Size, words: Size, edit rng: random.Rng) -> List<Int> {
  List.filled_by(length, _ => Int(rng.below(words)))
}

// Returns about two thirds of the words that aren't in the key, in any order.
pub fn sample_totals(words: Size, key: [Int], edit rng: random.Rng) -> List<Total> {
  var totals = List<Total>()
  for word in 0..words {
    if not key.has(word) and rng.below(3) > 0 {
      totals.push(Total { word, way: Way.all[rng.below(5)] })
    }
  }

  rng.shuffle(edit totals)
  totals
}

// Fills about two thirds of the words, in any order.
pub fn sample_fills(words: Size, second_words: Size, edit rng: random.Rng) -> List<Fill> {
  var fills = List<Fill>()
  for word in 0..words {
    if rng.below(3) > 0 {
      fills.push(Fill { word, from: rng.below(second_words), way: Way.all[rng.below(5)] })
    }
  }

  rng.shuffle(edit fills)
  fills
}
