// What the network's steps do with each pair of slots. A rule is a type, so that each one gets its
// own copy of the loops.

pub trait Rule {
  // Whether slots are ordered by their first word, before their tag.
  const has_key: Bool = false

  // Whether slots are swapped as their tags say, and not compared.
  const is_routing: Bool = false
}

// Orders slots by their first word and then by their tag. Both have to be below 2^63, so that the
// sign of a difference says which is larger.
pub data ByKey {}

pub ByKey is Rule { has_key = true }

// Orders slots by their tags, which have to be below 2^63. Slots that tie have to be identical.
pub data ByTag {}

pub ByTag is Rule {}

// Swaps two slots that are 2^k apart if either one's route has bit k.
pub data ByRoute {}

pub ByRoute is Rule { is_routing = true }
