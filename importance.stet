// The declared order of field importance, and the rank that it gives an entry.

part proofs/importance

import ./entries { Conditions, Field }
import ./meaning { are_tied, has_condition, is_ranked, is_valid_order, outranks }

// An order may leave out the fields that are about the route.
const required_fields: List<Field> = [
  :inbound_carrier,
  :outbound_carrier,
  :inbound_terminal,
  :outbound_terminal,
  :inbound_flight,
  :outbound_flight,
  :date,
]

// The most important field is first.
pub type Importance { pub readonly fields: List<Field> } where fields.size <= Field.all.size
  claim is_valid_order(@fields)

// Returns none if a field is repeated, or a required one is missing.
pub fn Importance.of(fields: [Field]) -> Importance? {
  claim if result is some(importance) {
    importance.fields == fields
  } else {
    not is_valid_order(fields)
  }

  for at, field in fields {
    if fields[..at].has(field) { return none }
  }

  if not required_fields.all(field => fields.has(field)) { return none }
  proof pigeonhole_in_range(fields, field => Int(field), 0, Field.all.size)
  Importance { fields: copy fields }
}

// Reads the fields that are named as a binary number, so one field outweighs all that follow it.
pub fn Importance.rank(self, conditions: Conditions) -> Int {
  claim result == @rank_of(conditions)

  var rank = 0
  for place in 0..@fields.size {
    rank = rank * 2 + (if conditions.names(@fields[place]) { 1 } else { 0 })
  }

  rank
}

pub spec fn Importance.rank_of(self, conditions: Conditions) -> Int {
  opaque
  leading_rank(@fields, @fields.size, conditions)
}

// Ranks compare just as the declared order says that their entries do.
pub proof fn ranks_follow_the_order(importance: Importance, a: Conditions, b: Conditions) {
  claim (importance.rank_of(a) > importance.rank_of(b)) == outranks(importance.fields, a, b)
  claim if is_ranked(importance.fields, a) and is_ranked(importance.fields, b) {
    (importance.rank_of(a) == importance.rank_of(b)) == are_tied(a, b)
  }

  first_difference_decides(importance.fields, importance.fields.size, a, b)
}
