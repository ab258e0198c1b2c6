// The declared order of field importance, and the rank that it gives an entry.

part proofs/importance

import ./entries { Conditions, Field }
import ./meaning { are_tied, has_condition, is_complete_order, outranks }

const field_count = 7

// Every field, with the most important first.
pub type Importance { pub readonly fields: List<Field> } where fields.size == field_count
  claim is_complete_order(@fields)

// Returns none unless each field is listed exactly once.
pub fn Importance.of(fields: [Field]) -> Importance? {
  claim if result is some(importance) {
    importance.fields == fields
  } else {
    not is_complete_order(fields)
  }

  if fields.size != field_count or not Field.all.all(field => fields.has(field)) { return none }
  Importance { fields: copy fields }
}

// Reads the fields that are named as a binary number, so one field outweighs all that follow it.
pub fn Importance.rank(self, conditions: Conditions) -> Int {
  claim result == @rank_of(conditions)

  var rank = 0
  for place in 0..field_count {
    rank = rank * 2 + (if conditions.names(@fields[place]) { 1 } else { 0 })
  }

  rank
}

pub spec fn Importance.rank_of(self, conditions: Conditions) -> Int {
  opaque
  leading_rank(@fields, field_count, conditions)
}

// Ranks compare just as the declared order says that their entries do.
pub proof fn ranks_follow_the_order(importance: Importance, a: Conditions, b: Conditions) {
  claim (importance.rank_of(a) > importance.rank_of(b)) == outranks(importance.fields, a, b)
  claim (importance.rank_of(a) == importance.rank_of(b)) == are_tied(a, b)

  first_difference_decides(importance.fields, field_count, a, b)
}

// The most important field that just one of two entries names decides between them.
pub proof fn more_important_field_wins(
  importance: Importance,
  a: Conditions,
  b: Conditions,
  place: Int,
) {
  require 0 <= place < field_count
  require every earlier in 0..place {
    has_condition(a, importance.fields[earlier]) == has_condition(b, importance.fields[earlier])
  }

  require has_condition(a, importance.fields[place])
    and not has_condition(b, importance.fields[place])
  claim importance.rank(a) > importance.rank(b)
}

pub proof fn same_fields_tie(importance: Importance, a: Conditions, b: Conditions) {
  require every field in importance.fields { has_condition(a, field) == has_condition(b, field) }
  claim importance.rank(a) == importance.rank(b)
}
