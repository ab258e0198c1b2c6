// The declared order of field importance, and the rank that it gives an entry.

import ./entries { Conditions, Field }

const field_count = 7

// Every field, with the most important first.
pub type Importance { pub readonly fields: List<Field> } where fields.size == field_count

// Returns none unless each field is listed exactly once.
pub fn Importance.of(fields: [Field]) -> Importance? {
  if fields.size != field_count or not Field.all.all(field => fields.has(field)) { return none }
  Importance { fields: copy fields }
}

// Reads the fields that are named as a binary number, so one field outweighs all that follow it.
pub fn Importance.rank(self, conditions: Conditions) -> Int {
  var rank = 0
  for place in 0..field_count {
    rank = rank * 2 + (if conditions.names(@fields[place]) { 1 } else { 0 })
  }

  rank
}

// The most important field that just one of two entries names decides between them.
pub proof fn more_important_field_wins(
  importance: Importance,
  a: Conditions,
  b: Conditions,
  place: Int,
) {
  require 0 <= place < field_count
  require every earlier in 0..place {
    a.names(importance.fields[earlier]) == b.names(importance.fields[earlier])
  }

  require a.names(importance.fields[place]) and not b.names(importance.fields[place])
  claim importance.rank(a) > importance.rank(b)
}

pub proof fn same_fields_tie(importance: Importance, a: Conditions, b: Conditions) {
  require every field in importance.fields { a.names(field) == b.names(field) }
  claim importance.rank(a) == importance.rank(b)
}
