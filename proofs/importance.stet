// Why reading the named fields as a binary number follows the declared order.

part of importance

// The rank by just the first few fields.
spec fn leading_rank(fields: [Field], count: Int, conditions: Conditions) -> Int {
  if not 0 < count <= fields.size { return 0 }
  2 * leading_rank(fields, count - 1, conditions)
    + (if has_condition(conditions, fields[count - 1]) { 1 } else { 0 })
}

proof fn first_difference_decides(fields: [Field], count: Int, a: Conditions, b: Conditions) {
  require 0 <= count <= fields.size

  spec lead = leading_rank(fields, count, a) - leading_rank(fields, count, b)
  claim (lead > 0) == outranks(fields[..count], a, b)
  claim (lead == 0) == every place in 0..count {
    has_condition(a, fields[place]) == has_condition(b, fields[place])
  }

  if count > 0 { first_difference_decides(fields, count - 1, a, b) }
}
