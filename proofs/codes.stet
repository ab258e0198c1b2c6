// Why there's always a carrier, an airport or a country that the tables don't name.

import ../entries { Code }

spec fn numeric_code(n: Int) -> Code {
  require 0 <= n <= 1 << 48
  claim result.parse_digits(10) == n

  number_reads_back(n, 0)
  decimal(n)
}

pub spec fn unused_code(used: [Code]) -> Code {
  opaque

  require used.size <= 1 << 48
  claim not used.has(result)

  tries = range_list(0, used.size + 1)
  if tries.first_where(n => not used.has(numeric_code(n))) is some(n) { return numeric_code(n) }

  // There were more tries than codes, so this can't be reached.
  pigeonhole(tries, n => numeric_code(n), used)
  "0"
}
