// Why every point in a region stands for a real trip.

part of numbering

spec fn numeric_code(n: Int) -> Code {
  require 0 <= n <= 1 << 48
  claim result.parse_digits(10) == n

  number_reads_back(n, 0)
  decimal(n)
}

// However many carriers the entries name, there's one that they don't.
spec fn unnamed_carrier(carriers: Map<Code, Size>) -> Code {
  opaque

  claim not carriers.has(result)

  tries = range_list(0, carriers.size + 1)
  if tries.first_where(n => not carriers.has(numeric_code(n))) is some(n) { return numeric_code(n) }

  // There were more tries than carriers, so this can't be reached.
  pigeonhole(tries, n => numeric_code(n), carriers.keys())
  "0"
}

spec fn Numbering.carrier_at(self, number: Int) -> Code {
  opaque

  require 0 <= number <= @carriers.size
  claim (@carriers.get(result) else @carriers.size) == number

  if number < @carriers.size {
    @carriers.entry_list()[number].key
  } else {
    unnamed_carrier(@carriers)
  }
}

spec fn Numbering.is_on_axes(self, point: Point) -> Bool {
  0 <= point[0] <= @carriers.size
    and 0 <= point[1] <= @carriers.size
    and 0 <= point[2] < @terminals.size
    and 0 <= point[3] < @terminals.size
    and 1 <= point[4] <= 9999
    and 1 <= point[5] <= 9999
    and epoch_day(all_dates.first) <= point[6] <= epoch_day(all_dates.last)
}

// Many carriers can share a point, so this prefers the ones that the conditions name.
spec fn Numbering.trip_at(self, point: Point, conditions: Conditions) -> Trip {
  require @is_on_axes(point)
  claim epoch_day(result.date) == point[6]

  time.date_round_trip_from_day(point[6])
  Trip {
    inbound: Leg {
      carrier: conditions.inbound.carrier else @carrier_at(point[0]),
      terminal: @terminals[point[2]],
      number: point[4],
    },
    outbound: Leg {
      carrier: conditions.outbound.carrier else @carrier_at(point[1]),
      terminal: @terminals[point[3]],
      number: point[5],
    },
    date: Date.from_day_number(point[6]),
  }
}
