// Why every point in a region stands for a real trip.

part of numbering

spec fn Numbering.carrier_at(self, number: Int) -> Code {
  opaque

  require 0 <= number <= @carriers.size
  claim (@carriers.get(result) else @carriers.size) == number

  if number < @carriers.size {
    @carriers.entry_list()[number].key
  } else {
    unused_code(@carriers.keys())
  }
}

spec fn Numbering.is_on_axes(self, point: Point) -> Bool {
  0 <= point[0] <= @carriers.size
    and 0 <= point[1] <= @carriers.size
    and 0 <= point[2] < @terminals.size
    and 0 <= point[3] < @terminals.size
    and 1 <= point[4] <= 9999
    and 1 <= point[5] <= 9999
    and epoch_day(all_dates.first) <= point[6] <= epoch_day(all_dates.last)
    and @routes.has(point[7])
    and @routes.has(point[8])
}

// Many carriers can share a point, so this prefers the ones that the conditions name.
spec fn Numbering.trip_at(self, point: Point, conditions: Conditions) -> Trip {
  require @is_on_axes(point)
  claim epoch_day(result.date) == point[6]

  time.date_round_trip_from_day(point[6])
  Trip {
    inbound: Leg {
      carrier: conditions.inbound.carrier else @carrier_at(point[0]),
      terminal: @terminals[point[2]],
      number: point[4],
      route: @routes.route_at(point[7]),
    },
    outbound: Leg {
      carrier: conditions.outbound.carrier else @carrier_at(point[1]),
      terminal: @terminals[point[3]],
      number: point[5],
      route: @routes.route_at(point[8]),
    },
    date: Date.from_day_number(point[6]),
  }
}
