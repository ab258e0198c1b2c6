// Why every point in a region stands for a real trip.

part of numbering

spec fn Numbering.carrier_at(self, number: Int) -> Code {
  opaque

  require 0 <= number <= @carriers.size
  claim (@carriers.get(result) else @carriers.size) == number

  if number < @carriers.size {
    @carriers.entry_list()[number].key
  } else {
    unused_code(@carriers.keys())
  }
}

spec fn Numbering.is_on_axes(self, point: Point) -> Bool {
  0 <= point[0] <= @carriers.size
    and 0 <= point[1] <= @carriers.size
    and 0 <= point[2] < @terminals.size
    and 0 <= point[3] < @terminals.size
    and 1 <= point[4] <= 9999
    and 1 <= point[5] <= 9999
    and epoch_day(all_dates.first) <= point[6] <= epoch_day(all_dates.last)
    and @routes.has(point[7])
    and @routes.has(point[8])
}

// Many carriers can share a point, so this prefers the ones that the conditions name.
spec fn Numbering.trip_at(self, point: Point, conditions: Conditions) -> Trip {
  require @is_on_axes(point)
  claim epoch_day(result.date) == point[6]

  time.date_round_trip_from_day(point[6])
  Trip {
    inbound: Leg {
      carrier: conditions.inbound.carrier else @carrier_at(point[0]),
      terminal: @terminals[point[2]],
      number: point[4],
      route: @routes.route_at(point[7]),
    },
    outbound: Leg {
      carrier: conditions.outbound.carrier else @carrier_at(point[1]),
      terminal: @terminals[point[3]],
      number: point[5],
      route: @routes.route_at(point[8]),
    },
    date: Date.from_day_number(point[6]),
  }
}

pub proof fn a_default_is_allowed(numbering: Numbering) {
  claim numbering.hub().allows(Conditions {})

  routes.some_route_can_exist(numbering.routes)
}

spec fn Numbering.has_spans_for(self, region: Region, conditions: Conditions) -> Bool {
  opaque
  region.spans[0] == @carrier_span(conditions.inbound.carrier)
    and region.spans[1] == @carrier_span(conditions.outbound.carrier)
    and @terminal_span(conditions.inbound.terminal) returns inbound
    and region.spans[2] == inbound
    and @terminal_span(conditions.outbound.terminal) returns outbound
    and region.spans[3] == outbound
    and region.spans[4] == flight_span(conditions.inbound.numbers else all_flights)
    and region.spans[5] == flight_span(conditions.outbound.numbers else all_flights)
    and region.spans[6] == date_span(conditions.dates else all_dates)
    and @routes.is_span_for(region.spans[7], conditions.inbound.route)
    and @routes.is_span_for(region.spans[8], conditions.outbound.route)
}

proof fn point_is_a_trip(
  numbering: Numbering,
  region: Region,
  conditions: Conditions,
  point: Point,
) {
  require numbering.has_spans_for(region, conditions), region.has(point)
  claim any trip: Trip { numbering.places(trip, conditions, point) }

  found = numbering.trip_at(point, conditions)
  prove found.can_exist(numbering.hub())

  // Each route has a number in its span, and only routes that match do.
  prove found.inbound.route.matches(conditions.inbound.route)
    and found.outbound.route.matches(conditions.outbound.route)
}

// A listed airport settles its route's number, even in a book that has no countries.
pub proof fn alike_trips_share_a_point(numbering: Numbering, a: Trip, b: Trip) {
  require are_alike(a.inbound, b.inbound, numbering.hub())
  require are_alike(a.outbound, b.outbound, numbering.hub()), a.date == b.date
  claim numbering.point(a) == numbering.point(b)
}

pub spec fn are_alike(a: Leg, b: Leg, hub: Hub) -> Bool {
  Leg { ..a, route: b.route } == b
    and a.route.airport == b.route.airport
    and meaning.is_listed(hub.listed, a.route.airport)
}
