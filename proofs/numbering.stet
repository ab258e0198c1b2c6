// Why every point in a region stands for a real trip.

part of numbering

spec fn Numbering.carrier_at(self, number: Int) -> Code {
  opaque

  require 0 <= number <= @carriers.size
  claim (@carriers.get(result) else @carriers.size) == number

  if number < @carriers.size {
    @carriers.entry_list()[number].key
  } else {
    unused_code(@carriers.keys())
  }
}

spec fn Numbering.is_on_axes(self, point: Point) -> Bool {
  0 <= point[axes.inbound_carrier] <= @carriers.size
    and 0 <= point[axes.outbound_carrier] <= @carriers.size
    and 0 <= point[axes.inbound_terminal] < @terminals.size
    and 0 <= point[axes.outbound_terminal] < @terminals.size
    and 1 <= point[axes.inbound_flight] <= 9999
    and 1 <= point[axes.outbound_flight] <= 9999
    and epoch_day(all_dates.first) <= point[axes.date] <= epoch_day(all_dates.last)
    and @routes.has(point[axes.origin])
    and @routes.has(point[axes.destination])
}

// Many carriers can share a point, so this prefers the ones that the conditions name.
spec fn Numbering.trip_at(self, point: Point, conditions: Conditions) -> Trip {
  require @is_on_axes(point)
  claim epoch_day(result.date) == point[axes.date]

  time.date_round_trip_from_day(point[axes.date])
  Trip {
    inbound: Leg {
      carrier: conditions.inbound.carrier else @carrier_at(point[axes.inbound_carrier]),
      terminal: @terminals[point[axes.inbound_terminal]],
      number: point[axes.inbound_flight],
      route: @routes.route_at(point[axes.origin]),
    },
    outbound: Leg {
      carrier: conditions.outbound.carrier else @carrier_at(point[axes.outbound_carrier]),
      terminal: @terminals[point[axes.outbound_terminal]],
      number: point[axes.outbound_flight],
      route: @routes.route_at(point[axes.destination]),
    },
    date: Date.from_day_number(point[axes.date]),
  }
}

pub proof fn a_default_is_allowed(numbering: Numbering) {
  claim numbering.hub().allows(Conditions {})

  routes.some_route_can_exist(numbering.routes)
}

spec fn Numbering.has_spans_for(self, region: Region, conditions: Conditions) -> Bool {
  opaque
  region.spans[axes.inbound_carrier] == @carrier_span(conditions.inbound.carrier)
    and region.spans[axes.outbound_carrier] == @carrier_span(conditions.outbound.carrier)
    and @terminal_span(conditions.inbound.terminal) returns inbound
    and region.spans[axes.inbound_terminal] == inbound
    and @terminal_span(conditions.outbound.terminal) returns outbound
    and region.spans[axes.outbound_terminal] == outbound
    and region.spans[axes.inbound_flight]
      == flight_span(conditions.inbound.numbers else all_flights)
    and region.spans[axes.outbound_flight]
      == flight_span(conditions.outbound.numbers else all_flights)
    and region.spans[axes.date] == date_span(conditions.dates else all_dates)
    and @routes.is_span_for(region.spans[axes.origin], conditions.inbound.route)
    and @routes.is_span_for(region.spans[axes.destination], conditions.outbound.route)
}

proof fn point_is_a_trip(
  numbering: Numbering,
  region: Region,
  conditions: Conditions,
  point: Point,
) {
  require numbering.has_spans_for(region, conditions), region.has(point)
  claim any trip: Trip { numbering.places(trip, conditions, point) }

  found = numbering.trip_at(point, conditions)
  prove found.can_exist(numbering.hub())

  // Each route has a number in its span, and only routes that match do.
  prove found.inbound.route.matches(conditions.inbound.route)
    and found.outbound.route.matches(conditions.outbound.route)
}

// A listed airport settles its route's number, even in a book that has no countries.
pub proof fn alike_trips_share_a_point(numbering: Numbering, a: Trip, b: Trip) {
  require are_alike(a.inbound, b.inbound, numbering.hub())
  require are_alike(a.outbound, b.outbound, numbering.hub()), a.date == b.date
  claim numbering.point(a) == numbering.point(b)
}

pub spec fn are_alike(a: Leg, b: Leg, hub: Hub) -> Bool {
  Leg { ..a, route: b.route } == b
    and a.route.airport == b.route.airport
    and meaning.is_listed(hub.listed, a.route.airport)
}
