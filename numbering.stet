// Numbers one airport's carriers, terminals and routes, so that conditions become regions.

part proofs/numbering

import time { Date, epoch_day }
import ./atlas { Atlas }
import ./core/axes { Axis }
import ./core/regions { Point, Region, Span }
import ./entries {
  Airport, Code, Conditions, DateRange, Field, FlightRange, RouteConditions, all_dates, all_flights,
}
import ./meaning { Hub, Leg, Trip }
import ./problems { End, RouteFault }
import ./proofs/codes { unused_code }
import ./routes { RouteAxis }

// Carriers that no entry names all get the same answers, so they share the number after the last.
pub type Numbering { terminals: List<Code>, carriers: Map<Code, Size>, routes: RouteAxis }
  where not terminals.is_empty()
  claim every at, terminal in @terminals { @terminals.find(terminal) == at }
  claim every code: Code {
    @terminals.has(code) == @routes.hub.airport.terminals.has(code)
  }
  claim every _, number in @carriers { number < @carriers.size }
  claim every at, carrier in @carriers.entry_list() { carrier.value == at }

pub type BadCondition = terminal(Text) | route(End, RouteFault)

pub table axis_of(field: Field) -> Axis {
  :inbound_carrier                              => axes.inbound_carrier
  :outbound_carrier                             => axes.outbound_carrier
  :inbound_terminal                             => axes.inbound_terminal
  :outbound_terminal                            => axes.outbound_terminal
  :inbound_flight                               => axes.inbound_flight
  :outbound_flight                              => axes.outbound_flight
  :date                                         => axes.date
  :origin or :origin_country or :inbound_status => axes.origin
  :destination or :destination_country or :outbound_status => axes.destination
}

// The conditions have to include all of the airport's entries.
pub fn Numbering.new(
  atlas: Frozen<Atlas>,
  airport: Airport,
  conditions: [Conditions],
) -> Numbering {
  require not airport.terminals.is_empty()
  proved require atlas.listed.has(airport)
  claim result.hub() == Hub { airport, listed: atlas.listed }
  claim every each in conditions { result.knows_carriers(each) }

  var carriers = Map<Code, Size>()
  for each in conditions {
    if each.inbound.carrier is some(code) { _ = carriers.get_or_insert(code, carriers.size) }
    if each.outbound.carrier is some(code) { _ = carriers.get_or_insert(code, carriers.size) }
  }

  // A repeat would get a number that no entry could cover.
  var distinct = airport.terminals.sorted()
  distinct.dedup()
  Numbering { terminals: distinct, carriers, routes: RouteAxis.new(atlas, airport) }
}

pub spec fn Numbering.hub(self) -> Hub { @routes.hub }

pub spec fn Numbering.knows_carriers(self, conditions: Conditions) -> Bool {
  (if conditions.inbound.carrier is some(code) { @carriers.has(code) })
    and if conditions.outbound.carrier is some(code) { @carriers.has(code) }
}

pub spec fn Numbering.point(self, trip: Trip) -> Point {
  opaque

  var point: Point = [0; axes.count]
  point[axes.inbound_carrier] = @carriers.get(trip.inbound.carrier) else @carriers.size
  point[axes.outbound_carrier] = @carriers.get(trip.outbound.carrier) else @carriers.size
  point[axes.inbound_terminal] = @terminals.find(trip.inbound.terminal) else @terminals.size
  point[axes.outbound_terminal] = @terminals.find(trip.outbound.terminal) else @terminals.size
  point[axes.inbound_flight] = trip.inbound.number
  point[axes.outbound_flight] = trip.outbound.number
  point[axes.date] = trip.date.day_number()
  point[axes.origin] = @routes.number(trip.inbound.route)
  point[axes.destination] = @routes.number(trip.outbound.route)
  point
}

// Whether the trip is at this airport, matches the conditions, and is numbered as this point.
pub spec fn Numbering.places(self, trip: Trip, conditions: Conditions, point: Point) -> Bool {
  trip.can_exist(@hub()) and trip.matches(conditions) and @point(trip) == point
}

pub fn Numbering.region(self, conditions: Conditions) -> Region fails BadCondition {
  claim succeeds == @hub().allows(conditions)

  // The region has the point of each trip that matches, and no other points.
  claim every trip: Trip {
    if succeeds and trip.can_exist(@hub()) and trip.matches(conditions) { result.has(@point(trip)) }
  }

  claim every point: Point {
    if succeeds and result.has(point) {
      any trip: Trip { @places(trip, conditions, point) }
    }
  }

  // Trips only share a point if no entry can tell them apart.
  claim every trip: Trip {
    if succeeds
        and @knows_carriers(conditions)
        and trip.can_exist(@hub())
        and result.has(@point(trip)) {
      trip.matches(conditions)
    }
  }

  var spans = [Span { first: 0, last: 0 }; axes.count]
  spans[axes.inbound_carrier] = @carrier_span(conditions.inbound.carrier)
  spans[axes.outbound_carrier] = @carrier_span(conditions.outbound.carrier)
  spans[axes.inbound_terminal] = @terminal_span(conditions.inbound.terminal)
  spans[axes.outbound_terminal] = @terminal_span(conditions.outbound.terminal)
  spans[axes.inbound_flight] = flight_span(conditions.inbound.numbers else all_flights)
  spans[axes.outbound_flight] = flight_span(conditions.outbound.numbers else all_flights)
  spans[axes.date] = date_span(conditions.dates else all_dates)
  spans[axes.origin] = @route_span(:origin, conditions.inbound.route)
  spans[axes.destination] = @route_span(:destination, conditions.outbound.route)
  region = Region { spans }

  prove every point: Point {
    if region.has(point) {
      any trip: Trip { @places(trip, conditions, point) }
    }
  } by {
    point_is_a_trip(self, region, conditions, point)
  }

  region
}

// Returns the region of all the airport's connections.
pub fn Numbering.whole(self) -> Region {
  @region(Conditions {}) catch _ { panic("nothing was named") }
}

// Returns what a number on a field's axis stands for, or none for a country or a status in a book
// without countries.
pub fn Numbering.value(self, field: Field, number: Int) -> Text? {
  proved require any trip: Trip {
    trip.can_exist(@hub()) and @point(trip)[axis_of(field)] == number
  }

  claim never panics

  match field {
    :inbound_carrier | :outbound_carrier => {
      for code, given in @carriers {
        if given == number { return code }
      }

      "(one that no entry names)"
    }
    :inbound_terminal | :outbound_terminal => @terminals[number]
    :inbound_flight | :outbound_flight => "{number}"
    :date => "{Date.from_day_number(number)}"
    :origin | :destination => @routes.airport_text(number)
    :origin_country | :destination_country => @routes.country_text(number)
    :inbound_status | :outbound_status => @routes.status_text(number)
  }
}

fn Numbering.carrier_span(self, carrier: Code?) -> Span {
  code = carrier else return Span { first: 0, last: @carriers.size }
  number = @carriers.get(code) else @carriers.size
  Span { first: number, last: number }
}

fn Numbering.terminal_span(self, terminal: Code?) -> Span fails BadCondition {
  code = terminal else return Span { first: 0, last: @terminals.size - 1 }
  number = @terminals.find(code) else fail :terminal(code)
  Span { first: number, last: number }
}

fn Numbering.route_span(self, end: End, conditions: RouteConditions) -> Span fails BadCondition {
  @routes.span(conditions) catch fault { fail :route(end, fault) }
}

fn flight_span(range: FlightRange) -> Span { Span { first: range.first, last: range.last } }

fn date_span(range: DateRange) -> Span {
  Span { first: range.first.day_number(), last: range.last.day_number() }
}
