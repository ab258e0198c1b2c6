// Numbers one airport's carriers and terminals, so that conditions become regions. The axes are in
// the order of Field's cases.

part proofs/numbering

import time { Date, epoch_day }
import ./core/regions { Point, Region, Span }
import ./entries { Code, Conditions, DateRange, Field, FlightRange, all_dates, all_flights }
import ./meaning { Leg, Trip, names_unlisted_terminal }

// Carriers that no entry names all get the same answers, so they share the number after the last.
pub type Numbering { pub readonly terminals: List<Code>, carriers: Map<Code, Size> }
  where not terminals.is_empty()
  claim every at, terminal in @terminals { @terminals.find(terminal) == at }
  claim every _, number in @carriers { number < @carriers.size }
  claim every at, carrier in @carriers.entry_list() { carrier.value == at }

pub data UnknownTerminal { terminal: Text }

// The conditions have to include all of the airport's entries.
pub fn Numbering.new(terminals: [Code], conditions: [Conditions]) -> Numbering {
  require not terminals.is_empty()
  claim every code: Code { result.terminals.has(code) == terminals.has(code) }
  claim every each in conditions { result.knows_carriers(each) }

  var carriers = Map<Code, Size>()
  for each in conditions {
    if each.inbound.carrier is some(code) { _ = carriers.get_or_insert(code, carriers.size) }
    if each.outbound.carrier is some(code) { _ = carriers.get_or_insert(code, carriers.size) }
  }

  // A repeat would get a number that no entry could cover.
  var distinct = terminals.sorted()
  distinct.dedup()
  Numbering { terminals: distinct, carriers }
}

pub spec fn Numbering.knows_carriers(self, conditions: Conditions) -> Bool {
  (if conditions.inbound.carrier is some(code) { @carriers.has(code) })
    and if conditions.outbound.carrier is some(code) { @carriers.has(code) }
}

pub spec fn Numbering.point(self, trip: Trip) -> Point {
  opaque
  [
    @carriers.get(trip.inbound.carrier) else @carriers.size,
    @carriers.get(trip.outbound.carrier) else @carriers.size,
    @terminals.find(trip.inbound.terminal) else @terminals.size,
    @terminals.find(trip.outbound.terminal) else @terminals.size,
    trip.inbound.number,
    trip.outbound.number,
    trip.date.day_number(),
  ]
}

// Whether the trip is at this airport, matches the conditions, and is numbered as this point.
pub spec fn Numbering.places(self, trip: Trip, conditions: Conditions, point: Point) -> Bool {
  trip.is_within(@terminals) and trip.matches(conditions) and @point(trip) == point
}

pub fn Numbering.region(self, conditions: Conditions) -> Region fails UnknownTerminal {
  claim fails == names_unlisted_terminal(conditions, @terminals)

  // The region has the point of each trip that matches, and no other points.
  claim every trip: Trip {
    if succeeds and trip.is_within(@terminals) and trip.matches(conditions) {
      result.has(@point(trip))
    }
  }

  claim every point: Point {
    if succeeds and result.has(point) {
      any trip: Trip { @places(trip, conditions, point) }
    }
  }

  // Trips only share a point if no entry names their carriers.
  claim every trip: Trip {
    if succeeds and @knows_carriers(conditions) and result.has(@point(trip)) {
      trip.is_within(@terminals) and trip.matches(conditions)
    }
  }

  region = Region {
    spans: [
      @carrier_span(conditions.inbound.carrier),
      @carrier_span(conditions.outbound.carrier),
      @terminal_span(conditions.inbound.terminal),
      @terminal_span(conditions.outbound.terminal),
      flight_span(conditions.inbound.numbers else all_flights),
      flight_span(conditions.outbound.numbers else all_flights),
      date_span(conditions.dates else all_dates),
    ],
  }

  prove every point: Point {
    if region.has(point) {
      @is_on_axes(point) and @places(@trip_at(point, conditions), conditions, point)
    }
  }

  region
}

// Returns the region of all the airport's connections.
pub fn Numbering.whole(self) -> Region {
  @region(Conditions {}) catch _ { panic("no terminal was named") }
}

// Returns what a number on a field's axis stands for.
pub fn Numbering.value(self, field: Field, number: Int) -> Text {
  proved require any trip: Trip {
    trip.is_within(@terminals) and @point(trip)[Int(field)] == number
  }

  claim never panics

  match field {
    :inbound_carrier | :outbound_carrier => {
      for code, given in @carriers {
        if given == number { return code }
      }

      "(one that no entry names)"
    }
    :inbound_terminal | :outbound_terminal => @terminals[number]
    :inbound_flight | :outbound_flight => "{number}"
    :date => "{Date.from_day_number(number)}"
  }
}

fn Numbering.carrier_span(self, carrier: Code?) -> Span {
  code = carrier else return Span { first: 0, last: @carriers.size }
  number = @carriers.get(code) else @carriers.size
  Span { first: number, last: number }
}

fn Numbering.terminal_span(self, terminal: Code?) -> Span fails UnknownTerminal {
  code = terminal else return Span { first: 0, last: @terminals.size - 1 }
  number = @terminals.find(code) else fail UnknownTerminal { terminal: code }
  Span { first: number, last: number }
}

fn flight_span(range: FlightRange) -> Span { Span { first: range.first, last: range.last } }

fn date_span(range: DateRange) -> Span {
  Span { first: range.first.day_number(), last: range.last.day_number() }
}
