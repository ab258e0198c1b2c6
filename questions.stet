// A question as a host asks it, and the connection that it's about once its details are checked.

import time { Date }
import ./entries { Code, Day, FlightNumber }
import ./meaning { Leg, Listing, Trip }
import ./problems { Detail, LookupError }

// A detail that's none isn't known yet.
pub data Flight { carrier: Code? = none, number: FlightNumber? = none, terminal: Code? = none }

// The date is the day on which the inbound flight arrives, in the airport's local time. That flight
// comes from the origin, and the outbound flight goes to the destination.
pub data Connection {
  airport: Code,
  inbound: Flight = Flight {},
  outbound: Flight = Flight {},
  date: Day? = none,
  origin: Code? = none,
  destination: Code? = none,
}

// Whether the connection could turn out to be this trip, once its missing details are filled in.
pub spec fn Connection.could_be(self, trip: Trip, listing: Listing) -> Bool {
  trip.can_exist(listing.hub)
    and @inbound.could_be(trip.inbound)
    and @outbound.could_be(trip.outbound)
    and (@date is none or @date == trip.date)
    and (@origin is none or @origin == trip.inbound.route.airport)
    and (@destination is none or @destination == trip.outbound.route.airport)
}

spec fn Flight.could_be(self, leg: Leg) -> Bool {
  (@carrier is none or @carrier == leg.carrier)
    and (@number is none or @number == leg.number)
    and (@terminal is none or @terminal == leg.terminal)
}

// A connection whose details may be malformed. Its types accept any value, even bytes that aren't
// UTF-8, because a value that broke its type would stop the call without saying which detail it
// was.
pub data Question {
  airport: List<u8>,
  inbound: RawFlight = RawFlight {},
  outbound: RawFlight = RawFlight {},
  date: RawDate? = none,
  origin: List<u8>? = none,
  destination: List<u8>? = none,
}

pub data RawFlight { carrier: List<u8>? = none, number: Int? = none, terminal: List<u8>? = none }
pub data RawDate { year: Int, month: Int, day: Int }

// Whether the question gives just this connection's details, each in its own place.
pub spec fn Question.spells(self, connection: Connection) -> Bool {
  spells_code(@airport, connection.airport)
    and spells_code(@origin, connection.origin)
    and spells_code(@destination, connection.destination)
    and @inbound.spells(connection.inbound)
    and @outbound.spells(connection.outbound)
    and match connection.date {
      some(date) => @date == RawDate { year: date.year, month: date.month, day: date.day }
      none => @date is none
    }
}

spec fn RawFlight.spells(self, flight: Flight) -> Bool {
  spells_code(@carrier, flight.carrier)
    and spells_code(@terminal, flight.terminal)
    and if flight.number is some(number) { @number == number } else { @number is none }
}

spec fn spells_code(raw: List<u8>?, code: Code?) -> Bool {
  if code is some(text) { raw is some(bytes) and bytes == text.bytes } else { raw is none }
}

pub spec fn Question.is_malformed(self, detail: Detail) -> Bool {
  match detail {
    :airport => is_bad_code(@airport)
    :inbound_carrier => is_bad_code(@inbound.carrier)
    :outbound_carrier => is_bad_code(@outbound.carrier)
    :inbound_terminal => is_bad_code(@inbound.terminal)
    :outbound_terminal => is_bad_code(@outbound.terminal)
    :inbound_flight => @inbound.number is some(number) and not 1 <= number <= 9999
    :outbound_flight => @outbound.number is some(number) and not 1 <= number <= 9999
    :date => @date is some(date)
      and (not 1000 <= date.year <= 9999 or Date.of(date.year, date.month, date.day) is none)
    :origin => is_bad_code(@origin)
    :destination => is_bad_code(@destination)
  }
}

spec fn is_bad_code(raw: List<u8>?) -> Bool { raw is some(bytes) and code_of(bytes) is none }

pub fn Question.connection(self) -> Connection fails LookupError {
  claim if succeeds {
    @spells(result) and every detail: Detail { not @is_malformed(detail) }
  }

  claim if fails { fails :malformed(detail) and @is_malformed(detail) }

  Connection {
    airport: code_of(@airport) else fail :malformed(:airport),
    inbound: Flight {
      carrier: checked_code(@inbound.carrier, :inbound_carrier),
      number: checked_number(@inbound.number, :inbound_flight),
      terminal: checked_code(@inbound.terminal, :inbound_terminal),
    },
    outbound: Flight {
      carrier: checked_code(@outbound.carrier, :outbound_carrier),
      number: checked_number(@outbound.number, :outbound_flight),
      terminal: checked_code(@outbound.terminal, :outbound_terminal),
    },
    date: checked_date(@date),
    origin: checked_code(@origin, :origin),
    destination: checked_code(@destination, :destination),
  }
}

fn code_of(bytes: [u8]) -> Code? { Code.of(try bytes.utf8()) }

fn checked_code(raw: List<u8>?, detail: Detail) -> Code? fails LookupError {
  code_of(try raw) else fail :malformed(detail)
}

fn checked_number(raw: Int?, detail: Detail) -> FlightNumber? fails LookupError {
  FlightNumber.of(try raw) else fail :malformed(detail)
}

fn checked_date(raw: RawDate?) -> Day? fails LookupError {
  RawDate { year, month, day } = try raw
  date = Date.of(year, month, day) else fail :malformed(:date)
  Day.of(date) else fail :malformed(:date)
}
