// Finds the minimum time that a passenger needs to connect between two flights.

import time { Date }
import ./compile { CompiledAirport }
import ./core/regions { Region }
import ./core/rules { Rule }
import ./entries {
  Airport, Code, Conditions, DateRange, Entry, Field, FlightConditions, FlightNumber, FlightRange,
}
import ./importance { Importance }
import ./problems { LoadError, LookupError }

// A detail that's none isn't known yet.
pub data Flight { carrier: Code? = none, number: FlightNumber? = none, terminal: Code? = none }

// The date is the day on which the inbound flight arrives, in the airport's local time.
pub data Connection {
  airport: Code,
  inbound: Flight = Flight {},
  outbound: Flight = Flight {},
  date: Date? = none,
}

// An entry's id, and the minutes that it requires.
pub data Ruling { entry: Text, minutes: Int }

pub type Requirement =
  // One entry governs, whatever any missing details turn out to be.
  | exact(Ruling)
  // Several entries could govern. These two do for some choice of the missing details.
  | between(shortest: Ruling, longest: Ruling)

// A book never changes once it's loaded, so any number of threads can read it at once.
pub type Book { airports: Map<Code, CompiledAirport> }

// `order` lists every field, with the most important first.
pub fn Book.new(order: [Field], airports: [Airport], all: [Entry]) -> Book fails LoadError {
  importance = Importance.of(order) else fail :bad_importance
  Book { airports: compile.compile(importance, airports, all) }
}

export fn Book.requirement(self, connection: Connection) -> Requirement fails LookupError {
  airport = @airports.get(connection.airport) else fail :unknown_airport(connection.airport)
  found = airport.set.extremes(possibilities(airport, connection))
    else panic("a default applies wherever nothing else does")
  shortest = ruling(airport.set.rules[found.shortest])
  if found.shortest == found.longest { return :exact(shortest) }
  :between(shortest, ruling(airport.set.rules[found.longest]))
}

// Returns all that the connection could be, once its missing details are filled in.
fn possibilities(airport: CompiledAirport, connection: Connection) -> Region fails LookupError {
  known = Conditions {
    inbound: known_details(connection.inbound),
    outbound: known_details(connection.outbound),
    dates: connection.date.map(date => DateRange { first: date, last: date }),
  }

  airport.numbering.region(known) catch e { fail :unknown_terminal(connection.airport, e.terminal) }
}

fn known_details(flight: Flight) -> FlightConditions {
  FlightConditions {
    carrier: flight.carrier,
    terminal: flight.terminal,
    numbers: flight.number.map(number => FlightRange { first: number, last: number }),
  }
}

fn ruling(rule: Rule) -> Ruling { Ruling { entry: rule.id, minutes: rule.minutes } }
