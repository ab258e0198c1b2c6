// What the library is given: airports, and the entries that set their minimum connection times.

import time { Date }

// A carrier's, an airport's or a terminal's code. Other spellings are refused, since a carrier that
// was written as "qx" would silently miss all the exceptions for QX.
pub type Code = Text where is_code(it), "has to be capital letters and digits"

fn is_code(text: Str) -> Bool {
  not text.is_empty() and text.bytes.all(byte => byte is 'A'..='Z' | '0'..='9')
}

pub const max_flight_number = 9999

pub type FlightNumber = Int where 1 <= it <= max_flight_number, "has to be from 1 to 9999"
pub type Minutes = Int where it >= 0, "can't be negative"

// A shorter year is refused, since 27 in place of 2027 would silently miss that year's exceptions.
pub type Day = Date where it.year >= 1000

// Ranges include both of their ends.
pub data FlightRange { first: FlightNumber, last: FlightNumber } where first <= last
pub data DateRange { first: Day, last: Day } where first.day_number() <= last.day_number()

pub const all_flights = FlightRange { first: 1, last: max_flight_number }

pub const all_dates = DateRange {
  first: Date { year: 1000, month: 1, day: 1 },
  last: Date { year: 9999, month: 12, day: 31 },
}

pub type Status = domestic | international

// Conditions on a flight's far end, which is an inbound flight's origin or an outbound flight's
// destination.
pub data RouteConditions { airport: Code? = none, country: Code? = none, status: Status? = none }

// A condition that's none matches anything.
pub data FlightConditions {
  carrier: Code? = none,
  terminal: Code? = none,
  numbers: FlightRange? = none,
  route: RouteConditions = RouteConditions {},
}

pub data Conditions {
  inbound: FlightConditions = FlightConditions {},
  outbound: FlightConditions = FlightConditions {},
  dates: DateRange? = none,
}

// A detail of a connection that an entry can put a condition on.
pub type Field =
  | inbound_carrier
  | outbound_carrier
  | inbound_terminal
  | outbound_terminal
  | inbound_flight
  | outbound_flight
  | date
  | origin
  | origin_country
  | inbound_status
  | destination
  | destination_country
  | outbound_status

pub fn Conditions.names(self, field: Field) -> Bool {
  match field {
    :inbound_carrier => @inbound.carrier is not none
    :outbound_carrier => @outbound.carrier is not none
    :inbound_terminal => @inbound.terminal is not none
    :outbound_terminal => @outbound.terminal is not none
    :inbound_flight => @inbound.numbers is not none
    :outbound_flight => @outbound.numbers is not none
    :date => @dates is not none
    :origin => @inbound.route.airport is not none
    :origin_country => @inbound.route.country is not none
    :inbound_status => @inbound.route.status is not none
    :destination => @outbound.route.airport is not none
    :destination_country => @outbound.route.country is not none
    :outbound_status => @outbound.route.status is not none
  }
}

pub fn Conditions.is_empty(self) -> Bool {
  claim result == (self == Conditions {})

  not Field.all.any(field => @names(field))
}

pub type Effect =
  | requires(Minutes)
  // No layover is long enough. The entries table spells this `never`, a word that Stet reserves.
  | forbids
  // Switches off the exception with this id, wherever this entry's conditions match.
  | cancels(Text)

pub data Entry { id: Text, airport: Code, effect: Effect, conditions: Conditions = Conditions {} }

pub fn Entry.is_default(self) -> Bool { @effect is :requires(_) and @conditions.is_empty() }

pub fn Entry.is_exception(self) -> Bool {
  @effect is not :cancels(_) and not @conditions.is_empty()
}

// If an airport has no terminals, flights only come from it or go to it.
pub data Airport { code: Code, terminals: List<Code>, country: Code? = none }
