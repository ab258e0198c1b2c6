// A few airports, the two kinds of field, and short ways to write the entries at ZZA.

import time { Date }
import ./entries {
  Airport, Code, Conditions, DateRange, Entry, Field, FlightConditions, FlightNumber, FlightRange,
  Minutes, RouteConditions,
}

// This is written out again, so that the tests don't take the library's word for it.
pub const required_fields: List<Field> = [
  :inbound_carrier,
  :outbound_carrier,
  :inbound_terminal,
  :outbound_terminal,
  :inbound_flight,
  :outbound_flight,
  :date,
]

pub const route_fields: List<Field> = Field.all.filter(field => not required_fields.has(field))

pub const zza = Airport { code: "ZZA", terminals: ["1", "2", "3"] }

pub const world: List<Airport> = [
  Airport { ..zza, country: "XA" },
  Airport { code: "ZZB", terminals: [], country: "XA" },
  Airport { code: "ZZP", terminals: [], country: "XB" },
  Airport { code: "ZZQ", terminals: [], country: "XB" },
  Airport { code: "ZZR", terminals: [], country: "XC" },
]

pub fn default_of(minutes: Minutes) -> Entry { exception("default", minutes, Conditions {}) }

pub fn exception(id: Str, minutes: Minutes, conditions: Conditions) -> Entry {
  Entry { id, airport: "ZZA", effect: :requires(minutes), conditions }
}

pub fn forbidding(id: Str, conditions: Conditions) -> Entry {
  Entry { id, airport: "ZZA", effect: :forbids, conditions }
}

pub fn cancellation(id: Str, target: Str, conditions: Conditions) -> Entry {
  Entry { id, airport: "ZZA", effect: :cancels(target), conditions }
}

pub fn from_carrier(carrier: Code) -> Conditions {
  Conditions { inbound: FlightConditions { carrier } }
}

pub fn from_terminal(terminal: Code) -> Conditions {
  Conditions { inbound: FlightConditions { terminal } }
}

pub fn from_flights(first: FlightNumber, last: FlightNumber) -> Conditions {
  Conditions { inbound: FlightConditions { numbers: FlightRange { first, last } } }
}

pub fn coming(route: RouteConditions) -> Conditions {
  Conditions { inbound: FlightConditions { route } }
}

pub fn going(route: RouteConditions) -> Conditions {
  Conditions { outbound: FlightConditions { route } }
}

pub fn march(day: Int) -> Date {
  Date.of(2027, 3, day) else panic("that's not a day in March")
}

pub fn in_march(first: Int, last: Int) -> Conditions {
  Conditions { dates: DateRange { first: march(first), last: march(last) } }
}
