// What the tables mean, written from SPEC.md and NOTES.md. The library's answers are proved against
// these definitions, so they must not call any of the code that they judge.

import time { Date, epoch_day }
import ./entries { Code, Conditions, FlightConditions, FlightNumber }

// A trip is a connection at one airport, with every detail known.
pub data Trip { inbound: Leg, outbound: Leg, date: Date }
pub data Leg { carrier: Code, number: FlightNumber, terminal: Code }

pub spec fn Trip.is_within(self, terminals: [Code]) -> Bool {
  terminals.has(@inbound.terminal) and terminals.has(@outbound.terminal)
}

pub spec fn Trip.matches(self, conditions: Conditions) -> Bool {
  @inbound.matches(conditions.inbound)
    and @outbound.matches(conditions.outbound)
    and if conditions.dates is some(range) {
      epoch_day(range.first) <= epoch_day(@date) <= epoch_day(range.last)
    }
}

spec fn Leg.matches(self, conditions: FlightConditions) -> Bool {
  (conditions.carrier is none or conditions.carrier == @carrier)
    and (conditions.terminal is none or conditions.terminal == @terminal)
    and if conditions.numbers is some(range) { range.first <= @number <= range.last }
}

// Whether a terminal is given, and isn't one of the airport's.
pub spec fn is_unlisted(terminal: Code?, terminals: [Code]) -> Bool {
  terminal is some(code) and not terminals.has(code)
}

pub spec fn names_unlisted_terminal(conditions: Conditions, terminals: [Code]) -> Bool {
  is_unlisted(conditions.inbound.terminal, terminals)
    or is_unlisted(conditions.outbound.terminal, terminals)
}
