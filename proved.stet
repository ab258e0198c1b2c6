// Laws about two calls, in a passenger's terms. This file is only here for its proofs.

import ./connections { Book, Connection, Flight }

spec fn fills_in_flight(later: Flight, earlier: Flight) -> Bool {
  (earlier.carrier is none or later.carrier == earlier.carrier)
    and (earlier.number is none or later.number == earlier.number)
    and (earlier.terminal is none or later.terminal == earlier.terminal)
}

// Whether `later` is the same connection as `earlier`, with any of its missing details filled in.
pub spec fn fills_in(later: Connection, earlier: Connection) -> Bool {
  later.airport == earlier.airport
    and fills_in_flight(later.inbound, earlier.inbound)
    and fills_in_flight(later.outbound, earlier.outbound)
    and (earlier.date is none or later.date == earlier.date)
}

pub proof fn details_stay_within_bounds(book: Book, earlier: Connection, later: Connection) {
  require fills_in(later, earlier)
  claim if book.requirement(earlier) returns before {
    if book.requirement(later) returns after {
      before.shortest().minutes <= after.shortest().minutes
        and after.longest().minutes <= before.longest().minutes
        and (before is not :exact(_) or after == before)
    }
  }
}

// Nobody who was sold a connection learns that it's too short when the terminals are announced.
pub proof fn approval_is_final(
  book: Book,
  earlier: Connection,
  later: Connection,
  layover: Duration,
) {
  require fills_in(later, earlier)
  claim if book.check(earlier, layover) returns before {
    if book.check(later, layover) returns after {
      before.verdict != :approved or after.verdict == :approved
    }
  }

  details_stay_within_bounds(book, earlier, later)
}
