// Laws about several calls, in a passenger's terms. This file is only here for its proofs.

import ./connections { Book, Requirement }
import ./entries { Airport, Code, Entry, Field, RouteConditions }
import ./meaning { Hub, Listing, Route, Source, Trip, is_in_force, outranks }
import ./questions { Connection, Flight }

spec fn fills_in_flight(later: Flight, earlier: Flight) -> Bool {
  (earlier.carrier is none or later.carrier == earlier.carrier)
    and (earlier.number is none or later.number == earlier.number)
    and (earlier.terminal is none or later.terminal == earlier.terminal)
}

// Whether `later` is the same connection as `earlier`, with any of its missing details filled in.
pub spec fn fills_in(later: Connection, earlier: Connection) -> Bool {
  later.airport == earlier.airport
    and fills_in_flight(later.inbound, earlier.inbound)
    and fills_in_flight(later.outbound, earlier.outbound)
    and (earlier.date is none or later.date == earlier.date)
    and (earlier.origin is none or later.origin == earlier.origin)
    and (earlier.destination is none or later.destination == earlier.destination)
}

// Whether `after` allows nothing that `before` didn't.
spec fn narrows(after: Requirement, before: Requirement) -> Bool {
  (if after.shortest() is some(least) {
    before.shortest() is some(bound) and bound.minutes <= least.minutes
  })
    and (if after.longest() is some(most) {
      before.longest() is some(bound) and most.minutes <= bound.minutes
    })
    and (before is not :exact(_) | :forbidden(_, true) or after == before)
    and (before is not :between(_, _) or after is :exact(_) | :between(_, _))
    and (before is not :forbidden(_, _) or after is :forbidden(_, _))
}

pub proof fn details_stay_within_bounds(book: Book, earlier: Connection, later: Connection) {
  require fills_in(later, earlier)
  claim if book.requirement(earlier) returns before {
    if book.objection(later) is none { narrows(book.requirement(later), before) }
  }

  if book.listing(earlier.airport) is some(listing)
      and book.requirement(earlier) returns before
      and book.requirement(later) returns after {
    honest_answers_narrow(listing, earlier, before, later, after)
  }
}

proof fn honest_answers_narrow(
  listing: Listing,
  earlier: Connection,
  before: Requirement,
  later: Connection,
  after: Requirement,
) {
  require fills_in(later, earlier)
  require before.is_honest(earlier, listing), after.is_honest(later, listing)
  claim narrows(after, before)

  // Filling in a detail only takes possibilities away.
  prove every trip: Trip {
    if later.could_be(trip, listing) { earlier.could_be(trip, listing) }
  }
}

// Nobody who was sold a connection learns that it's too short, or forbidden, when the terminals are
// announced.
pub proof fn approval_is_final(
  book: Book,
  earlier: Connection,
  later: Connection,
  layover: Duration,
) {
  require fills_in(later, earlier)
  claim if book.check(earlier, layover) returns before {
    if before.verdict == :approved and book.objection(later) is none {
      book.check(later, layover).verdict == :approved
    }
  }

  details_stay_within_bounds(book, earlier, later)
}

spec fn is_fully_known(flight: Flight) -> Bool {
  flight.carrier is not none and flight.number is not none and flight.terminal is not none
}

pub proof fn full_details_give_one_entry(book: Book, connection: Connection) {
  require is_fully_known(connection.inbound), is_fully_known(connection.outbound)
  require connection.origin is not none, connection.destination is not none
  require connection.date is not none, book.objection(connection) is none
  claim book.requirement(connection) is :exact(_) | :forbidden(_, true)

  if book.listing(connection.airport) is some(listing) {
    prove every a: Trip {
      every b: Trip {
        if connection.could_be(a, listing) and connection.could_be(b, listing) {
          listing.governing(a) is some(entry) and listing.says(b, entry.id, listing.minutes(a))
        }
      }
    } by {
      connections.alike_trips_get_one_ruling(book, connection.airport, listing, a, b)
    }
  }
}

spec fn is_enough(layover: Duration, listing: Listing, trip: Trip) -> Bool {
  listing.minutes(trip) is some(needed) and layover.micros() >= needed * 60 * 1_000_000
}

// This goes from the entries to the verdict, with no bounds in between.
pub proof fn verdict_is_that_of_every_possibility(
  order: [Field],
  airports: [Airport],
  all: [Entry],
  connection: Connection,
  layover: Duration,
) {
  claim if Book.new(order, airports, all) returns book {
    if book.check(connection, layover) returns decision {
      Source { order, airports, all }.listing(connection.airport) is some(listing)
        and (decision.verdict == :approved) == (every trip: Trip {
          if connection.could_be(trip, listing) { is_enough(layover, listing, trip) }
        })
        and (decision.verdict == :forbidden) == (every trip: Trip {
          if connection.could_be(trip, listing) { listing.forbids(trip) }
        })
        and (decision.verdict is :too_short | :forbidden) == (every trip: Trip {
          if connection.could_be(trip, listing) { not is_enough(layover, listing, trip) }
        })
    }
  }
}

// Nobody is sold a connection that could turn out to be forbidden, however long they'd wait.
pub proof fn what_may_be_forbidden_is_never_approved(
  book: Book,
  source: Source,
  connection: Connection,
  trip: Trip,
  layover: Duration,
) {
  require book.is_from(source)
  claim if source.listing(connection.airport) is some(listing)
      and connection.could_be(trip, listing)
      and listing.governing(trip) is some(entry)
      and entry.effect == :forbids {
    if book.check(connection, layover) returns decision {
      decision.verdict != :approved
        and decision.requirement is :partly_forbidden(_, _, _) | :forbidden(_, _)
    }
  }
}

// Bounds and ties rest only on routes that can exist, and none of those is domestic from abroad, or
// international from home.
pub proof fn no_flight_has_the_wrong_status(hub: Hub, far_end: Airport, route: Route) {
  require hub.listed.has(far_end), far_end.country is not none, hub.airport.country is not none
  require route.can_exist(hub), route.airport == far_end.code
  claim (route.status == :domestic) == (far_end.country == hub.airport.country)
}

// An approval is for every route that can exist, and those include any unlisted airport, in any
// country.
pub proof fn unlisted_airports_count(hub: Hub, airport: Code, country: Code) {
  require hub.listed.has(hub.airport), every listed in hub.listed { listed.code != airport }
  claim Route { airport, country, status: :domestic }.can_exist(hub)
    or Route { airport, country, status: :international }.can_exist(hub)
}

pub proof fn a_misspelled_route_gets_no_time(
  book: Book,
  source: Source,
  connection: Connection,
  typo: Code,
  layover: Duration,
) {
  require book.is_from(source), every airport in source.airports { airport.code != typo }
  require connection.origin == typo or connection.destination == typo
  claim book.check(connection, layover) fails
}

pub proof fn a_misspelled_entry_never_loads(
  order: [Field],
  airports: [Airport],
  all: [Entry],
  entry: Entry,
  route: RouteConditions,
) {
  require all.has(entry)
  require route == entry.conditions.inbound.route or route == entry.conditions.outbound.route
  require (route.airport is some(typo) and every airport in airports { airport.code != typo })
    or (route.country is some(typo) and every airport in airports { airport.country != typo })
  claim Book.new(order, airports, all) fails

  source = Source { order, airports, all }
  prove every airport in airports {
    if airport.code == entry.airport { not source.is_sound_at(airport) }
  } by {
    prove meaning.entries_at(all, airport.code).has(entry)
  }
}

// A passenger is only given less time than an entry asks for if a more important entry says so. In
// particular, the ids that settle a tie never change the time.
pub proof fn no_entry_is_overlooked(listing: Listing, entry: Entry, trip: Trip) {
  require listing.is_sound(), trip.can_exist(listing.hub)
  require listing.local.has(entry), is_in_force(listing.local, entry, trip)
  claim if listing.governing(trip) is some(winner) {
    winner.effect == entry.effect or outranks(listing.order, winner.conditions, entry.conditions)
  }
}

pub proof fn order_of_entries_is_ignored(
  source: Source,
  shuffled: [Entry],
  airport: Code,
  trip: Trip,
) {
  require is_permutation(source.all, shuffled)
  claim if source.listing(airport) is some(listing) {
    Source { ..source, all: shuffled }.listing(airport) is some(other)
      and other.governing(trip) == listing.governing(trip)
  }

  if source.listing(airport) is some(a)
      and (Source { ..source, all: shuffled }).listing(airport) is some(b) {
    same_entry_governs(a, b, trip)
    same_entry_governs(b, a, trip)
  }
}

proof fn same_entry_governs(a: Listing, b: Listing, trip: Trip) {
  require a.order == b.order
  require every entry in a.local { b.local.has(entry) }
  require every entry in b.local { a.local.has(entry) }
  claim if a.governing(trip) is some(entry) { b.governing(trip) == entry }

  prove every entry in a.local {
    is_in_force(a.local, entry, trip) == is_in_force(b.local, entry, trip)
  }

  if a.governing(trip) is some(entry) { meaning.only_one_governs(b, entry, trip) }
}
