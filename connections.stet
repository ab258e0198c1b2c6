// Finds the minimum time that a passenger needs to connect between two flights.

part proofs/connections

import time { Date }
import ./atlas { Atlas }
import ./compile { CompiledAirport }
import ./core/regions { Point, Region }
import ./core/rules { RuleSet, Timed }
import ./entries {
  Airport, Code, Conditions, DateRange, Entry, Field, FlightConditions, FlightNumber, FlightRange,
  RouteConditions,
}
import ./importance { Importance }
import ./meaning { Hub, Listing, Source, Trip, is_listed, is_unlisted }
import ./numbering { alike_trips_share_a_point, are_alike }
import ./problems { End, LoadError, LookupError }
import ./questions { Connection, Flight, Question }
import ./tables

const micros_per_minute = 60_000_000

// An entry's id, and the minutes that it requires.
pub data Ruling { entry: Text, minutes: Int }

pub type Requirement =
  // One entry governs, whatever any missing details turn out to be.
  | exact(Ruling)
  // Several entries could govern, and all have minutes. These two do for some choice of the missing
  // details.
  | between(shortest: Ruling, longest: Ruling)
  // The entry forbids some choice of the missing details. The times are those of the choices that
  // aren't forbidden, and may come from a single entry.
  | partly_forbidden(shortest: Ruling, longest: Ruling, entry: Text)
  // Every choice is forbidden. The entry governs some of them, or all if the answer is exact.
  | forbidden(entry: Text, is_exact: Bool)

pub fn Requirement.shortest(self) -> read Ruling? {
  claim if result is some(found) {
    self is :exact(first) | :between(first, _) | :partly_forbidden(first, _, _) and found == first
  } else {
    self is :forbidden(_, _)
  }

  match self {
    :exact(shortest) | :between(shortest, _) | :partly_forbidden(shortest, _, _) => shortest
    :forbidden(_, _) => none
  }
}

pub fn Requirement.longest(self) -> read Ruling? {
  claim if result is some(found) {
    self is :exact(last) | :between(_, last) | :partly_forbidden(_, last, _) and found == last
  } else {
    self is :forbidden(_, _)
  }

  match self {
    :exact(longest) | :between(_, longest) | :partly_forbidden(_, longest, _) => longest
    :forbidden(_, _) => none
  }
}

// Only an approved connection may be sold.
pub type Verdict =
  // There isn't enough time for any choice of the missing details, though more would do for some.
  | too_short
  // There's enough time for some choices of the missing details. Others need more, or are
  // forbidden.
  | depends
  | approved
  // No layover would do, whatever any missing details turn out to be.
  | forbidden

pub data Decision { verdict: Verdict, requirement: Requirement }

// A book never changes once it's loaded, so any number of threads can read it at once.
pub type Book { atlas: Frozen<Atlas>, airports: Map<Code, CompiledAirport> }

// What the book was told about an airport. The claims about its answers are stated in terms of
// this.
pub spec fn Book.listing(self, airport: Code) -> Listing? { compile.listing_in(@airports, airport) }

pub spec fn Book.is_from(self, source: Source) -> Bool {
  @atlas.listed == source.airports
    and every airport: Code { @listing(airport) == source.listing(airport) }
}

// `order` has the most important field first. It may leave out those that are about the route, if
// no entry names them.
pub fn Book.new(order: [Field], airports: [Airport], all: [Entry]) -> Book fails LoadError {
  spec source = Source { order, airports, all }

  claim if source.is_sound() { succeeds and result.is_from(source) } else { fails }
  claim if fails :tie(first, second, _) { source.has_conflict_between(first, second) }
  claim terminates
  claim never panics except ["deep recursion"]

  importance = Importance.of(order) else fail :bad_importance
  compiled = compile.compile(importance, airports, all)
  Book { atlas: take compiled.atlas, airports: take compiled.airports }
}

// Like `new`, but reads the airports and the entries from CSV.
export fn Book.load(order: [Field], airports_csv: [u8], entries_csv: [u8]) -> Book fails LoadError {
  claim if succeeds {
    tables.read_airports(airports_csv) succeeds and tables.read_entries(entries_csv) succeeds
  }

  claim if tables.read_airports(airports_csv) returns airports {
    if tables.read_entries(entries_csv) returns all {
      source = Source { order, airports, all }
      if source.is_sound() { succeeds and result.is_from(source) } else { fails }
    }
  }

  claim if fails :tie(first, second, _) {
    tables.read_airports(airports_csv) returns airports
      and tables.read_entries(entries_csv) returns all
      and Source { order, airports, all }.has_conflict_between(first, second)
  }

  claim terminates
  claim never panics except ["deep recursion"]

  Book.new(order, tables.read_airports(airports_csv), tables.read_entries(entries_csv))
}

// Returns why a question has to be refused, or none if it has to be answered.
pub spec fn Book.objection(self, connection: Connection) -> LookupError? {
  if not is_listed(@atlas.listed, connection.airport) {
    return :unknown_airport(connection.airport)
  }

  listing = @listing(connection.airport) else return :no_connections(connection.airport)
  terminals = listing.hub.airport.terminals
  if connection.inbound.terminal is some(terminal) and not terminals.has(terminal) {
    return :unknown_terminal(connection.airport, terminal)
  }

  if connection.outbound.terminal is some(terminal) and not terminals.has(terminal) {
    return :unknown_terminal(connection.airport, terminal)
  }

  end_objection(listing.hub, :origin, connection.origin)
    else end_objection(listing.hub, :destination, connection.destination)
}

spec fn end_objection(hub: Hub, end: End, airport: Code?) -> LookupError? {
  code = try airport
  if not is_listed(hub.listed, code) { return :unknown_end(end, code) }
  if code == hub.airport.code { :same_airport(end, code) } else { none }
}

// Whether this is the ruling for some trip that the connection could be.
pub spec fn Ruling.is_possible(self, connection: Connection, listing: Listing) -> Bool {
  any trip: Trip {
    connection.could_be(trip, listing) and listing.says(trip, @entry, @minutes)
  }
}

// Whether this entry governs and forbids some trip that the connection could be.
spec fn could_forbid(entry: Text, connection: Connection, listing: Listing) -> Bool {
  any trip: Trip {
    connection.could_be(trip, listing) and listing.forbids(trip) and listing.says(trip, entry, none)
  }
}

pub spec fn Requirement.is_honest(self, connection: Connection, listing: Listing) -> Bool {
  match self {
    :exact(only) => only.is_possible(connection, listing) and every trip: Trip {
      if connection.could_be(trip, listing) { listing.says(trip, only.entry, only.minutes) }
    }
    :between(shortest, longest) => shortest.entry != longest.entry
      and shortest.is_possible(connection, listing)
      and longest.is_possible(connection, listing)
      and every trip: Trip {
        if connection.could_be(trip, listing) {
          listing.minutes(trip) is some(needed) and shortest.minutes <= needed <= longest.minutes
        }
      }
    :partly_forbidden(shortest, longest, entry) => could_forbid(entry, connection, listing)
      and shortest.is_possible(connection, listing)
      and longest.is_possible(connection, listing)
      and every trip: Trip {
        if connection.could_be(trip, listing) and not listing.forbids(trip) {
          listing.minutes(trip) is some(needed) and shortest.minutes <= needed <= longest.minutes
        }
      }
    :forbidden(entry, is_exact) => could_forbid(entry, connection, listing)
      and (every trip: Trip {
        if connection.could_be(trip, listing) { listing.forbids(trip) }
      })
      and is_exact == every trip: Trip {
        if connection.could_be(trip, listing) { listing.says(trip, entry, none) }
      }
  }
}

export fn Book.requirement(self, connection: Connection) -> Requirement fails LookupError {
  claim if @objection(connection) is some(problem) { fails problem } else { succeeds }
  claim if succeeds {
    @listing(connection.airport) is some(listing) and result.is_honest(connection, listing)
  }

  claim terminates
  claim never panics except ["deep recursion"]

  if not @atlas.numbers.has(connection.airport) { fail :unknown_airport(connection.airport) }
  airport = @airports.get(connection.airport) else fail :no_connections(connection.airport)
  region = possibilities(airport, connection)
  set = airport.set
  survey = set.survey(region) else panic("a default applies wherever nothing else does")
  match survey {
    :timed(found, none) if found.shortest.at == found.longest.at =>
      :exact(ruling(set, found.shortest))
    :timed(found, none) => :between(ruling(set, found.shortest), ruling(set, found.longest))
    :timed(found, some(at)) =>
      :partly_forbidden(ruling(set, found.shortest), ruling(set, found.longest), set.rules[at].id)
    :forbidden(at, is_alone) => :forbidden(set.rules[at].id, is_alone)
  }
}

// The layover runs from the inbound flight's arrival to the outbound flight's departure.
pub fn Book.check(self, connection: Connection, layover: Duration) -> Decision fails LookupError {
  claim if succeeds {
    @requirement(connection) == result.requirement
      and result.verdict == fair_verdict(result.requirement, layover)
  }

  claim if @objection(connection) is some(problem) { fails problem } else { succeeds }
  claim terminates
  claim never panics except ["deep recursion"]

  requirement = @requirement(connection)
  whole_minutes = layover.micros().floor_div(micros_per_minute)
  Decision { verdict: requirement.verdict(whole_minutes), requirement }
}

fn Requirement.verdict(self, minutes: Int) -> Verdict {
  (some(shortest), some(longest)) = (@shortest(), @longest()) else return :forbidden

  // The longest time isn't enough for a possibility that's forbidden.
  if minutes >= longest.minutes and self is not :partly_forbidden(_, _, _) { return :approved }
  if minutes >= shortest.minutes { :depends } else { :too_short }
}

// Like `check`, but refuses a malformed detail by its name.
export fn Book.ask(self, question: Question, layover: Duration) -> Decision fails LookupError {
  claim if question.connection() returns connection {
    if @objection(connection) is some(problem) {
      fails problem
    } else {
      succeeds and result == @check(connection, layover)
    }
  } else {
    fails :malformed(detail) and question.is_malformed(detail)
  }

  claim terminates
  claim never panics except ["deep recursion"]

  @check(question.connection(), layover)
}

// This takes the requirement apart for itself, so that it shares no helper with `check`.
spec fn fair_verdict(requirement: Requirement, layover: Duration) -> Verdict {
  match requirement {
    :exact(only) if lasts(layover, only.minutes) => :approved
    :between(_, longest) if lasts(layover, longest.minutes) => :approved
    :between(shortest, _) | :partly_forbidden(shortest, _, _) if lasts(layover, shortest.minutes) =>
      :depends
    :forbidden(_, _) => :forbidden
    else => :too_short
  }
}

spec fn lasts(layover: Duration, minutes: Int) -> Bool { layover.micros() >= minutes * 60_000_000 }

// Returns all that the connection could be, once its missing details are filled in.
fn possibilities(airport: CompiledAirport, connection: Connection) -> Region fails LookupError {
  claim if succeeds { has_same_rulings(airport, result, connection) }

  known = Conditions {
    inbound: known_details(connection.inbound, connection.origin),
    outbound: known_details(connection.outbound, connection.destination),
    dates: connection.date.map(date => DateRange { first: date, last: date }),
  }

  region = airport.numbering.region(known) catch e {
    match e {
      :terminal(terminal) => fail :unknown_terminal(connection.airport, terminal)
      :route(end, :unlisted_airport(code)) => fail :unknown_end(end, code)
      :route(end, :own_airport(code)) => fail :same_airport(end, code)
      :route(_, _) => panic("a question names no country or status")
    }
  }

  proof region_has_same_rulings(airport, region, connection)
  region
}

fn known_details(flight: Flight, far_end: Code?) -> FlightConditions {
  FlightConditions {
    carrier: flight.carrier,
    terminal: flight.terminal,
    numbers: flight.number.map(number => FlightRange { first: number, last: number }),
    route: RouteConditions { airport: far_end },
  }
}

fn ruling(set: RuleSet, timed: Timed) -> Ruling {
  Ruling { entry: set.rules[timed.at].id, minutes: timed.minutes }
}
