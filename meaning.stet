// What the tables mean, written from SPEC.md, NOTES.md and README.md. The library's answers are
// proved against these definitions, so they must not call any of the code that they judge.

import time { epoch_day }
import ./entries {
  Airport, Code, Conditions, Day, Entry, Field, FlightConditions, FlightNumber, RouteConditions,
  Status,
}

// A connecting airport, and all the airports that are listed.
pub spec data Hub { airport: Airport, listed: List<Airport> }

// Where a flight comes from or goes to. Neither the airport nor the country has to be listed.
pub data Route { airport: Code, country: Code, status: Status }

// An airport is in just one country, and that settles the status.
pub spec fn Route.can_exist(self, hub: Hub) -> Bool {
  @airport != hub.airport.code
    and (every listed in hub.listed {
      if listed.code == @airport and listed.country is some(country) { country == @country }
    })
    and if hub.airport.country is some(home) { (@status == :domestic) == (@country == home) }
}

pub spec fn Route.matches(self, conditions: RouteConditions) -> Bool {
  (conditions.airport is none or conditions.airport == @airport)
    and (conditions.country is none or conditions.country == @country)
    and (conditions.status is none or conditions.status == @status)
}

// Whether the conditions name only what's listed, and don't contradict each other.
pub spec fn Hub.allows_route(self, conditions: RouteConditions) -> Bool {
  (if conditions.airport is some(code) { is_listed(@listed, code) })
    and (conditions.country is none or any each in @listed { each.country == conditions.country })
    and (conditions.status is none or @airport.country is not none)
    and any route: Route { route.can_exist(self) and route.matches(conditions) }
}

// A trip is a connection at one airport, with every detail known.
pub data Trip { inbound: Leg, outbound: Leg, date: Day }
pub data Leg { carrier: Code, number: FlightNumber, terminal: Code, route: Route }

pub spec fn Trip.can_exist(self, hub: Hub) -> Bool {
  opaque
  hub.airport.terminals.has(@inbound.terminal)
    and hub.airport.terminals.has(@outbound.terminal)
    and @inbound.route.can_exist(hub)
    and @outbound.route.can_exist(hub)
}

pub spec fn Trip.matches(self, conditions: Conditions) -> Bool {
  opaque
  @inbound.matches(conditions.inbound)
    and @outbound.matches(conditions.outbound)
    and if conditions.dates is some(range) {
      epoch_day(range.first) <= epoch_day(@date) <= epoch_day(range.last)
    }
}

spec fn Leg.matches(self, conditions: FlightConditions) -> Bool {
  (conditions.carrier is none or conditions.carrier == @carrier)
    and (conditions.terminal is none or conditions.terminal == @terminal)
    and @route.matches(conditions.route)
    and if conditions.numbers is some(range) { range.first <= @number <= range.last }
}

// Whether a terminal is given, and isn't one of the airport's.
pub spec fn is_unlisted(terminal: Code?, terminals: [Code]) -> Bool {
  terminal is some(code) and not terminals.has(code)
}

pub spec fn Hub.allows(self, conditions: Conditions) -> Bool {
  opaque
  not is_unlisted(conditions.inbound.terminal, @airport.terminals)
    and not is_unlisted(conditions.outbound.terminal, @airport.terminals)
    and @allows_route(conditions.inbound.route)
    and @allows_route(conditions.outbound.route)
}

pub spec fn has_condition(conditions: Conditions, field: Field) -> Bool {
  (field == :inbound_carrier and conditions.inbound.carrier is not none)
    or (field == :inbound_terminal and conditions.inbound.terminal is not none)
    or (field == :inbound_flight and conditions.inbound.numbers is not none)
    or (field == :outbound_carrier and conditions.outbound.carrier is not none)
    or (field == :outbound_terminal and conditions.outbound.terminal is not none)
    or (field == :outbound_flight and conditions.outbound.numbers is not none)
    or (field == :date and conditions.dates is not none)
    or (field == :origin and conditions.inbound.route.airport is not none)
    or (field == :origin_country and conditions.inbound.route.country is not none)
    or (field == :inbound_status and conditions.inbound.route.status is not none)
    or (field == :destination and conditions.outbound.route.airport is not none)
    or (field == :destination_country and conditions.outbound.route.country is not none)
    or (field == :outbound_status and conditions.outbound.route.status is not none)
}

// An order lists no field twice, and may leave out only those that are about the route.
pub spec fn is_valid_order(order: [Field]) -> Bool {
  order.all_distinct(field => field)
    and order.has(:inbound_carrier)
    and order.has(:outbound_carrier)
    and order.has(:inbound_terminal)
    and order.has(:outbound_terminal)
    and order.has(:inbound_flight)
    and order.has(:outbound_flight)
    and order.has(:date)
}

pub spec fn is_ranked(order: [Field], conditions: Conditions) -> Bool {
  opaque
  every field: Field {
    if has_condition(conditions, field) { order.has(field) }
  }
}

// The most important field that just one of two entries names decides between them.
pub spec fn outranks(order: [Field], a: Conditions, b: Conditions) -> Bool {
  any place, field in order {
    has_condition(a, field) and not has_condition(b, field) and every earlier in 0..place {
      has_condition(a, order[earlier]) == has_condition(b, order[earlier])
    }
  }
}

pub spec fn are_tied(a: Conditions, b: Conditions) -> Bool {
  every field: Field { has_condition(a, field) == has_condition(b, field) }
}

pub spec fn is_default(entry: Entry) -> Bool {
  entry.effect is :requires(_) and entry.conditions == Conditions {}
}

pub spec fn is_exception(entry: Entry) -> Bool {
  entry.effect is :requires(_) | :forbids and entry.conditions != Conditions {}
}

// An airport needs a default, and that needs a number.
pub spec fn has_sound_defaults(local: [Entry]) -> Bool {
  (any entry in local { is_default(entry) }) and every entry in local {
    if entry.effect == :forbids { is_exception(entry) }
  }
}

pub spec fn is_canceled(local: [Entry], id: Text, trip: Trip) -> Bool {
  any entry in local {
    entry.effect is :cancels(target) and target == id and trip.matches(entry.conditions)
  }
}

pub spec fn is_in_force(local: [Entry], entry: Entry, trip: Trip) -> Bool {
  entry.effect is :requires(_) | :forbids
    and trip.matches(entry.conditions)
    and not is_canceled(local, entry.id, trip)
}

pub spec fn have_distinct_ids(all: [Entry]) -> Bool {
  every at, entry in all {
    every earlier in 0..at { all[earlier].id != entry.id }
  }
}

pub spec fn references_hold(local: [Entry], hub: Hub) -> Bool {
  every entry in local {
    hub.allows(entry.conditions) and hits_target(entry, local, hub)
  }
}

// A cancellation has to name an exception, and some trip has to match them both.
pub spec fn hits_target(entry: Entry, local: [Entry], hub: Hub) -> Bool {
  if entry.effect is :cancels(id) {
    any target in local {
      target.id == id and is_exception(target) and can_both_match(entry, target, hub)
    }
  }
}

pub spec fn can_both_match(a: Entry, b: Entry, hub: Hub) -> Bool {
  any trip: Trip {
    trip.can_exist(hub) and trip.matches(a.conditions) and trip.matches(b.conditions)
  }
}

// All that the tables say about one airport.
pub spec data Listing { order: List<Field>, hub: Hub, local: List<Entry> }

pub spec fn Listing.governing(self, trip: Trip) -> Entry? {
  opaque

  claim if result is some(entry) { entry.effect is not :cancels(_) }

  @local.first_where(entry => @governs(entry, trip))
}

// An entry governs if it's in force, and comes before each other one that is.
pub spec fn Listing.governs(self, entry: Entry, trip: Trip) -> Bool {
  is_in_force(@local, entry, trip) and every other in @local {
    if is_in_force(@local, other, trip) { other == entry or precedes(@order, entry, other) }
  }
}

pub spec fn precedes(order: [Field], a: Entry, b: Entry) -> Bool {
  outranks(order, a.conditions, b.conditions)
    or (are_tied(a.conditions, b.conditions) and a.id < b.id)
}

pub spec fn Listing.minutes(self, trip: Trip) -> Int? {
  :requires(minutes) = (try @governing(trip)).effect else return none
  minutes
}

pub spec fn Listing.forbids(self, trip: Trip) -> Bool {
  @governing(trip) is some(entry) and entry.effect == :forbids
}

// Whether the entry that governs the trip has this id, and requires these minutes. They're none if
// it forbids the trip.
pub spec fn Listing.says(self, trip: Trip, id: Text, minutes: Int?) -> Bool {
  @governing(trip) is some(entry) and entry.id == id and @minutes(trip) == minutes
}

// At most one entry governs, so it doesn't matter which is listed first.
pub proof fn only_one_governs(listing: Listing, entry: Entry, trip: Trip) {
  require listing.local.has(entry), listing.governs(entry, trip)
  claim listing.governing(trip) == entry
}

// Whether two entries tie, and disagree about some trip.
pub spec fn Listing.conflict(self, a: Entry, b: Entry) -> Bool {
  are_tied(a.conditions, b.conditions) and a.effect != b.effect and any trip: Trip {
    trip.can_exist(@hub) and is_in_force(@local, a, trip) and is_in_force(@local, b, trip)
  }
}

pub spec fn Listing.has_conflict(self) -> Bool {
  any a in @local {
    any b in @local { @conflict(a, b) }
  }
}

pub spec fn Listing.has_conflict_between(self, first_id: Text, second_id: Text) -> Bool {
  any a in @local {
    any b in @local { a.id == first_id and b.id == second_id and @conflict(a, b) }
  }
}

pub spec fn Listing.is_sound(self) -> Bool {
  not @hub.airport.terminals.is_empty()
    and (every entry in @local { is_ranked(@order, entry.conditions) })
    and has_sound_defaults(@local)
    and references_hold(@local, @hub)
    and not @has_conflict()
}

// All that a book is loaded from.
pub spec data Source { order: List<Field>, airports: List<Airport>, all: List<Entry> }

// Only an airport with terminals has a listing.
pub spec fn Source.listing(self, code: Code) -> Listing? {
  airport = try @airports.first_where(each => each.code == code)
  if airport.terminals.is_empty() { none } else { @listing_of(airport) }
}

pub spec fn Source.listing_of(self, airport: Airport) -> Listing {
  hub = Hub { airport, listed: @airports }
  Listing { order: @order, hub, local: entries_at(@all, airport.code) }
}

pub spec fn entries_at(all: [Entry], code: Code) -> [Entry] {
  all.filter(entry => entry.airport == code)
}

pub spec fn is_listed(airports: [Airport], code: Code) -> Bool {
  any airport in airports { airport.code == code }
}

pub spec fn have_distinct_codes(airports: [Airport]) -> Bool {
  every at, airport in airports {
    every earlier in 0..at { airports[earlier].code != airport.code }
  }
}

pub spec fn are_well_labeled(airports: [Airport], all: [Entry]) -> Bool {
  have_distinct_codes(airports) and have_distinct_ids(all) and every entry in all {
    not entry.id.is_blank() and is_listed(airports, entry.airport)
  }
}

pub spec fn have_all_countries_or_none(airports: [Airport]) -> Bool {
  (every airport in airports { airport.country is none })
    or every airport in airports { airport.country is not none }
}

pub spec fn Source.is_sound_at(self, airport: Airport) -> Bool {
  if airport.terminals.is_empty() {
    airport.country is not none and entries_at(@all, airport.code).is_empty()
  } else {
    @listing_of(airport).is_sound()
  }
}

// Whether the book has to load. Any other has to be refused.
pub spec fn Source.is_sound(self) -> Bool {
  is_valid_order(@order)
    and are_well_labeled(@airports, @all)
    and have_all_countries_or_none(@airports)
    and every airport in @airports { @is_sound_at(airport) }
}

pub spec fn Source.has_conflict_between(self, first_id: Text, second_id: Text) -> Bool {
  any airport in @airports {
    @listing_of(airport).has_conflict_between(first_id, second_id)
  }
}
