// Checks airports and their entries, and compiles them to rules that can be searched.

part proofs/compile

import ./atlas { Atlas }
import ./core/regions { Area, Point, Region }
import ./core/rules { Demand, Rule, RuleSet }
import ./core/ties { Tie }
import ./entries { Airport, Code, Entry, Field }
import ./importance { Importance, ranks_follow_the_order }
import ./meaning {
  Hub, Listing, Source, Trip, are_well_labeled, can_both_match, entries_at, have_distinct_codes,
  have_distinct_ids, hits_target, is_canceled, is_default, is_exception, is_in_force, is_listed,
  is_ranked, precedes, references_hold,
}
import ./numbering { Numbering, a_default_is_allowed, axis_of }
import ./problems { LoadError }

pub type CompiledAirport {
  pub readonly numbering: Numbering,
  pub readonly set: RuleSet,
  pub readonly listing: ProofOnly<Listing>,
}
  claim @set.rules.all_distinct(rule => rule.id)
  claim every a in @set.rules {
    every b in @set.rules { ties.never_conflict(a, b) }
  }
  claim @numbering.hub() == @listing.hub
  claim every trip: Trip {
    if trip.can_exist(@listing.hub) { agree_about(@set, @numbering.point(trip), @listing, trip) }
  }

// Whether a rule governs the point, with the id and minutes of the entry that governs the trip.
pub spec fn agree_about(set: RuleSet, point: Point, listing: Listing, trip: Trip) -> Bool {
  any at, rule in set.rules {
    set.governs(at, point) and listing.says(trip, rule.id, rule.minutes())
  }
}

// `airports` has just those that have terminals.
pub data CompiledBook { atlas: Frozen<Atlas>, airports: Map<Code, CompiledAirport> }

pub fn compile(importance: Importance, airports: [Airport], all: [Entry]) -> CompiledBook
    fails LoadError {
  spec source = Source { order: importance.fields, airports, all }

  claim succeeds == source.is_sound()
  claim if fails :tie(first, second, _) { source.has_conflict_between(first, second) }
  claim every code: Code {
    if succeeds { listing_in(result.airports, code) == source.listing(code) }
  }

  claim if succeeds { result.atlas.listed == airports }

  by_airport = group_by_airport(airports, all)
  check_countries(airports)
  atlas = Frozen.of(Atlas.new(airports))
  var compiled = Map<Code, CompiledAirport>()
  for at, airport in airports {
    invariant every done in airports[..at] {
      if not done.terminals.is_empty() {
        listing_in(compiled, done.code) == source.listing_of(done)
      }
    }

    invariant every done in airports[..at] { source.is_sound_at(done) }
    invariant every code, _ in compiled {
      any done in airports { done.code == code and not done.terminals.is_empty() }
    }

    local = by_airport.get(airport.code) else panic("each airport was given a list")
    if airport.terminals.is_empty() and airport.country is not none {
      if local.first() is some(entry) { fail :no_connections(entry.id, airport.code) }
      continue
    }

    compiled[airport.code] = compile_airport(importance, atlas, airport, local)
  }

  CompiledBook { atlas, airports: compiled }
}

fn check_countries(airports: [Airport]) fails LoadError {
  claim succeeds == meaning.have_all_countries_or_none(airports)
  claim never fails :tie(_, _, _)

  without_country = airports.first_where(airport => airport.country is none) else return
  if airports.any(airport => airport.country is not none) { fail :no_country(without_country.code) }
}

pub spec fn listing_in(compiled: Map<Code, CompiledAirport>, code: Code) -> Listing? {
  (try compiled.get(code)).listing
}

fn group_by_airport(airports: [Airport], all: [Entry]) -> Map<Code, List<Entry>> fails LoadError {
  claim succeeds == are_well_labeled(airports, all)
  claim never fails :tie(_, _, _)
  claim every code: Code {
    if succeeds { result.has(code) == is_listed(airports, code) }
  }

  claim if succeeds {
    every code, local in result { local == entries_at(all, code) and have_distinct_ids(local) }
  }

  var by_airport = Map<Code, List<Entry>>(), ids = Set<Text>()
  for at, airport in airports {
    invariant have_distinct_codes(airports[..at])
    invariant every code: Code { by_airport.has(code) == is_listed(airports[..at], code) }

    if by_airport.has(airport.code) { fail :repeated_airport(airport.code) }
    by_airport[airport.code] = []
  }

  for at, entry in all {
    invariant every code, listed in by_airport { listed == entries_at(all[..at], code) }
    invariant have_distinct_ids(all[..at])
    invariant every id in ids {
      any earlier in 0..at { all[earlier].id == id }
    }

    if entry.id.is_blank() { fail :blank_id(entry.airport) }
    if ids.has(entry.id) { fail :repeated_id(entry.id) }
    ids.add(entry.id)
    edit local = by_airport.get(entry.airport) else fail :unlisted_airport(entry.id, entry.airport)
    local.push(entry)
  }

  by_airport
}

fn compile_airport(
  importance: Importance,
  atlas: Frozen<Atlas>,
  airport: Airport,
  local: [Entry],
) -> CompiledAirport fails LoadError {
  spec hub = Hub { airport, listed: atlas.listed }
  spec listing = Listing { order: importance.fields, hub, local }

  proved require atlas.listed.has(airport), have_distinct_ids(local)
  claim succeeds == listing.is_sound()
  claim if succeeds { result.listing == listing }
  claim if fails :tie(first, second, _) { listing.has_conflict_between(first, second) }

  if airport.terminals.is_empty() { fail :no_terminals(airport.code) }
  check_defaults(airport, local)
  check_fields(importance, local)

  numbering = Numbering.new(atlas, airport, local.map(entry => entry.conditions))
  set = RuleSet.new(rules_of(importance, local, numbering))
  proof conflicts_correspond(set.rules, importance, numbering, listing)
  if ties.find_tie(set.rules) is some(tie) {
    fail :tie(tie.first.id, tie.second.id, example(tie, numbering))
  }

  prove every trip: Trip {
    if trip.can_exist(numbering.hub()) { agree_about(set, numbering.point(trip), listing, trip) }
  } by {
    rules_agree_with_entries(set, importance, numbering, listing, trip)
  }

  CompiledAirport { numbering, set, listing: proof_only(listing) }
}

fn check_defaults(airport: Airport, local: [Entry]) fails LoadError {
  claim succeeds == meaning.has_sound_defaults(local)
  claim never fails :tie(_, _, _)

  // This comes first, so that the error names the entry that was meant as the default.
  if local.first_where(each => each.effect == :forbids and each.conditions.is_empty())
      is some(entry) {
    fail :forbidding_default(entry.id)
  }

  if not local.any(entry => entry.is_default()) { fail :no_default(airport.code) }
}

fn check_fields(importance: Importance, local: [Entry]) fails LoadError {
  claim succeeds == every entry in local { is_ranked(importance.fields, entry.conditions) }
  claim never fails :tie(_, _, _)

  for field in Field.all {
    if importance.fields.has(field) { continue }
    if local.first_where(each => each.conditions.names(field)) is some(entry) {
      fail :unranked_field(entry.id, field.name)
    }
  }
}

fn rules_of(importance: Importance, local: [Entry], numbering: Numbering) -> List<Rule>
    fails LoadError {
  proved require have_distinct_ids(local)
  proved require every entry in local { numbering.knows_carriers(entry.conditions) }
  proved require every entry in local { is_ranked(importance.fields, entry.conditions) }
  claim if succeeds { are_rules_for(result, importance, local, numbering) }
  claim if succeeds { result.all_distinct(rule => rule.id) }
  claim succeeds == references_hold(local, numbering.hub())
  claim never fails :tie(_, _, _)

  holes = cancellations(local, numbering)
  var rules = List<Rule>()
  for at, entry in local {
    invariant every rule in rules {
      any done in local[..at] { is_rule_for(rule, done, importance, local, numbering) }
    }

    // No entry has been dropped so far.
    invariant every done in local[..at] {
      if done.effect is not :cancels(_) {
        any rule in rules { is_rule_for(rule, done, importance, local, numbering) }
      }
    }

    demand: Demand = match entry.effect {
      :requires(minutes) => :requires(minutes)
      :forbids => :forbids
      :cancels(_) => continue
    }

    area = Area { region: region_of(entry, numbering), holes: holes.get(entry.id) else [] }
    rule = Rule { id: entry.id, demand, rank: importance.rank(entry.conditions), area }
    prove is_rule_for(rule, entry, importance, local, numbering)
    rules.push(rule)
  }

  rules
}

// Returns the regions where each exception is canceled, by its id.
fn cancellations(local: [Entry], numbering: Numbering) -> Map<Text, List<Region>> fails LoadError {
  proved require have_distinct_ids(local)
  proved require every entry in local { numbering.knows_carriers(entry.conditions) }
  claim if succeeds { are_holes_for(result, local, local, numbering) }
  claim succeeds == references_hold(local, numbering.hub())
  claim never fails :tie(_, _, _)

  var exceptions = Map<Text, Region>(), holes = Map<Text, List<Region>>()
  for at, entry in local {
    invariant are_regions_for(exceptions, local, numbering)
    invariant every done in local[..at] {
      if is_exception(done) {
        exceptions.has(done.id) and numbering.hub().allows(done.conditions)
      }
    }

    if entry.is_exception() { exceptions[entry.id] = region_of(entry, numbering) }
  }

  for at, entry in local {
    invariant are_holes_for(holes, local[..at], local, numbering)
    invariant every done in local[..at] {
      hits_target(done, local, numbering.hub()) and numbering.hub().allows(done.conditions)
    }

    proof a_default_is_allowed(numbering)
    :cancels(target) = entry.effect else continue
    canceled = exceptions.get(target) else fail :not_an_exception(entry.id, target)

    // One that misses its target has a typo, which would leave a withdrawn time in force.
    region = region_of(entry, numbering)
    prove every other in local {
      if is_region_for(canceled, other, numbering) {
        region.meets(canceled) == can_both_match(entry, other, numbering.hub())
      }
    } by {
      regions_meet_at_a_trip(region, entry, canceled, other, numbering)
    }

    prove region.meets(canceled) == hits_target(entry, local, numbering.hub())
    hole = region.intersection(canceled) else fail :cancels_nothing(entry.id, target)
    holes.get_or_insert(target, []).push(hole)
  }

  holes
}

fn region_of(entry: Entry, numbering: Numbering) -> Region fails LoadError {
  proved require numbering.knows_carriers(entry.conditions)
  claim succeeds == numbering.hub().allows(entry.conditions)
  claim if succeeds { is_region_for(result, entry, numbering) }

  numbering.region(entry.conditions) catch e {
    match e {
      :terminal(terminal) => fail :unlisted_terminal(entry.id, terminal)
      :route(end, fault) => fail :bad_route(entry.id, end, fault)
    }
  }
}

// Describes a connection that a tie is about, by the fields that its entries or their cancellations
// narrow down.
fn example(tie: Tie, numbering: Numbering) -> Text {
  proved require any trip: Trip {
    trip.can_exist(numbering.hub()) and numbering.point(trip) == tie.point
  }

  claim never panics

  whole = numbering.whole()
  parts =
    [tie.first.area.region, tie.second.area.region] + tie.first.area.holes + tie.second.area.holes
  details = Field.all
    .filter(field => parts.any(part => part.spans[axis_of(field)] != whole.spans[axis_of(field)]))
    .filter_map(field => "{field.name} {try numbering.value(field, tie.point[axis_of(field)])}")
  if details.is_empty() { "every connection" } else { details.join(", ") }
}
