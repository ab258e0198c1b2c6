// Compares the library with a slow model that tries every connection in a small world. The model is
// written from SPEC.md, NOTES.md and README.md, and calls none of the library's functions.

import random
import time { Date }
import ./connections { Book, Ruling }
import ./entries {
  Airport, Code, Conditions, DateRange, Effect, Entry, Field, FlightConditions, FlightNumber,
  FlightRange, RouteConditions, Status,
}
import ./questions { Connection, Flight }
import ./samples { cancellation, default_of, exception, forbidding, march, required_fields }

// Entries never name CC, and treat every flight number and date after the second alike.
const carriers: List<Code> = ["AA", "BB", "CC"]
const terminals: List<Code> = ["1", "2"]
const numbers: List<FlightNumber> = [1, 2, 9999]
const dates: List<Date> = [march(1), march(2), march(31)]

// Where flights come from and go to, from ZZA in XA. Only the airports that begin with Z are
// listed.
const countries: Map<Code, Code> = Map.of_pairs([
  ("ZZB", "XA"),
  ("ZZP", "XB"),
  ("ZZQ", "XB"),
  ("ZZR", "XC"),
  ("YYA", "XA"),
  ("YYB", "XB"),
  ("YYC", "XC"),
  ("YYZ", "XZ"),
])

const far_ends: List<Code> = countries.keys()
const listed_ends: List<Code> = far_ends.filter(code => code.starts_with("Z"))

fn route_matches(conditions: RouteConditions, airport: Code?) -> Bool {
  code = airport else panic("the route is fully known")
  country = countries.get(code) else panic("the airport is in the model")
  (conditions.airport is none or conditions.airport == code)
    and (conditions.country is none or conditions.country == country)
    and (conditions.status is none or (conditions.status == :domestic) == (country == "XA"))
}

fn flight_matches(conditions: FlightConditions, flight: Flight) -> Bool {
  number = flight.number else panic("the flight is fully known")
  (conditions.carrier is none or conditions.carrier == flight.carrier)
    and (conditions.terminal is none or conditions.terminal == flight.terminal)
    and (conditions.numbers.map(range => range.first <= number <= range.last) else true)
}

fn matches(entry: Entry, connection: Connection) -> Bool {
  date = connection.date else panic("the connection is fully known")
  flight_matches(entry.conditions.inbound, connection.inbound)
    and flight_matches(entry.conditions.outbound, connection.outbound)
    and route_matches(entry.conditions.inbound.route, connection.origin)
    and route_matches(entry.conditions.outbound.route, connection.destination)
    and (entry.conditions.dates.map(range => range.first <= date <= range.last) else true)
}

// `named` says whether the entry has a condition on each field, with the most important first.
data Applicable { id: Text, effect: Effect, named: List<Bool> }

fn in_force(order: [Field], all: [Entry], connection: Connection) -> List<Applicable> {
  var found = List<Applicable>()
  for entry in all {
    if entry.effect is :cancels(_) or not matches(entry, connection) { continue }
    if all.any(other => other.effect == :cancels(entry.id) and matches(other, connection)) {
      continue
    }

    Conditions { inbound, outbound, dates: period } = entry.conditions
    named = order.map(field => match field {
      :inbound_carrier => inbound.carrier is not none
      :outbound_carrier => outbound.carrier is not none
      :inbound_terminal => inbound.terminal is not none
      :outbound_terminal => outbound.terminal is not none
      :inbound_flight => inbound.numbers is not none
      :outbound_flight => outbound.numbers is not none
      :date => period is not none
      :origin => inbound.route.airport is not none
      :origin_country => inbound.route.country is not none
      :inbound_status => inbound.route.status is not none
      :destination => outbound.route.airport is not none
      :destination_country => outbound.route.country is not none
      :outbound_status => outbound.route.status is not none
    })

    found.push(Applicable { id: entry.id, effect: entry.effect, named })
  }

  found
}

fn governing(order: [Field], all: [Entry], connection: Connection) -> Applicable {
  by_id = in_force(order, all, connection).sorted_by(each => each.id[..])
  by_id.first_where(each => by_id.all(other => other.named <= each.named))
    else panic("there's a default")
}

fn flight_completions(flight: Flight) -> List<Flight> {
  var found = List<Flight>()
  for carrier in carriers.filter(each => flight.carrier is none or flight.carrier == each) {
    for number in numbers.filter(each => flight.number is none or flight.number == each) {
      for terminal in terminals.filter(each => flight.terminal is none or flight.terminal == each) {
        found.push(Flight { carrier, number, terminal })
      }
    }
  }

  found
}

// A missing origin or destination is filled in with each of `ends`.
fn completions(connection: Connection, ends: [Code]) -> List<Connection> {
  origins = ends.filter(each => connection.origin is none or connection.origin == each)
  destinations =
    ends.filter(each => connection.destination is none or connection.destination == each)
  var found = List<Connection>()
  for inbound in flight_completions(connection.inbound) {
    for outbound in flight_completions(connection.outbound) {
      for date in dates.filter(each => connection.date is none or connection.date == each) {
        for origin in origins {
          for destination in destinations {
            found.push(Connection { airport: "ZZA", inbound, outbound, date, origin, destination })
          }
        }
      }
    }
  }

  found
}

// Whether loading should fail: an entry contradicts itself, a default forbids, a cancellation
// misses its target, or entries tie and disagree.
fn is_faulty(order: [Field], all: [Entry], world: [Connection]) -> Bool {
  for entry in all {
    if not world.any(each => matches(entry, each)) { return true }
    if entry.effect == :forbids and entry.conditions == Conditions {} { return true }
    target = all.first_where(other => entry.effect == :cancels(other.id)) else continue
    if not world.any(each => matches(entry, each) and matches(target, each)) { return true }
  }

  world.any(connection => {
    found = in_force(order, all, connection)
    found.any(a => found.any(b => a.named == b.named and a.effect != b.effect))
  })
}

fn maybe<T: Copy + Owned>(edit rng: random.Rng, percent: Int, choices: [T]) -> T? {
  if rng.below(100) >= percent { return none }
  choices[rng.below(choices.size)]
}

fn draw_conditions(edit rng: random.Rng) -> Conditions {
  spans = [(0, 0), (0, 1), (1, 1), (1, 2), (0, 2)]
  ranges = spans.map(((first, last)) => FlightRange { first: numbers[first], last: numbers[last] })

  // The third date stands for all the others, so only a range with no ends can include it.
  periods: List<DateRange> = spans[..3].map(((first, last)) => DateRange {
    first: dates[first],
    last: dates[last],
  }) + [entries.all_dates]

  sides = List.filled_by(2, _ => FlightConditions {
    carrier: maybe(edit rng, 20, carriers[..2]),
    terminal: maybe(edit rng, 30, terminals),
    numbers: maybe(edit rng, 20, ranges),
  })

  Conditions { inbound: sides[0], outbound: sides[1], dates: maybe(edit rng, 20, periods) }
}

// These leave out carriers, flights and dates, so that there's time to try every pair of routes.
fn draw_route_conditions(edit rng: random.Rng) -> Conditions {
  sides = List.filled_by(2, _ => {
    // The conditions mostly describe one airport, or nearly every book would have a contradiction.
    ends = if rng.below(8) == 0 { listed_ends } else { [listed_ends[rng.below(listed_ends.size)]] }
    nations = ends.filter_map(code => countries.get(code))
    statuses: List<Status> =
      nations.map(each => if each == "XA" { :domestic } else { :international })
    route = RouteConditions {
      airport: maybe(edit rng, 25, ends),
      country: maybe(edit rng, 25, nations),
      status: maybe(edit rng, 30, statuses),
    }

    FlightConditions { terminal: maybe(edit rng, 20, terminals), route }
  })

  Conditions { inbound: sides[0], outbound: sides[1] }
}

fn draw_entries(
  edit rng: random.Rng,
  can_forbid: Bool,
  draw: fn(edit random.Rng) -> Conditions,
) -> List<Entry> {
  var all: List<Entry> = [default_of(10 * rng.below(6))]
  for at in 0..rng.below(14) {
    conditions = draw(edit rng)
    forbids = can_forbid and rng.below(100) < 40
    all.push(
      if forbids {
        forbidding("e{at}", conditions)
      } else {
        exception("e{at}", 10 * rng.below(6), conditions)
      }
    )
    while conditions != Conditions {} and rng.below(4) == 0 {
      all.push(cancellation("c{all.size}", "e{at}", draw(edit rng)))
    }
  }

  all
}

fn draw_connection(edit rng: random.Rng) -> Connection {
  known = [30, 70, 100][rng.below(3)]
  flights = List.filled_by(2, _ => Flight {
    carrier: maybe(edit rng, known, carriers),
    number: maybe(edit rng, known, numbers),
    terminal: maybe(edit rng, known, terminals),
  })

  Connection {
    airport: "ZZA",
    inbound: flights[0],
    outbound: flights[1],
    date: maybe(edit rng, known, dates),
  }
}

fn expect_agreement(
  book: Book,
  order: [Field],
  all: [Entry],
  connection: Connection,
  ends: [Code],
) {
  possible = Set.of(completions(connection, ends).map(each => governing(order, all, each))).keys()
  times = possible.filter_map(each => {
    :requires(minutes) = each.effect else return none
    Ruling { entry: each.id, minutes }
  })

  forbidders = possible.filter(each => each.effect == :forbids).sorted_by(each => each.id[..])
  first_forbidder =
    forbidders.first_where(each => forbidders.all(other => other.named <= each.named))?.id
  match book.requirement(connection) {
    :exact(only) => { expect times == [only] and forbidders.is_empty() }
    :between(shortest, longest) => {
      expect times.size > 1 and forbidders.is_empty() and are_bounds(shortest, longest, times)
    }
    :partly_forbidden(shortest, longest, entry) => {
      expect first_forbidder == entry and are_bounds(shortest, longest, times)
    }
    :forbidden(entry, is_exact) => {
      expect first_forbidder == entry and times.is_empty() and is_exact == (forbidders.size == 1)
    }
  }

  for layover in -10..=60 by 10 {
    verdict = book.check(connection, 1m * layover).verdict
    workable = times.count(each => each.minutes <= layover)
    expect (verdict == :approved) == (workable == possible.size)
    expect (verdict == :too_short) == (workable == 0 and not times.is_empty())
    expect (verdict == :forbidden) == times.is_empty()
  }
}

fn are_bounds(shortest: Ruling, longest: Ruling, times: [Ruling]) -> Bool {
  times.has(shortest)
    and times.has(longest)
    and times.all(each => shortest.minutes <= each.minutes <= longest.minutes)
}

test "random books agree with the model, in whatever order their entries are listed" {
  set_time_limit(120s)
  can_forbid = each(false, true)
  airports = [Airport { code: "ZZA", terminals }]
  ends = far_ends[..1]  // These entries treat every route alike.
  world = completions(Connection { airport: "ZZA" }, ends)
  var rng = random.new(1), loaded = 0, refused = 0
  for _ in 0..1500 {
    var order = required_fields, all = draw_entries(edit rng, can_forbid, draw_conditions)
    rng.shuffle(edit order)
    book = Book.new(order, airports, all) catch e {
      expect e is :tie(_, _, _) | :cancels_nothing(_, _)
        or (can_forbid and e is :forbidding_default(_))
      expect is_faulty(order, all, world)
      refused += 1
      continue
    }

    expect not is_faulty(order, all, world)
    loaded += 1
    rng.shuffle(edit all)
    shuffled = Book.new(order, airports, all)
    for _ in 0..12 {
      connection = draw_connection(edit rng)
      expect_agreement(book, order, all, connection, ends)
      expect shuffled.requirement(connection) == book.requirement(connection)
    }
  }

  // The comparison would show little if the books that are drawn were nearly all of one kind.
  expect loaded >= 400 and refused >= 400
}

test "random books with routes agree with the model, in whatever order their airports are listed" {
  set_time_limit(120s)
  can_forbid = each(false, true)
  var airports =
    listed_ends.map(code => Airport { code, terminals: [], country: countries.get(code) })
  airports.push(Airport { code: "ZZA", terminals, country: "XA" })
  flight = Flight { carrier: "AA", number: 1 }
  plain = Connection { airport: "ZZA", inbound: flight, outbound: flight, date: march(1) }
  world = completions(plain, far_ends)
  var rng = random.new(2), loaded = 0, refused = 0
  for _ in 0..1500 {
    var order = copy Field.all[..]
    rng.shuffle(edit order)
    rng.shuffle(edit airports)
    all = draw_entries(edit rng, can_forbid, draw_route_conditions)
    book = Book.new(order, airports, all) catch e {
      expect e is :tie(_, _, _) | :cancels_nothing(_, _) | :bad_route(_, _, :contradiction)
        or (can_forbid and e is :forbidding_default(_))
      expect is_faulty(order, all, world)
      refused += 1
      continue
    }

    expect not is_faulty(order, all, world)
    loaded += 1
    for _ in 0..12 {
      connection = Connection {
        ..plain,
        inbound: Flight { ..flight, terminal: maybe(edit rng, 50, terminals) },
        outbound: Flight { ..flight, terminal: maybe(edit rng, 50, terminals) },
        origin: maybe(edit rng, 50, listed_ends),
        destination: maybe(edit rng, 50, listed_ends),
      }

      expect_agreement(book, order, all, connection, far_ends)
    }
  }

  expect loaded >= 400 and refused >= 400
}
