// Numbers the places that one airport's flights can come from or go to, so that a condition on an
// airport, a country or a status is a span.
//
// The axis is the atlas, turned to begin with the home country's airports. The blocks that came
// before those move to the end, so all that's abroad is together:
//
//     domestic   | international
//     home block | later blocks | unlisted countries | earlier blocks
//
// No flight comes from the airport itself, so its own number stands for the unlisted airports at
// home. Each number is then a route that can exist, which keeps impossible ones out of any search.

part proofs/routes

import ./atlas { Atlas, Place }
import ./core/regions { Span }
import ./entries { Airport, Code, RouteConditions, Status }
import ./meaning { Hub, Route, is_listed }
import ./problems { RouteFault }
import ./proofs/codes { unused_code }

const unlisted = "(one that isn't listed)"

pub type RouteAxis { atlas: Frozen<Atlas>, home: Span, own: Size, pub readonly hub: ProofOnly<Hub> }
  claim @hub.listed == @atlas.listed and @atlas.listed.has(@hub.airport)
  claim @atlas.blocks.get(@hub.airport.country) == @home
  claim @atlas.numbers.get(@hub.airport.code) == @own
  claim 0 <= @home.first < @own <= @home.last < @atlas.places.size

pub fn RouteAxis.new(take atlas: Frozen<Atlas>, airport: Airport) -> RouteAxis {
  proved require atlas.listed.has(airport)
  claim result.hub == Hub { airport, listed: atlas.listed }

  RouteAxis {
    home: atlas.blocks.get(airport.country) else panic("each country has a block"),
    own: atlas.numbers.get(airport.code) else panic("each airport has a number"),
    hub: proof_only(Hub { airport, listed: atlas.listed }),
    atlas,
  }
}

pub spec fn RouteAxis.number(self, route: Route) -> Int {
  opaque
  if @atlas.numbers.get(route.airport) is some(number) { return @turned(number) }
  if route.status == :domestic { return @own }
  block = @atlas.blocks.get(route.country) else return @elsewhere()
  @turned(block.first)
}

// Whether the span has the number of each route that can exist and matches, and no other numbers.
pub spec fn RouteAxis.is_span_for(self, span: Span, conditions: RouteConditions) -> Bool {
  @has(span.first) and @has(span.last) and every route: Route {
    if route.can_exist(@hub) {
      (span.first <= @number(route) <= span.last) == route.matches(conditions)
    }
  }
}

pub fn RouteAxis.span(self, conditions: RouteConditions) -> Span fails RouteFault {
  claim succeeds == @hub.allows_route(conditions)
  claim if succeeds { @is_span_for(result, conditions) }
  claim if conditions.country is none and conditions.status is none {
    if conditions.airport is some(code) and not is_listed(@hub.listed, code) {
      fails :unlisted_airport(code)
    } else if conditions.airport is some(code) and code == @hub.airport.code {
      fails :own_airport(code)
    } else {
      succeeds
    }
  }

  by_airport = if conditions.airport is some(code) { @airport_span(code) } else { @whole() }
  by_country = if conditions.country is some(code) { @country_span(code) } else { @whole() }
  by_status = if conditions.status is some(status) { @status_span(status) } else { @whole() }
  by_place = by_airport.intersection(by_country) else fail :contradiction
  span = by_place.intersection(by_status) else fail :contradiction
  prove @route_at(span.first).matches(conditions)
  span
}

pub fn RouteAxis.whole(self) -> Span {
  claim @is_span_for(result, RouteConditions {})

  Span { first: @home.first + 1, last: @elsewhere() + @home.first }
}

// These three describe a number, for the example in a tie's error.
pub fn RouteAxis.airport_text(self, number: Int) -> Text {
  if @place_at(number).airport is some(code) { code } else { unlisted }
}

pub fn RouteAxis.country_text(self, number: Int) -> Text? {
  if not @has_countries() { return none }
  if @place_at(number).country is some(code) { code } else { unlisted }
}

pub fn RouteAxis.status_text(self, number: Int) -> Text? {
  if @has_countries() { @status_at(number).name } else { none }
}

fn RouteAxis.status_at(self, number: Int) -> Status {
  if number <= @home.last { :domestic } else { :international }
}

fn RouteAxis.place_at(self, number: Int) -> Place {
  if number == @elsewhere() { return Place { airport: none, country: none } }
  place = @atlas.places[if number > @elsewhere() { number - @elsewhere() - 1 } else { number }]
  if number == @own { Place { ..place, airport: none } } else { place }
}

// The number of all the airports in unlisted countries.
fn RouteAxis.elsewhere(self) -> Int { @atlas.places.size }

// Returns where one of the atlas's numbers is on the axis.
fn RouteAxis.turned(self, number: Int) -> Int {
  if number < @home.first { @elsewhere() + 1 + number } else { number }
}

fn RouteAxis.airport_span(self, code: Code) -> Span fails RouteFault {
  claim if succeeds { @is_span_for(result, RouteConditions { airport: code }) }

  number = @atlas.numbers.get(code) else fail :unlisted_airport(code)
  if number == @own { fail :own_airport(code) }
  Span { first: @turned(number), last: @turned(number) }
}

fn RouteAxis.country_span(self, code: Code) -> Span fails RouteFault {
  claim if succeeds { @is_span_for(result, RouteConditions { country: code }) }

  block = @atlas.blocks.get(code) else fail :unlisted_country(code)
  if block == @home { return @status_span(:domestic) }

  prove @atlas.places[@home.first].country == @hub.airport.country

  // A foreign block is all on one side of the home block, so turning the atlas keeps it together.
  prove block.last < @home.first or @home.first < block.first
  prove every route: Route {
    if route.can_exist(@hub) {
      (@turned(block.first) <= @number(route) <= @turned(block.last)) == (route.country == code)
    }
  } by {
    block_has_its_country(self, code, block, route)
  }

  Span { first: @turned(block.first), last: @turned(block.last) }
}

fn RouteAxis.status_span(self, status: Status) -> Span fails RouteFault {
  claim succeeds == (@hub.airport.country is not none)
  claim if succeeds { @is_span_for(result, RouteConditions { status }) }

  if not @has_countries() { fail :no_countries }

  match status {
    :domestic => Span { ..@whole(), last: @home.last }
    :international => Span { ..@whole(), first: @home.last + 1 }
  }
}

fn RouteAxis.has_countries(self) -> Bool { @atlas.places[@own].country is not none }
