// Why every number on the axis stands for a route that can exist.

part of routes

pub spec fn RouteAxis.has(self, number: Int) -> Bool {
  @home.first < number <= @atlas.places.size + @home.first
}

pub spec fn RouteAxis.route_at(self, number: Int) -> Route {
  opaque

  require @has(number)
  claim result.can_exist(@hub) and @number(result) == number

  place = @place_at(number)
  Route {
    airport: place.airport else unused_code(@atlas.numbers.keys()),
    country: place.country else unused_code(@atlas.blocks.keys().filter_map(country => country)),
    status: @status_at(number),
  }
}

pub proof fn some_route_can_exist(axis: RouteAxis) {
  claim axis.hub.allows_route(RouteConditions {})

  prove axis.route_at(axis.own).matches(RouteConditions {})
}

proof fn block_has_its_country(axis: RouteAxis, code: Code, block: Span, route: Route) {
  require axis.atlas.blocks.get(code) == block, block != axis.home, route.can_exist(axis.hub)
  require block.last < axis.home.first or axis.home.first < block.first
  claim (axis.turned(block.first) <= axis.number(route) <= axis.turned(block.last))
    == (route.country == code)

  prove axis.hub.airport.country is some(home) and home != code

  if axis.atlas.listed.first_where(each => each.code == route.airport) is some(airport)
      and axis.atlas.numbers.get(route.airport) is some(number) {
    prove airport.country == route.country
    prove axis.atlas.places[number].country == route.country
    prove (block.first <= number <= block.last) == (route.country == code)
  } else if axis.atlas.blocks.get(route.country) is some(other) {
    prove axis.atlas.places[other.first].country == route.country
    prove axis.atlas.places[axis.own].country == axis.hub.airport.country
  }
}
