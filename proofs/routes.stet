// Why every number on the axis stands for a route that can exist.

part of routes

pub spec fn RouteAxis.has(self, number: Int) -> Bool {
  @home.first < number <= @atlas.places.size + @home.first
}

pub spec fn RouteAxis.route_at(self, number: Int) -> Route {
  opaque

  require @has(number)
  claim result.can_exist(@hub) and @number(result) == number

  place = @place_at(number)
  Route {
    airport: place.airport else unused_code(@atlas.numbers.keys()),
    country: place.country else unused_code(@atlas.blocks.keys().filter_map(country => country)),
    status: @status_at(number),
  }
}

pub proof fn some_route_can_exist(axis: RouteAxis) {
  claim axis.hub.allows_route(RouteConditions {})

  prove axis.route_at(axis.own).matches(RouteConditions {})
}
