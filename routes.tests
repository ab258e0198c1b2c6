import ./samples { world, zza }

fn axis_at(airport: Airport, airports: [Airport] = world) -> RouteAxis {
  RouteAxis.new(Frozen.of(Atlas.new(airports)), airport)
}

test "an airport goes with just its own country and status, wherever the home country is listed" {
  home = each(world)
  far = each(world.filter(airport => airport != home))
  country: Code = each("XA", "XB", "XC")
  status = each(Status.all)
  axis = axis_at(home)
  conditions = RouteConditions { airport: far.code, country, status }
  if far.country == country and (status == :domestic) == (far.country == home.country) {
    expect axis.span(conditions) == axis.span(RouteConditions { airport: far.code })
  } else {
    expect axis.span(conditions) fails :contradiction
  }
}

test "there's one number for each other airport, each country's unlisted ones, and the rest" {
  home = each(world)
  axis = axis_at(home)
  country: Code = each("XA", "XB", "XC")
  span = axis.span(RouteConditions { country })
  others = world.count(airport => airport.country == country and airport != home)
  expect span.last - span.first + 1 == others + 1
  expect axis.whole().last - axis.whole().first + 1 == 4 + 3 + 1
}

test "only another listed airport, or a listed airport's country, can be named" {
  axis = axis_at(world[0])
  expect axis.span(RouteConditions { airport: "ZZX" }) fails :unlisted_airport("ZZX")
  expect axis.span(RouteConditions { airport: "ZZA" }) fails :own_airport("ZZA")
  expect axis.span(RouteConditions { country: "XZ" }) fails :unlisted_country("XZ")
}

test "without countries, only an airport can be named" {
  axis = axis_at(zza, [zza, Airport { code: "ZZB", terminals: ["1"] }])
  expect axis.span(RouteConditions { airport: "ZZB" }) != axis.whole()
  expect axis.span(RouteConditions { country: "XA" }) fails :unlisted_country("XA")
  expect axis.span(RouteConditions { status: each(Status.all) }) fails :no_countries
}
