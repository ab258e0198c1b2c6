import ./entries { Conditions, Field, RouteConditions }
import ./samples {
  cancellation, coming, default_of, exception, forbidding, from_carrier, from_flights,
  from_terminal, going, in_march, route_fields, world, zza,
}

fn load(all: [Entry], airports: [Airport] = [zza], order: [Field] = Field.all) {
  _ = compile(Importance.of(order) else panic("the order is valid"), airports, all)
}

test "an airport is listed once, with terminals and a default" {
  load([default_of(60)])
  expect load([default_of(60)], [zza, zza]) fails :repeated_airport("ZZA")
  expect load([default_of(60)], [Airport { code: "ZZA", terminals: [] }]) fails :no_terminals("ZZA")
  expect load([exception("qx", 30, from_carrier("QX"))]) fails :no_default("ZZA")
}

test "a default needs a number, even beside one that has it" {
  others: List<Entry> = each([], [default_of(60)])
  expect load(others + [forbidding("closed", Conditions {})]) fails :forbidding_default("closed")
  expect load([forbidding("qx", from_carrier("QX"))]) fails :no_default("ZZA")
}

test "either every airport has a country or none has" {
  load([default_of(60)], world)
  var airports = world
  at = each(0..world.size)
  airports[at].country = none
  code = world[at].code
  expect load([default_of(60)], airports) fails :no_country(code)
}

test "an airport without terminals has no entries" {
  stray = Entry { id: "stray", airport: "ZZP", effect: each(:requires(45), :cancels("default")) }
  expect load([default_of(60), stray], world) fails :no_connections("stray", "ZZP")
}

test "an entry has an id of its own" {
  expect load([default_of(60), default_of(60)]) fails :repeated_id("default")
  expect load([default_of(60), exception(" ", 30, from_carrier("QX"))]) fails :blank_id("ZZA")
}

test "an entry's airport and terminals have to be listed" {
  expect load([default_of(60)], []) fails :unlisted_airport("default", "ZZA")
  expect load([default_of(60), exception("t", 30, from_terminal("4"))]) fails :unlisted_terminal(
    "t",
    "4",
  )
}

test "only an exception at the same airport can be canceled" {
  base: List<Entry> = [
    default_of(60),
    exception("qx", 30, from_carrier("QX")),
    cancellation("off", "qx", from_terminal("1")),
  ]
  load(base)

  target = each("default", "off", "stop", "missing")
  expect load(base + [cancellation("stop", target, Conditions {})]) fails :not_an_exception(
    "stop",
    target,
  )

  zzb = Airport { code: "ZZB", terminals: ["1"] }
  elsewhere = [
    Entry { id: "zzb", airport: "ZZB", effect: :requires(45) },
    Entry { id: "stop", airport: "ZZB", effect: :cancels("qx") },
  ]
  expect load(base + elsewhere, [zza, zzb]) fails :not_an_exception("stop", "qx")
}

test "a cancellation that can't match its target is refused" {
  all = [
    default_of(60),
    exception("qx", 30, from_carrier("QX")),
    cancellation("off", "qx", from_carrier("XQ")),
  ]
  expect load(all) fails :cancels_nothing("off", "qx")
}

test "a conflicting tie is refused, with a connection that shows it" {
  expect load([default_of(60), exception("other", 50, Conditions {})]) fails :tie(
    "default",
    "other",
    "every connection",
  )

  dates = [
    default_of(60),
    exception("a", 30, in_march(1, 10)),
    exception("b", 40, in_march(10, 20)),
  ]
  expect load(dates) fails :tie("a", "b", "date 2027-03-10")
}

test "entries that agree, or that never meet, aren't a conflict" {
  load([default_of(60), exception("a", 30, in_march(1, 10)), exception("b", 30, in_march(10, 20))])
  load([default_of(60), exception("a", 30, in_march(1, 9)), exception("b", 40, in_march(10, 20))])
}

test "an entry that forbids ties with any number, and not with another that forbids" {
  base: List<Entry> = [default_of(60), forbidding("a", in_march(1, 10))]
  load(base + [forbidding("b", in_march(10, 20))])
  rival = exception("b", each(0, 999, Int.max_value()), in_march(10, 20))
  expect load(base + [rival]) fails :tie("a", "b", "date 2027-03-10")
  load(base + [rival, cancellation("room", "a", in_march(10, 10))])
}

test "a narrow range ties with a wide one, unless cancellations make room for it" {
  both: List<Entry> = [
    default_of(60),
    exception("narrow", 30, from_flights(150, 159)),
    exception("wide", 40, from_flights(100, 199)),
  ]
  expect load(both) fails :tie("narrow", "wide", "inbound_flight 150")
  load(both + [cancellation("room", "wide", from_flights(150, 159))])

  most = both + [
    cancellation("t1", "wide", from_terminal("1")),
    cancellation("t2", "narrow", from_terminal("2")),
  ]
  expect load(most) fails :tie("narrow", "wide", "inbound_terminal 3, inbound_flight 150")
  load(most + [cancellation("t3", "wide", from_terminal("3"))])

  one_carrier = both + [cancellation("qx", "wide", from_carrier("QX"))]
  expect load(one_carrier) fails :tie(
    "narrow",
    "wide",
    "inbound_carrier (one that no entry names), inbound_flight 150",
  )
}

test "a tie is refused even if a more important entry hides it" {
  everything = exception("top", 50, from_flights(1, 9999))
  all = [
    default_of(60),
    everything,
    exception("a", 30, in_march(1, 1)),
    exception("b", 40, in_march(1, 1)),
  ]
  expect load(all) fails :tie("a", "b", "date 2027-03-01")
}

test "a bad route is refused, with its entry and its end" {
  route = RouteConditions { country: "XA", status: :international }
  base: List<Entry> = [default_of(60), exception("qx", 30, from_carrier("QX"))]
  bad_exception = base + [exception("bad", 30, coming(route))]
  expect load(bad_exception, world) fails :bad_route("bad", :origin, :contradiction)
  bad_cancellation = base + [cancellation("bad", "qx", going(route))]
  expect load(bad_cancellation, world) fails :bad_route("bad", :destination, :contradiction)
}

test "neither an exception nor a cancellation may name a field outside the order" {
  route = RouteConditions { airport: "ZZP", country: "XB", status: :international }
  conditions = Conditions { inbound: coming(route).inbound, outbound: going(route).outbound }
  all = [
    default_of(60),
    exception("qx", 30, from_carrier("QX")),
    each(exception("e", 30, conditions), cancellation("e", "qx", conditions)),
  ]
  load(all, world)

  name = each(route_fields).name
  expect load(all, world, Field.all.filter(field => field.name != name)) fails :unranked_field(
    "e",
    name,
  )
}

test "a cancellation has to meet its target on a flight that can exist" {
  base: List<Entry> = [
    default_of(60),
    exception("p", 45, coming(RouteConditions { airport: "ZZP" })),
  ]
  load(base + [cancellation("off", "p", coming(RouteConditions { status: :international }))], world)
  missing = cancellation("off", "p", coming(RouteConditions { status: :domestic }))
  expect load(base + [missing], world) fails :cancels_nothing("off", "p")
}

fn tie_example(conditions: Conditions, more: [Entry] = [], airports: [Airport] = world) -> Text {
  rivals: List<Entry> = [
    default_of(60),
    exception("a", 30, conditions),
    exception("b", 40, conditions),
  ]
  load(rivals + more, airports) catch :tie(_, _, described) { return described }
  "no tie"
}

test "a tie's example describes the route, where it matters" {
  from_zzb = coming(RouteConditions { airport: "ZZB" })
  expect tie_example(from_carrier("QX")) == "inbound_carrier QX"
  expect tie_example(from_zzb) == "origin ZZB, origin_country XA, inbound_status domestic"

  zzb = Airport { code: "ZZB", terminals: ["1"] }
  zzb_default = Entry { id: "zzb", airport: "ZZB", effect: :requires(45) }
  expect tie_example(from_zzb, [zzb_default], [zza, zzb]) == "origin ZZB"
}

test "a tie counts unlisted countries, and no impossible flight" {
  abroad = going(RouteConditions { status: :international })
  listed = [
    cancellation("xb", "a", going(RouteConditions { country: "XB" })),
    cancellation("xc", "a", going(RouteConditions { country: "XC" })),
  ]
  expect tie_example(abroad, listed)
    == "destination (one that isn't listed), destination_country (one that isn't listed), outbound_status international"

  home = cancellation("xa", "a", going(RouteConditions { country: "XA" }))
  expect tie_example(going(RouteConditions { status: :domestic }), [home]) == "no tie"
}
