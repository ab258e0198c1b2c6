import ./samples {
  cancellation, coming, default_of, exception, forbidding, from_carrier, from_flights,
  from_terminal, going, in_march, march, required_fields, route_fields, world, zza,
}

fn book_of(all: [Entry]) -> Book { Book.new(Field.all, [zza], all) }

fn arriving(flight: Flight) -> Connection { Connection { airport: "ZZA", inbound: flight } }

fn exactly(entry: Str, minutes: Int) -> Requirement { :exact(Ruling { entry, minutes }) }

fn ranging(shortest: (Str, Int), longest: (Str, Int)) -> Requirement {
  :between(
    Ruling { entry: shortest.0, minutes: shortest.1 },
    Ruling { entry: longest.0, minutes: longest.1 },
  )
}

test "an exception governs its carrier, and the default governs the others" {
  book = book_of([default_of(60), exception("qx", 40, from_carrier("QX"))])
  expect book.requirement(arriving(Flight { carrier: "QX" })) == exactly("qx", 40)
  expect book.requirement(arriving(Flight { carrier: "ZB" })) == exactly("default", 60)
  expect book.requirement(arriving(Flight {})) == ranging(("qx", 40), ("default", 60))
}

test "the declared order decides between matching entries" {
  all = [
    default_of(60),
    exception("qx", 40, from_carrier("QX")),
    exception("t2", 75, from_terminal("2")),
  ]
  both = arriving(Flight { carrier: "QX", terminal: "2" })
  expect Book.new(Field.all, [zza], all).requirement(both) == exactly("qx", 40)
  expect Book.new(Field.all.reversed(), [zza], all).requirement(both) == exactly("t2", 75)
  expect Book.new([:date], [zza], all) fails :bad_importance
}

test "ranges include both ends" {
  book = book_of([
    default_of(60),
    exception("flights", 30, from_flights(100, 199)),
    exception("fair", 90, in_march(10, 12)),
  ])
  for (number, minutes) in [(99, 60), (100, 30), (199, 30), (200, 60)] {
    connection = Connection { ..arriving(Flight { number }), date: march(1) }
    expect book.requirement(connection) is :exact(found) and found.minutes == minutes
  }

  for (day, minutes) in [(9, 60), (10, 90), (12, 90), (13, 60)] {
    connection = Connection { ..arriving(Flight { number: 1 }), date: march(day) }
    expect book.requirement(connection) is :exact(found) and found.minutes == minutes
  }
}

test "the default isn't a possibility if every terminal has an exception" {
  repeats = Airport { code: "ZZA", terminals: ["1", "2", "1"] }
  all = [
    default_of(120),
    exception("t1", 30, from_terminal("1")),
    exception("t2", 50, from_terminal("2")),
  ]
  unknown = arriving(Flight {})
  expect Book.new(Field.all, [repeats], all).requirement(unknown) == ranging(("t1", 30), ("t2", 50))
  expect book_of(all).requirement(unknown) == ranging(("t1", 30), ("default", 120))
}

test "no single entry is named if another with the same time could govern" {
  book = book_of([default_of(60), exception("t1", 60, from_terminal("1"))])
  expect book.requirement(arriving(Flight {})) == ranging(("t1", 60), ("default", 60))
}

test "an unknown airport or terminal doesn't get the default" {
  book = book_of([default_of(60)])
  expect book.requirement(Connection { airport: "ZZB" }) fails :unknown_airport("ZZB")
  expect book.requirement(arriving(Flight { terminal: "4" })) fails :unknown_terminal("ZZA", "4")
}

test "nobody connects at an airport without terminals" {
  book = Book.new(Field.all, world, [default_of(60)])
  expect book.requirement(Connection { airport: "ZZP" }) fails :no_connections("ZZP")
}

test "an origin or a destination has to be another listed airport" {
  order = each(required_fields, required_fields + route_fields)
  book = Book.new(order, each(world, [zza]), [default_of(60)])
  here = Connection { airport: "ZZA" }
  expect book.requirement(Connection { ..here, origin: "ZZX" }) fails :unknown_end(:origin, "ZZX")
  back = Connection { ..here, destination: "ZZA" }
  expect book.requirement(back) fails :same_airport(:destination, "ZZA")
}

test "an airport settles its flight's country and status" {
  book = Book.new(Field.all, world, [
    default_of(60),
    exception("xb", 120, coming(RouteConditions { country: "XB" })),
    exception("home", 40, going(RouteConditions { status: :domestic })),
  ])
  from_zzr = Connection { airport: "ZZA", origin: "ZZR" }
  expect book.requirement(Connection { airport: "ZZA", origin: "ZZQ" }) == exactly("xb", 120)
  expect book.requirement(Connection { ..from_zzr, destination: "ZZB" }) == exactly("home", 40)
  expect book.requirement(Connection { ..from_zzr, destination: "ZZR" }) == exactly("default", 60)
  expect book.requirement(from_zzr) == ranging(("home", 40), ("default", 60))
}

test "where an exception is canceled, the next best entry governs" {
  book = book_of([
    default_of(60),
    exception("t2", 75, from_terminal("2")),
    exception("qx", 40, from_carrier("QX")),
    cancellation("charters", "qx", from_flights(9000, 9999)),
  ])

  charter = Flight { carrier: "QX", number: 9000 }
  expect book.requirement(arriving(Flight { ..charter, terminal: "2" })) == exactly("t2", 75)
  expect book.requirement(arriving(Flight { ..charter, terminal: "1" })) == exactly("default", 60)
  expect book.requirement(arriving(Flight { ..charter, number: 8999 })) == exactly("qx", 40)
  expect book.requirement(arriving(Flight { carrier: "QX" })) == ranging(("qx", 40), ("t2", 75))
}

test "a cancellation with no conditions withdraws its exception" {
  book = book_of([
    default_of(60),
    exception("qx", 40, from_carrier("QX")),
    cancellation("withdrawn", "qx", Conditions {}),
  ])
  expect book.requirement(arriving(Flight {})) == exactly("default", 60)
}

// Trying each mix of these flights and days would run past a test's limit.
test "a few hundred cancellations don't stall a lookup" {
  var all: List<Entry> = [default_of(60), exception("qx", 40, from_carrier("QX"))]
  for terminal in zza.terminals {
    all.push(exception("t{terminal}", 50, from_terminal(terminal)))
  }

  for n in 2..=400 by 2 {
    flight = from_flights(n, n).inbound
    day = Date.from_day_number(march(1).day_number() + n)
    all += [
      cancellation("in{n}", "qx", Conditions { inbound: flight }),
      cancellation("out{n}", "qx", Conditions { outbound: flight }),
      cancellation("day{n}", "qx", Conditions { dates: DateRange { first: day, last: day } }),
    ]
  }

  found = book_of(all).requirement(arriving(Flight { carrier: "QX" }))
  expect found == ranging(("qx", 40), ("t3", 50))
}

test "exactly the minimum time is enough" {
  book = book_of([default_of(60)])
  expect book.check(arriving(Flight {}), 60m).verdict == :approved
  expect book.check(arriving(Flight {}), 60m - 1us).verdict == :too_short
}

test "a flight that has already left is never approved" {
  book = book_of([default_of(0)])
  expect book.check(arriving(Flight {}), 0m).verdict == :approved
  expect book.check(arriving(Flight {}), 0m - 1us).verdict == :too_short
}

test "no layover is long enough for an enormous minimum" {
  book = book_of([default_of(Int.max_value())])
  expect book.check(arriving(Flight {}), Duration.from_ms(Int.max_value())).verdict == :too_short
}

test "with a terminal unknown, approval needs time for the worst one" {
  book = book_of([default_of(45), exception("t3", 90, from_terminal("3"))])
  verdicts = [44m, 45m, 89m, 90m].map(layover => book.check(arriving(Flight {}), layover).verdict)
  expect verdicts == [:too_short, :depends, :depends, :approved]
  expect book.check(arriving(Flight { terminal: "1" }), 45m).verdict == :approved
}

test "no layover is enough for what an entry forbids, unless it's outranked or canceled" {
  book = book_of([
    default_of(60),
    forbidding("t2", from_terminal("2")),
    exception("qx", 40, from_carrier("QX")),
    cancellation("charters", "t2", from_flights(9000, 9999)),
  ])

  flight = Flight { carrier: "ZB", number: 1, terminal: "2" }
  expect book.check(arriving(flight), each(0m - 5m, 0m, 17h, Duration.from_ms(Int.max_value())))
    == Decision { verdict: :forbidden, requirement: :forbidden("t2", true) }
  expect book.requirement(arriving(Flight { ..flight, carrier: "QX" })) == exactly("qx", 40)
  expect book.requirement(arriving(Flight { ..flight, number: 9000 })) == exactly("default", 60)
}

test "a connection that may be forbidden is never approved, and has the other entries' times" {
  book = book_of([
    default_of(45),
    forbidding("t2", from_terminal("2")),
    exception("t3", 90, from_terminal("3")),
  ])

  expect book.requirement(arriving(Flight {})) == :partly_forbidden(
    Ruling { entry: "default", minutes: 45 },
    Ruling { entry: "t3", minutes: 90 },
    "t2",
  )

  verdicts = [44m, 45m, 90m, 720h].map(layover => book.check(arriving(Flight {}), layover).verdict)
  expect verdicts == [:too_short, :depends, :depends, :depends]
}

test "entries can forbid every possibility between them, and the most important is named" {
  by_terminal = zza.terminals.map(terminal => forbidding("t{terminal}", from_terminal(terminal)))
  book =
    book_of(by_terminal.reversed() + [default_of(60), forbidding("with-qx", from_carrier("QX"))])
  expect book.requirement(arriving(Flight { carrier: "ZB" })) == :forbidden("t1", false)
  expect book.requirement(arriving(Flight { carrier: "QX" })) == :forbidden("with-qx", true)
  expect book.check(arriving(Flight {}), 17h)
    == Decision { verdict: :forbidden, requirement: :forbidden("with-qx", false) }
}

test "an entry that forbids doesn't stop an approval if it's hidden everywhere" {
  book = book_of([
    default_of(60),
    forbidding("t2", from_terminal("2")),
    exception("qx", 40, from_carrier("QX")),
  ])
  expect book.check(arriving(Flight { carrier: "QX" }), 40m).verdict == :approved
}

test "a book can be loaded from CSV" {
  book = Book.load(
    Field.all,
    "airport,terminals\nZZA,1 2",
    "id,airport,minutes,inbound_terminal\nbase,ZZA,45,\nfar,ZZA,70,2",
  )
  expect book.requirement(arriving(Flight {})) == ranging(("base", 45), ("far", 70))
}
