import ./samples { march }

fn raw(text: Str) -> List<u8> { copy text.bytes }

fn full_question() -> Question {
  Question {
    airport: raw("ZZA"),
    inbound: RawFlight { carrier: raw("QX"), number: 1, terminal: raw("1") },
    outbound: RawFlight { carrier: raw("ZB"), number: 9999, terminal: raw("2") },
    date: RawDate { year: 2027, month: 3, day: 31 },
    origin: raw("ZZP"),
    destination: raw("ZZB"),
  }
}

fn expect_malformed(question: Question, detail: Detail) {
  expect question.connection() fails :malformed(detail)
}

test "each detail goes to its own place, and a missing one stays missing" {
  expect Question { airport: raw("ZZA") }.connection() == Connection { airport: "ZZA" }
  expect full_question().connection() == Connection {
    airport: "ZZA",
    inbound: Flight { carrier: "QX", number: 1, terminal: "1" },
    outbound: Flight { carrier: "ZB", number: 9999, terminal: "2" },
    date: march(31),
    origin: "ZZP",
    destination: "ZZB",
  }
}

test "a malformed code is named" {
  full = full_question()
  bad: List<u8> = each(raw("qx"), raw("QX "), [], [0xff])
  expect_malformed(Question { ..full, airport: bad }, :airport)
  expect_malformed(Question { ..full, origin: bad }, :origin)
  expect_malformed(Question { ..full, destination: bad }, :destination)
  expect_malformed(Question { ..full, inbound: RawFlight { carrier: bad } }, :inbound_carrier)
  expect_malformed(Question { ..full, outbound: RawFlight { carrier: bad } }, :outbound_carrier)
  expect_malformed(Question { ..full, inbound: RawFlight { terminal: bad } }, :inbound_terminal)
  expect_malformed(Question { ..full, outbound: RawFlight { terminal: bad } }, :outbound_terminal)
}

test "a malformed flight number is named" {
  bad = RawFlight { number: each(-1, 0, 10_000, Int.max_value()) }
  expect_malformed(Question { ..full_question(), inbound: bad }, :inbound_flight)
  expect_malformed(Question { ..full_question(), outbound: bad }, :outbound_flight)
}

test "a malformed date is named" {
  (year, month, day) = each(
    (2027, 2, 30),
    (2027, 13, 1),
    (2027, 0, 0),
    (10_000, 1, 1),
    (-1, 1, 1),
    (27, 7, 1),
    (999, 12, 31),
  )
  expect_malformed(Question { ..full_question(), date: RawDate { year, month, day } }, :date)
}
