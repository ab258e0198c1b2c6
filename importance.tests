import ./entries { FlightConditions, all_dates, all_flights }

test "an order has to list each field once" {
  fields = copy Field.all[..]
  expect Importance.of(fields) is not none
  expect Importance.of(fields[1..]) is none
  expect Importance.of(fields + [:date]) is none
  expect Importance.of(fields[1..] + [:date]) is none
}

test "one important field beats all the lesser ones together" {
  only_date = Conditions { dates: all_dates }
  flight = FlightConditions { carrier: "QX", terminal: "1", numbers: all_flights }
  all_but_date = Conditions { inbound: flight, outbound: flight }

  date_first = Importance.of(Field.all.reversed()) else panic("each field is there")
  expect date_first.rank(only_date) > date_first.rank(all_but_date)
  date_last = Importance.of(Field.all) else panic("each field is there")
  expect date_last.rank(only_date) < date_last.rank(all_but_date)
}
