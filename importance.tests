import ./entries { FlightConditions, all_dates, all_flights }
import ./samples { route_fields }

test "an order has to list each of the seven fields once" {
  fields = samples.required_fields + each(List<Field>(), route_fields)
  expect Importance.of(fields) is not none
  at = each(0..samples.required_fields.size)
  rest = fields[..at] + fields[at + 1..]
  expect Importance.of(rest) is none
  expect Importance.of(fields + [fields[at]]) is none
  expect Importance.of(rest + [rest[0]]) is none
}

test "an order may list a route's field once, anywhere" {
  field = each(route_fields)
  var fields = samples.required_fields
  fields.insert(each(0..=fields.size), field)
  expect Importance.of(fields) is not none
  expect Importance.of(fields + [field]) is none
}

test "one important field beats all the lesser ones together" {
  only_date = Conditions { dates: all_dates }
  flight = FlightConditions { carrier: "QX", terminal: "1", numbers: all_flights }
  all_but_date = Conditions { inbound: flight, outbound: flight }

  date_first = Importance.of(Field.all.reversed()) else panic("each field is there")
  expect date_first.rank(only_date) > date_first.rank(all_but_date)
  date_last = Importance.of(Field.all) else panic("each field is there")
  expect date_last.rank(only_date) < date_last.rank(all_but_date)
}
