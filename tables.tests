import ./entries { DateRange, FlightRange, all_dates }
import ./samples {
  cancellation, default_of, exception, forbidding, from_flights, march, world, zza,
}

fn refusal(text: Str) -> Text {
  _ = read_entries(text) catch e { return "{e}" }
  "accepted"
}

test "each column goes to its own condition" {
  text = """
    id,airport,minutes,cancels,inbound_carrier,outbound_carrier,inbound_terminal,outbound_terminal,inbound_flight,outbound_flight,first_date,last_date,note
    full,ZZA,35,,QX,ZB,1,2,100-199,7,2027-03-01,2027-03-09,"a note, with a comma"
    default, ZZA, 60, , , , , , , , , ,
    off,ZZA,,full,,,,,0150,,,,
    """
  conditions = Conditions {
    inbound: FlightConditions {
      carrier: "QX",
      terminal: "1",
      numbers: FlightRange { first: 100, last: 199 },
    },
    outbound: FlightConditions {
      carrier: "ZB",
      terminal: "2",
      numbers: FlightRange { first: 7, last: 7 },
    },
    dates: DateRange { first: march(1), last: march(9) },
  }

  expect read_entries(text) == [
    exception("full", 35, conditions),
    default_of(60),
    cancellation("off", "full", from_flights(150, 150)),
  ]
}

test "each of a route's columns goes to its own condition" {
  text = """
    id,airport,minutes,origin,destination,origin_country,destination_country,inbound_status,outbound_status
    a,ZZA,5,ZZP,ZZB,XB,XA,international, domestic
    """
  found = read_entries(text)[0].conditions
  expect found.inbound.route
    == RouteConditions { airport: "ZZP", country: "XB", status: :international }
  expect found.outbound.route
    == RouteConditions { airport: "ZZB", country: "XA", status: :domestic }
}

test "a malformed route is refused, with its entry" {
  column = each("origin", "destination", "origin_country", "destination_country")
  expect refusal("id,airport,minutes,{column}\ntypo,ZZA,5,zzp")
    == "entries, line 2: {column} of entry typo has to be capital letters and digits"
}

test "a status is domestic or international" {
  column = each("inbound_status", "outbound_status")
  cell = each("intl", "Domestic", "0")
  expect refusal("id,airport,minutes,{column}\ntypo,ZZA,5,{cell}")
    == "entries, line 2: {column} of entry typo has to be domestic or international"
}

test "a range of dates may be open at either end" {
  found = read_entries(
    "id,airport,minutes,first_date,last_date\na,ZZA,5,2027-03-02,\nb,ZZA,5,,2027-03-02"
  )
  expect found[0].conditions.dates == DateRange { first: march(2), last: all_dates.last }
  expect found[1].conditions.dates == DateRange { first: all_dates.first, last: march(2) }
}

test "an entry's date is read just when its year is from 1000 to 9999" {
  column = each("first_date", "last_date")
  for year in 0..=10_000 {
    for written in ["{year}", year.zero_pad(4)] {
      outcome = refusal("id,airport,minutes,{column}\na,ZZA,5,{written}-07-01")
      expect outcome
        == if 1000 <= year <= 9999 {
          "accepted"
        } else {
          "entries, line 2: {column} has to be a date such as 2027-07-01, in a year from 1000 to 9999"
        }
    }
  }
}

test "a date is just a date, however a spreadsheet writes it" {
  cell = each(" 2027-03-02\t", "\"2027-03-02\"", "2027-03-02 00:00:00")
  found = read_entries("id,airport,minutes,first_date,last_date\na,ZZA,5,{cell},\" \"")
  expect found[0].conditions.dates == DateRange { first: march(2), last: all_dates.last }
}

test "an airport's terminals have spaces between them" {
  expect read_airports("airport,terminals\r\nZZA,1 2  3\r\n") == [zza]
  expect read_airports("airport,terminals\nZZA,1;2") fails :bad_table("airports", 2, _)
}

test "an airport may have a country, which is a code" {
  expect read_airports("airport,terminals,country\nZZA,1 2 3,XA\nZZB,,XA") == world[..2]
  expect read_airports("airport,terminals,country\nZZA,1 2 3,") == [zza]
  expect read_airports("airport,terminals,country\nZZA,1,xa") fails :bad_table("airports", 2, _)
}

test "a column that isn't understood is refused" {
  expect refusal("id,airport,minutes,aircraft\na,ZZA,5,A320")
    == "entries, line 1: unknown column \"aircraft\""
}

test "an empty file isn't a table" {
  expect read_airports("") fails :bad_table("airports", 1, "missing column \"airport\"")
  expect refusal("") == "entries, line 1: missing column \"id\""
}

test "a header is accepted just when it has the columns that every row needs" {
  var names = List<Text>()
  for name in ["note", "id", "terminals", "minutes", "airport"] {
    if each(false, true) { names.push(name) }
  }

  header = names.join(each(",", ", ")) + each("", "\n")
  if names.has("airport") and names.has("id") and not names.has("terminals") {
    expect read_entries(header) == []
  } else {
    expect read_entries(header) fails :bad_table("entries", _, _)
  }

  if names.filter(name => name != "note") == ["terminals", "airport"] {
    expect read_airports(header) == []
  } else {
    expect read_airports(header) fails :bad_table("airports", _, _)
  }
}

test "spaces around a column's name are ignored" {
  expect read_entries("id, airport ,minutes,\tinbound_flight\na,ZZA,5,7")
    == [exception("a", 5, from_flights(7, 7))]
}

test "a column isn't skipped for being repeated, or oddly padded" {
  repeat = each("inbound_flight", " inbound_flight")
  expect refusal("id,airport,minutes,inbound_flight,{repeat}\na,ZZA,5,,7")
    == "entries, line 1: two columns have the same name"
  expect refusal("id,airport,minutes,\"inbound_flight\n\"\na,ZZA,5,7")
    == "entries, line 1: a cell runs over more than one line: a quote isn't closed"
  expect refusal("id,airport,minutes,inbound_flight\u{a0}\na,ZZA,5,7")
    == "entries, line 1: unknown column \"inbound_flight\u{a0}\""
}

test "a bad row is refused, with its line and column" {
  expect refusal("id,airport,minutes\na,ZZA,5\nb,ZZA,-5")
    == "entries, line 3: minutes can't be negative"
  expect refusal("id,airport,minutes,inbound_carrier\na,ZZA,5,qx")
    == "entries, line 2: inbound_carrier has to be capital letters and digits"
  expect refusal("id,airport,minutes,first_date,last_date\na,ZZA,5,2027-03-02,2027-03-01")
    == "entries, line 2: last_date is before first_date"
  expect read_entries("id,airport,minutes,first_date\na,ZZA,5,2027-02-29") fails :bad_table(
    "entries",
    2,
    _,
  )
  expect read_entries("id,airport,minutes\na,ZZA") fails :bad_table("entries", 2, _)
  expect refusal("id,minutes\na,5") == "entries, line 1: missing column \"airport\""
}

test "an entry has either minutes or a target" {
  cells = each(",", "5,b", "never,b")
  expect refusal("id,airport,minutes,cancels\na,ZZA,{cells}")
    == "entries, line 2: an entry has either minutes or cancels, and not both"
}

test "minutes may be never, in lower case" {
  cell = each("never", " never\t", "\"never\"")
  expect read_entries("id,airport,minutes,inbound_flight\na,ZZA,{cell},7")
    == [forbidding("a", from_flights(7, 7))]
}

test "any other word for the minutes is refused" {
  cell = each("Never", "NEVER", "never ever", "forbids", "soon", "1.5", "99999999999999999999")
  expect refusal("id,airport,minutes\na,ZZA,{cell}")
    == "entries, line 2: minutes must be a whole number"
}

test "a number of minutes is just a number, however a spreadsheet writes it" {
  cell = each("999", "+999", "0999", "999.0", "\" 999 \"")
  expect read_entries("id,airport,minutes\ndefault,ZZA,{cell}") == [default_of(999)]
}

test "a bad range of flights is refused" {
  cell = each("0", "10000", "200-100", "100-", "-100", "1-2-3", "QX100")
  expect refusal("id,airport,minutes,outbound_flight\na,ZZA,5,{cell}")
    == "entries, line 2: outbound_flight has to be a number from 1 to 9999, or a range such as 100-199"
}

test "no cell causes a panic" (cell: Text) {
  column = each(csv.column_names<EntryRow>()[3..])
  _ = refusal("id,airport,minutes,{column}\na,ZZA,5,{cell}")
}

test "no minutes cause a panic" (cell: Text) { _ = refusal("id,airport,minutes\na,ZZA,{cell}") }

test "a table in another encoding is refused, with the line" {
  latin1 = concat(["id,airport,minutes,note\na,ZZA,5,caf", [0xe9]])
  expect read_entries(latin1) fails :bad_table("entries", 2, "the text isn't UTF-8")
}

// Notes as people type them, with quotes that may pair up within a line, across lines or not at
// all.
const typed_notes: List<Text> = [
  "",
  "x",
  `"`,
  `"x`,
  `x"`,
  `""`,
  `"""`,
  `"x,y"`,
  `"x""`,
  `",`,
  `,"`,
  `"x"y`,
]

// Returns a table that has these notes on three rows, in the column at `place`.
fn with_notes(rows: [Text], notes: [Text], place: Size, line_end: Str) -> Text {
  lines = List.filled_by(rows.size, at => {
    var cells = rows[at].split(',').list()
    cells.insert(place, if at == 0 { "note" } else { notes[at - 1][..] })
    cells.join(",")
  })

  lines.join(line_end)
}

test "whatever its notes are, a table that's read has one item for each line" {
  place = each(0..3)
  line_end = each("\n", "\r\n")
  airports: List<Text> = ["airport,terminals", "ZZA,1", "ZZB,2", "ZZC,3"]
  all: List<Text> = ["id,airport,minutes", "a,ZZA,1", "b,ZZA,2", "c,ZZA,never"]
  var accepted = 0
  for first in typed_notes {
    for second in typed_notes {
      for third in typed_notes {
        notes = [first, second, third]
        found = (
          read_airports(with_notes(airports, notes, place, line_end)),
          read_entries(with_notes(all, notes, place, line_end)),
        ) catch _ {
          continue
        }

        expect found == (read_airports(airports.join("\n")), read_entries(all.join("\n")))
        accepted += 1
      }
    }
  }

  // Four of the notes are whole cells.
  expect accepted == 4 * 4 * 4
}

test "a line break in any cell is refused, with the line where its row begins" {
  columns = csv.column_names<EntryRow>() + ["note"]
  var cells = List.filled(columns.size, Text())
  (cell, cause) = each(
    ("\"a\nb\"", "a quote isn't closed"),
    ("\"a\r\n\r\nb\"", "a quote isn't closed"),
    ("\"a\nb\"c", "a quote isn't closed"),
    ("\"a\nb\",c", "a quote isn't closed"),
    ("\"a\nb", "a quote isn't closed"),
    ("\"a\rb\"", "a CR isn't followed by an LF"),
    ("a\rb", "a CR isn't followed by an LF"),
  )

  cells[each(0..cells.size)] = cell
  expect refusal("{columns.join(",")}\n\n{cells.join(",")}")
    == "entries, line 3: a cell runs over more than one line: {cause}"
}

test "a stray quote that takes in no line break isn't said to" {
  expect refusal("id,airport,minutes,note\na,ZZA,5,62\"\nb,ZZA,5,")
    == "entries, line 2: an unquoted cell contains a quote"
  expect refusal("id,airport,minutes,note\na,ZZA,5,\"") == "entries, line 2: a quote isn't closed"
}

fn with_line(rows: [Text], at: Size, line: Str) -> Text {
  var lines = copy rows
  lines.insert(at, line)
  lines.join("\n")
}

test "an empty row is just a blank line, wherever it is" {
  cells: List<Text> = ["", " ", "\t ", `""`, `" "`]
  empty = "{each(cells)},{each(cells)},{each(cells)}{each("", "\r\n")}"
  at = each(0..4)
  airports: List<Text> = ["airport,terminals,note", "ZZA,1,", "ZZB,2,"]
  all: List<Text> = ["id,airport,minutes", "a,ZZA,1", "b,ZZA,2"]
  expect read_airports(with_line(airports, at, empty)) == read_airports(airports.join("\n"))
  expect read_entries(with_line(all, at, empty)) == read_entries(all.join("\n"))

  bad_line = 5 + empty.count("\n")
  expect refusal(with_line(all, at, empty) + "\nc,ZZA,soon")
    == "entries, line {bad_line}: minutes must be a whole number"
}

test "a row isn't empty if it has anything in it, or the wrong number of cells" {
  row = each(",,x", `,,""""`, `,",",`, `",",`, `,, ""`, ",,\u{a0}", ",", ",,,", " ")
  at = each(0..3)
  expect read_airports(with_line(["airport,terminals,note", "ZZA,1,"], at, row)) fails :bad_table(
    "airports",
    line,
    _,
  ) and line == at + 1
}
