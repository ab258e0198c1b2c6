// Reads airports and entries from CSV. README.md describes the columns.

import csv
import format { Reader }
import ./entries {
  Airport, Code, Conditions, DateRange, Day, Effect, Entry, FlightConditions, FlightNumber,
  FlightRange, Minutes, RouteConditions, Status, all_dates,
}
import ./problems { LoadError }
import ./tables/rows { BadRow, read_table }

data AirportRow { airport: Code, terminals: Text, country: Code? }
AirportRow is csv.Csv

type MinutesCell = number(Minutes) | forbids

MinutesCell is csv.Csv {
  fn put_to(self, edit out: csv.Out, depth: format.Levels) {
    match self {
      :number(minutes) => csv.Csv.put_to(minutes, edit out, depth)
      :forbids => out.put_text("never")
    }
  }

  // Any other cell is left to the CSV reader, which knows a spreadsheet's numbers, such as 45.0.
  fn get_from<I: format.Reader of csv.In>(edit input: I, depth: format.Levels) -> MinutesCell? {
    if try input.text() == "never" { return :forbids }
    minutes: Minutes? = csv.Csv.get_from(edit input, depth)
    :number(try minutes)
  }
}

data DateCell { day: Day }

DateCell is csv.Csv {
  fn put_to(self, edit out: csv.Out, depth: format.Levels) { csv.Csv.put_to(@day, edit out, depth) }

  // The CSV reader's own complaint about a cell such as 27-07-01 wouldn't give the years.
  fn get_from<I: format.Reader of csv.In>(edit input: I, depth: format.Levels) -> DateCell? {
    found: Day? = csv.Csv.get_from(edit input, depth)
    if found is none {
      input.is_unlike("has to be a date such as 2027-07-01, in a year from 1000 to 9999")
    }

    DateCell { day: try found }
  }
}

data EntryRow {
  id: Text,
  airport: Code,
  minutes: MinutesCell?,
  cancels: Text?,
  inbound_carrier: Code?,
  outbound_carrier: Code?,
  inbound_terminal: Code?,
  outbound_terminal: Code?,
  inbound_flight: Text?,
  outbound_flight: Text?,
  first_date: DateCell?,
  last_date: DateCell?,
  origin: Text?,
  origin_country: Text?,
  inbound_status: Text?,
  destination: Text?,
  destination_country: Text?,
  outbound_status: Text?,
}

EntryRow is csv.Csv

pub fn read_airports(file: [u8]) -> List<Airport> fails LoadError {
  read_table<AirportRow, Airport>("airports", file, ["country"], airport_of)
}

pub fn read_entries(file: [u8]) -> List<Entry> fails LoadError {
  optional = csv.column_names<EntryRow>().filter(name => name != "id" and name != "airport")
  read_table<EntryRow, Entry>("entries", file, optional.map(name => name[..]), entry_of)
}

fn airport_of(row: AirportRow) -> Airport fails BadRow {
  var terminals = List<Code>()
  for word in row.terminals.words() {
    terminals.push(Code.of(word) else fail BadRow {
      reason: "terminals has to be codes of capital letters and digits, with spaces between them",
    })
  }

  Airport { code: row.airport, terminals, country: row.country }
}

fn entry_of(row: EntryRow) -> Entry fails BadRow {
  effect: Effect = match (row.minutes, row.cancels) {
    (some(:number(minutes)), none) => :requires(minutes)
    (some(:forbids), none) => :forbids
    (none, some(target)) => :cancels(target)
    else => fail BadRow { reason: "an entry has either minutes or cancels, and not both" }
  }

  conditions = Conditions {
    inbound: FlightConditions {
      carrier: row.inbound_carrier,
      terminal: row.inbound_terminal,
      numbers: flight_range("inbound_flight", row.inbound_flight),
      route: RouteConditions {
        airport: route_code(row.id, "origin", row.origin),
        country: route_code(row.id, "origin_country", row.origin_country),
        status: route_status(row.id, "inbound_status", row.inbound_status),
      },
    },
    outbound: FlightConditions {
      carrier: row.outbound_carrier,
      terminal: row.outbound_terminal,
      numbers: flight_range("outbound_flight", row.outbound_flight),
      route: RouteConditions {
        airport: route_code(row.id, "destination", row.destination),
        country: route_code(row.id, "destination_country", row.destination_country),
        status: route_status(row.id, "outbound_status", row.outbound_status),
      },
    },
    dates: date_range(row.first_date?.day, row.last_date?.day),
  }

  Entry { id: row.id, airport: row.airport, effect, conditions }
}

// A route's cells are checked here and not by their types, so that the error can name the entry.
fn route_code(id: Str, column: Str, cell: Text?) -> Code? fails BadRow {
  Code.of(try cell)
    else fail BadRow { reason: "{column} of entry {id} has to be capital letters and digits" }
}

fn route_status(id: Str, column: Str, cell: Text?) -> Status? fails BadRow {
  Status.from_name(try cell)
    else fail BadRow { reason: "{column} of entry {id} has to be domestic or international" }
}

// Reads a cell such as "100-199" or "150".
fn flight_range(column: Str, cell: Text?) -> FlightRange? fails BadRow {
  text = try cell
  (start, end) = text.cut('-')
  if flight_number(start) is some(first)
      and flight_number(end else start) is some(last)
      and first <= last {
    return FlightRange { first, last }
  }

  fail BadRow { reason: "{column} has to be a number from 1 to 9999, or a range such as 100-199" }
}

fn flight_number(text: Str) -> FlightNumber? { FlightNumber.of(try text.trim().to_int()) }

fn date_range(start: Day?, end: Day?) -> DateRange? fails BadRow {
  if start is none and end is none { return none }

  first = start else all_dates.first
  last = end else all_dates.last
  if last.day_number() < first.day_number() {
    fail BadRow { reason: "last_date is before first_date" }
  }

  DateRange { first, last }
}
