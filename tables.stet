// Reads airports and entries from CSV. README.md describes the columns, and tables/ has the steps
// that lead up to a row.

import csv
import ./entries { Airport, Code, Conditions, Effect, Entry, FlightConditions, RouteConditions }
import ./problems { LoadError }
import ./tables/cells { DateCell, MinutesCell }
import ./tables/rows { BadRow, read_table }

data AirportRow { airport: Code, terminals: Text, country: Code? }
AirportRow is csv.Csv

data EntryRow {
  id: Text,
  airport: Code,
  minutes: MinutesCell?,
  cancels: Text?,
  inbound_carrier: Code?,
  outbound_carrier: Code?,
  inbound_terminal: Code?,
  outbound_terminal: Code?,
  inbound_flight: Text?,
  outbound_flight: Text?,
  first_date: DateCell?,
  last_date: DateCell?,
  origin: Text?,
  origin_country: Text?,
  inbound_status: Text?,
  destination: Text?,
  destination_country: Text?,
  outbound_status: Text?,
}

EntryRow is csv.Csv

pub fn read_airports(file: [u8]) -> List<Airport> fails LoadError {
  read_table<AirportRow, Airport>("airports", file, ["country"], airport_of)
}

pub fn read_entries(file: [u8]) -> List<Entry> fails LoadError {
  optional = csv.column_names<EntryRow>().filter(name => name != "id" and name != "airport")
  read_table<EntryRow, Entry>("entries", file, optional.map(name => name[..]), entry_of)
}

fn airport_of(row: AirportRow) -> Airport fails BadRow {
  Airport { code: row.airport, terminals: cells.terminals(row.terminals), country: row.country }
}

fn entry_of(row: EntryRow) -> Entry fails BadRow {
  effect: Effect = match (row.minutes, row.cancels) {
    (some(:number(minutes)), none) => :requires(minutes)
    (some(:forbids), none) => :forbids
    (none, some(target)) => :cancels(target)
    else => fail BadRow { reason: "an entry has either minutes or cancels, and not both" }
  }

  conditions = Conditions {
    inbound: row.flight_conditions(:inbound),
    outbound: row.flight_conditions(:outbound),
    dates: cells.date_range(row.first_date?.day, row.last_date?.day),
  }

  Entry { id: row.id, airport: row.airport, effect, conditions }
}

// Each flight's columns, by the names that an error gives them.
table Side | flight: Str       | airport: Str  | country: Str          | status: Str {
  inbound  | "inbound_flight"  | "origin"      | "origin_country"      | "inbound_status"
  outbound | "outbound_flight" | "destination" | "destination_country" | "outbound_status"
}

fn EntryRow.flight_conditions(self, side: Side) -> FlightConditions fails BadRow {
  FlightConditions {
    carrier: side.pick(@inbound_carrier, @outbound_carrier),
    terminal: side.pick(@inbound_terminal, @outbound_terminal),
    numbers: cells.flight_range(side.flight, side.pick(@inbound_flight, @outbound_flight)),
    route: RouteConditions {
      airport: cells.route_code(@id, side.airport, side.pick(@origin, @destination)),
      country: cells.route_code(
        @id,
        side.country,
        side.pick(@origin_country, @destination_country),
      ),
      status: cells.route_status(@id, side.status, side.pick(@inbound_status, @outbound_status)),
    },
  }
}

fn Side.pick<T>(self, inbound: T, outbound: T) -> read T {
  match self {
    :inbound => inbound
    :outbound => outbound
  }
}
