// Why a book was refused, or a question about a connection couldn't be answered.

pub type End = origin | destination

// What's wrong with the conditions on an origin or a destination.
pub type RouteFault =
  | unlisted_airport(airport: Text)
  | own_airport(airport: Text)
  | unlisted_country(country: Text)
  | no_countries
  | contradiction

fn RouteFault.complaint(self, end: End) -> Text {
  match self {
    :unlisted_airport(airport) => "names {end.name} {airport}, which isn't listed"
    :own_airport(airport) => "names {end.name} {airport}, which is its own airport"
    :unlisted_country(country) =>
      "names {end.name}_country {country}, which no listed airport is in"
    :no_countries => "names a status, but the airports have no countries"
    :contradiction => "has conditions on the {end.name} that contradict each other"
  }
}

pub type LoadError =
  | bad_importance
  | bad_table(table: Text, line: Int, reason: Text)
  | repeated_airport(airport: Text)
  | no_country(airport: Text)
  | no_terminals(airport: Text)
  | no_default(airport: Text)
  | forbidding_default(entry: Text)
  | blank_id(airport: Text)
  | repeated_id(entry: Text)
  | unlisted_airport(entry: Text, airport: Text)
  | no_connections(entry: Text, airport: Text)
  | unlisted_terminal(entry: Text, terminal: Text)
  | bad_route(entry: Text, end: End, fault: RouteFault)
  | unranked_field(entry: Text, field: Text)
  | not_an_exception(entry: Text, target: Text)
  | cancels_nothing(entry: Text, target: Text)
  | tie(first: Text, second: Text, example: Text)

pub LoadError is Shown {
  fn text(self) -> Text {
    match self {
      :bad_importance =>
        "the order of importance has to list each of the seven fields once, and no field twice"
      :bad_table(name, line, reason) => "{name}, line {line}: {reason}"
      :repeated_airport(airport) => "airport {airport} is listed twice"
      :no_country(airport) => "airport {airport} has no country, though others have one"
      :no_terminals(airport) => "airport {airport} has no terminals"
      :no_default(airport) =>
        "airport {airport} has no default, which is an entry with no conditions"
      :forbidding_default(entry) =>
        "entry {entry} has no conditions, so it's a default, and needs a number in place of never"
      :blank_id(airport) => "an entry for {airport} has no id"
      :repeated_id(entry) => "two entries have the id {entry}"
      :unlisted_airport(entry, airport) => "entry {entry} is for {airport}, which isn't listed"
      :no_connections(entry, airport) => "entry {entry} is for {airport}, which has no terminals"
      :unlisted_terminal(entry, terminal) =>
        "entry {entry} names terminal {terminal}, which its airport doesn't have"
      :bad_route(entry, end, fault) => "entry {entry} {fault.complaint(end)}"
      :unranked_field(entry, field) =>
        "entry {entry} names {field}, which isn't in the order of importance"
      :not_an_exception(entry, target) =>
        "entry {entry} cancels {target}, which isn't an exception at the same airport"
      :cancels_nothing(entry, target) =>
        "entry {entry} cancels {target}, but no connection matches both"
      :tie(first, second, example) =>
        "entries {first} and {second} are equally important, and disagree about {example}"
    }
  }
}

// A detail of a question, and what it has to be.
pub table Detail    | form: Str {
  airport           | "capital letters and digits"
  inbound_carrier   | "capital letters and digits"
  outbound_carrier  | "capital letters and digits"
  inbound_terminal  | "capital letters and digits"
  outbound_terminal | "capital letters and digits"
  inbound_flight    | "from 1 to 9999"
  outbound_flight   | "from 1 to 9999"
  date              | "a day on the calendar, in a year from 1000 to 9999"
  origin            | "capital letters and digits"
  destination       | "capital letters and digits"
}

pub type LookupError =
  | malformed(detail: Detail)
  | unknown_airport(airport: Text)
  | no_connections(airport: Text)
  | unknown_terminal(airport: Text, terminal: Text)
  | unknown_end(end: End, airport: Text)
  | same_airport(end: End, airport: Text)

pub LookupError is Shown {
  fn text(self) -> Text {
    match self {
      :malformed(detail) => "{detail.name} has to be {detail.form}"
      :unknown_airport(airport) => "there's no airport {airport}"
      :no_connections(airport) => "{airport} has no terminals, so nobody can connect there"
      :unknown_terminal(airport, terminal) => "{airport} has no terminal {terminal}"
      :unknown_end(end, airport) => "the {end.name} {airport} isn't listed"
      :same_airport(end, airport) => "the {end.name} {airport} is the connecting airport"
    }
  }
}

// C sees a failure's cases but not its text, so these give it that.
export fn LoadError.message(self) -> Text { "{self}" }

export fn LookupError.message(self) -> Text { "{self}" }
