// Reads the cells that aren't just a code or a piece of text.

import csv
import format { Reader }
import ../entries { Code, DateRange, Day, FlightNumber, FlightRange, Minutes, Status, all_dates }
import ./rows { BadRow }

pub type MinutesCell = number(Minutes) | forbids

pub MinutesCell is csv.Csv {
  fn put_to(self, edit out: csv.Out, depth: format.Levels) {
    match self {
      :number(minutes) => csv.Csv.put_to(minutes, edit out, depth)
      :forbids => out.put_text("never")
    }
  }

  // Any other cell is left to the CSV reader, which knows a spreadsheet's numbers, such as 45.0.
  fn get_from<I: format.Reader of csv.In>(edit input: I, depth: format.Levels) -> MinutesCell? {
    if try input.text() == "never" { return :forbids }
    minutes: Minutes? = csv.Csv.get_from(edit input, depth)
    :number(try minutes)
  }
}

pub data DateCell { day: Day }

pub DateCell is csv.Csv {
  fn put_to(self, edit out: csv.Out, depth: format.Levels) { csv.Csv.put_to(@day, edit out, depth) }

  // The CSV reader's own complaint about a cell such as 27-07-01 wouldn't give the years.
  fn get_from<I: format.Reader of csv.In>(edit input: I, depth: format.Levels) -> DateCell? {
    found: Day? = csv.Csv.get_from(edit input, depth)
    if found is none {
      input.is_unlike("has to be a date such as 2027-07-01, in a year from 1000 to 9999")
    }

    DateCell { day: try found }
  }
}

pub fn terminals(cell: Str) -> List<Code> fails BadRow {
  var codes = List<Code>()
  for word in cell.words() {
    codes.push(Code.of(word) else fail BadRow {
      reason: "terminals has to be codes of capital letters and digits, with spaces between them",
    })
  }

  codes
}

// A route's cells are checked here and not by their types, so that the error can name the entry.
pub fn route_code(id: Str, column: Str, cell: Text?) -> Code? fails BadRow {
  Code.of(try cell)
    else fail BadRow { reason: "{column} of entry {id} has to be capital letters and digits" }
}

pub fn route_status(id: Str, column: Str, cell: Text?) -> Status? fails BadRow {
  Status.from_name(try cell)
    else fail BadRow { reason: "{column} of entry {id} has to be domestic or international" }
}

// Reads a cell such as "100-199" or "150".
pub fn flight_range(column: Str, cell: Text?) -> FlightRange? fails BadRow {
  text = try cell
  (start, end) = text.cut('-')
  if flight_number(start) is some(first)
      and flight_number(end else start) is some(last)
      and first <= last {
    return FlightRange { first, last }
  }

  fail BadRow { reason: "{column} has to be a number from 1 to 9999, or a range such as 100-199" }
}

fn flight_number(text: Str) -> FlightNumber? { FlightNumber.of(try text.trim().to_int()) }

pub fn date_range(start: Day?, end: Day?) -> DateRange? fails BadRow {
  if start is none and end is none { return none }

  first = start else all_dates.first
  last = end else all_dates.last
  if last.day_number() < first.day_number() {
    fail BadRow { reason: "last_date is before first_date" }
  }

  DateRange { first, last }
}
