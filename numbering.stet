// Numbers one airport's carriers and terminals, so that conditions become regions. The axes are in
// the order of Field's cases.

import time { Date }
import ./core/regions { Region, Span }
import ./entries { Code, Conditions, DateRange, Field, FlightRange, all_dates, all_flights }

// Carriers that no entry names all get the same answers, so they share the number after the last.
pub type Numbering { terminals: List<Code>, carriers: Map<Code, Size> }
  where not terminals.is_empty()
  claim every _, number in @carriers { number < @carriers.size }

pub data UnknownTerminal { terminal: Text }

// The conditions have to include all of the airport's entries.
pub fn Numbering.new(terminals: [Code], conditions: [Conditions]) -> Numbering {
  require not terminals.is_empty()

  var carriers = Map<Code, Size>()
  for each in conditions {
    if each.inbound.carrier is some(code) { _ = carriers.get_or_insert(code, carriers.size) }
    if each.outbound.carrier is some(code) { _ = carriers.get_or_insert(code, carriers.size) }
  }

  // A repeat would get a number that no entry could cover.
  var distinct = terminals.sorted()
  distinct.dedup()
  Numbering { terminals: distinct, carriers }
}

pub fn Numbering.region(self, conditions: Conditions) -> Region fails UnknownTerminal {
  Region {
    spans: [
      @carrier_span(conditions.inbound.carrier),
      @carrier_span(conditions.outbound.carrier),
      @terminal_span(conditions.inbound.terminal),
      @terminal_span(conditions.outbound.terminal),
      flight_span(conditions.inbound.numbers else all_flights),
      flight_span(conditions.outbound.numbers else all_flights),
      date_span(conditions.dates else all_dates),
    ],
  }
}

// Returns the region of all the airport's connections.
pub fn Numbering.whole(self) -> Region {
  @region(Conditions {}) catch _ { panic("no terminal was named") }
}

// Returns what a number on a field's axis stands for.
pub fn Numbering.value(self, field: Field, number: Int) -> Text {
  match field {
    :inbound_carrier | :outbound_carrier => {
      for code, given in @carriers {
        if given == number { return code }
      }

      "(one that no entry names)"
    }
    :inbound_terminal | :outbound_terminal => @terminals[number]
    :inbound_flight | :outbound_flight => "{number}"
    :date => "{Date.from_day_number(number)}"
  }
}

fn Numbering.carrier_span(self, carrier: Code?) -> Span {
  code = carrier else return Span { first: 0, last: @carriers.size }
  number = @carriers.get(code) else @carriers.size
  Span { first: number, last: number }
}

fn Numbering.terminal_span(self, terminal: Code?) -> Span fails UnknownTerminal {
  code = terminal else return Span { first: 0, last: @terminals.size - 1 }
  number = @terminals.find(code) else fail UnknownTerminal { terminal: code }
  Span { first: number, last: number }
}

fn flight_span(range: FlightRange) -> Span { Span { first: range.first, last: range.last } }

fn date_span(range: DateRange) -> Span {
  Span { first: range.first.day_number(), last: range.last.day_number() }
}
