// Numbers the book's airports, so that each country's are in one block.

import ./core/regions { Span }
import ./entries { Airport, Code }

// A place with no airport stands for all of its country's unlisted airports.
pub data Place { airport: Code?, country: Code? }

// A place's number is its position. Each block begins with the place for unlisted airports, and a
// book without countries has a single block.
pub type Atlas {
  pub readonly places: List<Place>,
  pub readonly numbers: Map<Code, Size>,
  pub readonly blocks: Map<Code?, Span>,
  pub readonly listed: ProofOnly<List<Airport>>,
}

pub fn Atlas.new(airports: [Airport]) -> Atlas {
  claim result.listed == airports

  var places = List<Place>(), blocks = Map<Code?, Span>()
  for country, members in airports.group_by(airport => airport.country) {
    blocks[country] = Span { first: places.size, last: places.size + members.size }
    places.push(Place { airport: none, country })
    places += members.map(member => Place { airport: member.code, country })
  }

  var numbers = Map<Code, Size>()
  for number, place in places {
    if place.airport is some(code) { numbers[code] = number }
  }

  Atlas { places, numbers, blocks, listed: proof_only(airports) }
}
