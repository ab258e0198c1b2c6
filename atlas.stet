// Numbers the book's airports, so that each country's are in one block.

part proofs/atlas

import ./core/regions { Span }
import ./entries { Airport, Code }
import ./meaning { have_all_countries_or_none, have_distinct_codes, is_listed }

// A place with no airport stands for all of its country's unlisted airports.
pub data Place { airport: Code?, country: Code? }

// A place's number is its position. Each block begins with the place for unlisted airports, and a
// book without countries has a single block.
pub type Atlas {
  pub readonly places: List<Place>,
  pub readonly numbers: Map<Code, Size>,
  pub readonly blocks: Map<Code?, Span>,
  pub readonly listed: ProofOnly<List<Airport>>,
}
  claim have_distinct_codes(@listed) and have_all_countries_or_none(@listed)
  claim every code: Code { @numbers.has(code) == is_listed(@listed, code) }
  claim every country: Code? {
    @blocks.has(country) == any airport in @listed { airport.country == country }
  }
  claim are_blocks_of(@blocks, @places) and are_numbers_of(@numbers, @places)
  claim every airport in @listed {
    @numbers.get(airport.code) is some(number)
      and @places.get(number) is some(place)
      and place.country == airport.country
  }

pub fn Atlas.new(airports: [Airport]) -> Atlas {
  proved require have_distinct_codes(airports), have_all_countries_or_none(airports)
  claim result.listed == airports

  (places, blocks) = lay_out(airports.group_by(airport => airport.country))
  prove every place in places {
    if place.airport is some(code) {
      any airport in airports { airport.code == code and airport.country == place.country }
    }
  }

  prove every airport in airports {
    places.has(Place { airport: airport.code, country: airport.country })
  }

  Atlas { numbers: numbers_of(places), places, blocks, listed: proof_only(airports) }
}

fn lay_out(by_country: Map<Code?, List<Airport>>) -> (List<Place>, Map<Code?, Span>) {
  proved require every _, members in by_country { members.all_distinct(member => member.code) }
  claim are_blocks_of(result.1, result.0)
  claim every country: Code? { result.1.has(country) == by_country.has(country) }
  claim hold_members(result.1, result.0, by_country)
  claim every country, members in by_country {
    every at, member in members {
      result.1.get(country) is some(block)
        and result.0.get(block.first + 1 + at) == Place { airport: member.code, country }
    }
  }

  var places = List<Place>(), blocks = Map<Code?, Span>()
  for country, members in by_country {
    invariant every each: Code? {
      blocks.has(each) == (by_country.has(each) and not _rest.has(each))
    }

    invariant are_blocks_of(blocks, places)
    invariant hold_members(blocks, places, by_country)

    blocks[country] = Span { first: places.size, last: places.size + members.size }
    places.push(Place { airport: none, country })
    places += members.map(member => Place { airport: member.code, country })
  }

  (places, blocks)
}

fn numbers_of(places: [Place]) -> Map<Code, Size> {
  proved require have_distinct_airports(places)
  claim are_numbers_of(result, places)

  var numbers = Map<Code, Size>()
  for number, place in places {
    if place.airport is some(code) { numbers[code] = number }
  }

  numbers
}
