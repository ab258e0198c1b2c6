// How an atlas's places, blocks and numbers fit together.

part of atlas

spec fn are_blocks_of(blocks: Map<Code?, Span>, places: [Place]) -> Bool {
  (every country, block in blocks {
    0 <= block.first
      and block.last < places.size
      and every number in block.first..=block.last { places[number].country == country }
  })
    and every number, place in places {
      blocks.get(place.country) is some(block)
        and block.first <= number <= block.last
        and (place.airport is none) == (number == block.first)
    }
}

spec fn are_numbers_of(numbers: Map<Code, Size>, places: [Place]) -> Bool {
  (every code, number in numbers { number < places.size and places[number].airport == code })
    and every number, place in places {
      if place.airport is some(code) { numbers.get(code) == number }
    }
}

spec fn hold_members(
  blocks: Map<Code?, Span>,
  places: [Place],
  by_country: Map<Code?, List<Airport>>,
) -> Bool {
  every country, block in blocks {
    by_country.get(country) is some(members)
      and 0 <= block.first
      and block.last < places.size
      and block.last == block.first + members.size
      and every number in block.first + 1..=block.last {
        places[number].airport == members[number - block.first - 1].code
      }
  }
}

spec fn have_distinct_airports(places: [Place]) -> Bool {
  every number, place in places {
    every earlier in 0..number {
      place.airport is none or places[earlier].airport != place.airport
    }
  }
}
