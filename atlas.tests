import ./samples { world }

test "a country's airports are together, however they were listed" {
  atlas = Atlas.new([2, 0, 4, 3, 1].map(at => world[at]))
  expect atlas.places.map(place => place.airport)
    == [none, "ZZP", "ZZQ", none, "ZZA", "ZZB", none, "ZZR"]
  expect atlas.blocks.get("XA") == Span { first: 3, last: 5 }
  expect atlas.numbers.get("ZZQ") == 2
}
