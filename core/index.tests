import ./fixtures { Sketch, drawn, rectangle }

test "the index finds what a full scan finds" (sketches: [Sketch], query: Sketch) {
  items = sketches.map(drawn)
  var scanned = List<Size>()
  for position, item in items {
    if item.overlaps(drawn(query)) { scanned.push(position) }
  }

  for index in [Index.new(items), Index.of_peers(items)] {
    expect index.overlapping(drawn(query)).sorted() == scanned
  }
}

test "each of a thousand regions is found where it is" {
  items = List.filled_by(1000, i => rectangle((i % 37, i % 37), (i / 37, i / 37)))
  index = if each(false, true) { Index.of_peers(items) } else { Index.new(items) }
  for position, item in items { expect index.overlapping(item) == [position] }
}
