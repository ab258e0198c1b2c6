import ./fixtures {
  AreaSketch, Sketch, all_points, drawn, drawn_area, is_covered, is_inside, rectangle,
}

test "a hole is a gap until something else covers it" {
  world = rectangle((0, 3), (0, 3))
  middle = rectangle((2, 2), (1, 1))
  pierced = Area { region: world, holes: [middle] }
  expect find_gap(world, [pierced]) == middle.corner()
  expect find_gap(world, [pierced, Area { region: middle }]) is none
}

test "one gap is found among thousands of narrow covers" {
  covers = List.filled_by(9999, x => Area { region: rectangle((x, x), (0, 0)) })
  expect find_gap(rectangle((0, 9998), (0, 0)), covers) is none
  expect find_gap(rectangle((0, 9999), (0, 0)), covers) == [9999, 0, 0, 0, 0, 0, 0]
}

test "a gap is found exactly when there is one" (outline: Sketch, sketches: [AreaSketch]) {
  region = drawn(outline)
  covers = sketches.map(drawn_area)
  uncovered = all_points().filter(point => {
    is_inside(point, region) and not covers.any(cover => is_covered(point, cover))
  })

  match find_gap(region, covers) {
    some(gap) => expect uncovered.has(gap)
    none => expect uncovered.is_empty()
  }
}
