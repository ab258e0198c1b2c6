import ./fixtures { Sketch, all_points, drawn, is_covered, is_inside, rectangle, y_axis }

test "regions that share just an edge overlap, and neighbors don't" {
  left = rectangle((0, 1), (0, 3))
  expect left.intersection(rectangle((1, 3), (2, 2))) == rectangle((1, 1), (2, 2))
  expect left.intersection(rectangle((2, 3), (0, 3))) is none
}

test "overlapping and containing agree with the points" (a: Sketch, b: Sketch) {
  points = all_points().filter(point => is_inside(point, drawn(b)))
  expect drawn(a).overlaps(drawn(b)) == points.any(point => is_inside(point, drawn(a)))
  expect drawn(a).contains(drawn(b)) == points.all(point => is_inside(point, drawn(a)))
}

test "a split puts the edge in the second part" {
  parts = rectangle((0, 3), (0, 3)).split(y_axis, 1)
  expect parts == (rectangle((0, 3), (0, 0)), rectangle((0, 3), (1, 3)))
}

test "an area keeps just its points inside the bounds" (
  outline: Sketch,
  holes: [Sketch],
  bounds: Sketch,
) {
  area = Area { region: drawn(outline), holes: holes.first_items(3).map(drawn) }
  part = area.within(drawn(bounds))
  for point in all_points() {
    is_kept = part is some(kept) and is_covered(point, kept)
    expect is_kept == (is_covered(point, area) and is_inside(point, drawn(bounds)))
  }
}
