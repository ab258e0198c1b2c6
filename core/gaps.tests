import random
import ./fixtures {
  AreaSketch, Sketch, all_points, drawn, drawn_area, is_covered, is_inside, point_at, rectangle,
  x_axis, y_axis,
}

test "a hole is a gap until something else covers it" {
  world = rectangle((0, 3), (0, 3))
  middle = rectangle((2, 2), (1, 1))
  pierced = Area { region: world, holes: [middle] }
  expect find_gap(world, [pierced]) == middle.corner()
  expect find_gap(world, [pierced, Area { region: middle }]) is none
}

test "one gap is found among thousands of narrow covers" {
  covers = List.filled_by(9999, x => Area { region: rectangle((x, x), (0, 0)) })
  expect find_gap(rectangle((0, 9998), (0, 0)), covers) is none
  expect find_gap(rectangle((0, 9999), (0, 0)), covers) == point_at(9999, 0)
}

test "a gap is found exactly when there is one" (outline: Sketch, sketches: [AreaSketch]) {
  region = drawn(outline)
  covers = sketches.map(drawn_area)
  uncovered = all_points().filter(point => {
    is_inside(point, region) and not covers.any(cover => is_covered(point, cover))
  })

  match find_gap(region, covers) {
    some(gap) => expect uncovered.has(gap)
    none => expect uncovered.is_empty()
  }
}

const wide = Region { spans: [Span { first: 0, last: 9999 }; axes.count] }

fn slab(axis: Axis, first: Int, last: Int) -> Region {
  var region = wide
  region.spans[axis] = Span { first, last }
  region
}

// The holes make a grid with far more cells than a test's limit leaves time to visit.
test "holes on several axes don't multiply the work" {
  carriers: List<Axis> = [axes.inbound_carrier, axes.outbound_carrier]
  flights: List<Axis> = [axes.inbound_flight, axes.outbound_flight]
  pierced: List<Axis> = each(flights, carriers, carriers + flights) + [axes.date]
  by_axis = pierced.map(axis => List.filled_by(100, at => slab(axis, 2 * at, 2 * at)))
  holes = by_axis.flat_map(own => own)
  together: List<Area> = [Area { region: wide, holes }]
  apart = by_axis.map(own => Area { region: wide, holes: own })
  halves = [
    Area { region: slab(axes.inbound_terminal, 0, 4999) },
    Area { region: slab(axes.inbound_terminal, 5000, 9999) },
  ]
  patches = holes.map(hole => Area { region: hole })

  covers: List<Area> = each(together + halves, together + patches, apart + halves, apart + patches)
  expect find_gap(wide, covers) is none
}

const z_axis: Axis = axes.outbound_terminal

// Sketches have only two axes, and seldom leave a gap among this many covers.
test "a gap among a crowd of covers is found exactly when there is one" (seed: u64) {
  var rng = random.new(seed), world = rectangle((0, 3), (0, 3))
  world.spans[z_axis] = Span { first: 0, last: 3 }
  covers = List.filled_by(60 + rng.below(120), _ => Area {
    region: draw_part(edit rng, world),
    holes: List.filled_by(rng.below(2), _ => draw_part(edit rng, world)),
  })

  var uncovered = List<Point>()
  for at in 0..64 {
    var point = point_at(at / 16, at % 4)
    point[z_axis] = at / 4 % 4
    var cell = copy world
    for axis, n in point { cell.spans[axis] = Span { first: n, last: n } }
    if not covers.any(cover => cover.fills(cell)) { uncovered.push(point) }
  }

  match find_gap(world, covers) {
    some(gap) => expect uncovered.has(gap)
    none => expect uncovered.is_empty()
  }
}

fn draw_part(edit rng: random.Rng, world: Region) -> Region {
  var part = world
  for _ in 0..5 {
    at = rng.below(4)
    part.spans[[x_axis, z_axis, y_axis][rng.below(3)]] = Span { first: at, last: at }
  }

  part
}
