import random
import ./fixtures {
  AreaSketch, Sketch, all_points, drawn, drawn_area, is_covered, is_inside, rectangle,
}

test "a hole is a gap until something else covers it" {
  world = rectangle((0, 3), (0, 3))
  middle = rectangle((2, 2), (1, 1))
  pierced = Area { region: world, holes: [middle] }
  expect find_gap(world, [pierced]) == middle.corner()
  expect find_gap(world, [pierced, Area { region: middle }]) is none
}

test "one gap is found among thousands of narrow covers" {
  covers = List.filled_by(9999, x => Area { region: rectangle((x, x), (0, 0)) })
  expect find_gap(rectangle((0, 9998), (0, 0)), covers) is none
  expect find_gap(rectangle((0, 9999), (0, 0)), covers) == [9999, 0, 0, 0, 0, 0, 0, 0, 0]
}

test "a gap is found exactly when there is one" (outline: Sketch, sketches: [AreaSketch]) {
  region = drawn(outline)
  covers = sketches.map(drawn_area)
  uncovered = all_points().filter(point => {
    is_inside(point, region) and not covers.any(cover => is_covered(point, cover))
  })

  match find_gap(region, covers) {
    some(gap) => expect uncovered.has(gap)
    none => expect uncovered.is_empty()
  }
}

const wide = Region { spans: [Span { first: 0, last: 9999 }; regions.axis_count] }

fn slab(axis: Axis, first: Int, last: Int) -> Region {
  var region = wide
  region.spans[axis] = Span { first, last }
  region
}

// The holes make a grid with far more cells than a test's limit leaves time to visit.
test "holes on several axes don't multiply the work" {
  axes: List<Axis> = each([4, 5, 6], [0, 1, 6], [0, 1, 4, 5, 6])
  by_axis = axes.map(axis => List.filled_by(100, at => slab(axis, 2 * at, 2 * at)))
  holes = by_axis.flat_map(own => own)
  together: List<Area> = [Area { region: wide, holes }]
  apart = by_axis.map(own => Area { region: wide, holes: own })
  halves = [Area { region: slab(2, 0, 4999) }, Area { region: slab(2, 5000, 9999) }]
  patches = holes.map(hole => Area { region: hole })

  covers: List<Area> = each(together + halves, together + patches, apart + halves, apart + patches)
  expect find_gap(wide, covers) is none
}

// Sketches have only two axes, and seldom leave a gap among this many covers.
test "a gap among a crowd of covers is found exactly when there is one" (seed: u64) {
  var rng = random.new(seed), world = rectangle((0, 3), (0, 3))
  world.spans[3] = Span { first: 0, last: 3 }
  covers = List.filled_by(60 + rng.below(120), _ => Area {
    region: draw_part(edit rng, world),
    holes: List.filled_by(rng.below(2), _ => draw_part(edit rng, world)),
  })

  var uncovered = List<Point>()
  for at in 0..64 {
    point: Point = [at / 16, 0, 0, at / 4 % 4, 0, 0, at % 4, 0, 0]
    var cell = copy world
    for axis, n in point { cell.spans[axis] = Span { first: n, last: n } }
    if not covers.any(cover => cover.fills(cell)) { uncovered.push(point) }
  }

  match find_gap(world, covers) {
    some(gap) => expect uncovered.has(gap)
    none => expect uncovered.is_empty()
  }
}

fn draw_part(edit rng: random.Rng, world: Region) -> Region {
  var part = world
  for _ in 0..5 {
    at = rng.below(4)
    part.spans[[0, 3, 6][rng.below(3)]] = Span { first: at, last: at }
  }

  part
}
