// Small regions for the core's tests, in a world that has few enough points to try them all.

import ./axes { Axis }
import ./regions { Area, Point, Region, Span }
import ./rules { Rule }

pub type Coordinate = Int where 0 <= it <= 3

// The core treats all axes alike, so any would do.
pub const x_axis: Axis = axes.inbound_carrier
pub const y_axis: Axis = axes.date

// A rectangle on those two axes, by two opposite corners.
pub data Sketch { x: (Coordinate, Coordinate), y: (Coordinate, Coordinate) }

pub fn rectangle(x: (Int, Int), y: (Int, Int)) -> Region {
  var spans = [Span { first: 0, last: 0 }; axes.count]
  spans[x_axis] = Span { first: min(x.0, x.1), last: max(x.0, x.1) }
  spans[y_axis] = Span { first: min(y.0, y.1), last: max(y.0, y.1) }
  Region { spans }
}

pub fn drawn(sketch: Sketch) -> Region {
  rectangle((sketch.x.0, sketch.x.1), (sketch.y.0, sketch.y.1))
}

pub fn point_at(x: Int, y: Int) -> Point {
  var point: Point = [0; axes.count]
  point[x_axis] = x
  point[y_axis] = y
  point
}

pub fn all_points() -> List<Point> { List.filled_by(16, i => point_at(i / 4, i % 4)) }

pub fn is_inside(point: Point, region: Region) -> Bool {
  [x_axis, y_axis].all(axis => region.spans[axis].first <= point[axis] <= region.spans[axis].last)
}

pub fn is_covered(point: Point, area: Area) -> Bool {
  is_inside(point, area.region) and not area.holes.any(hole => is_inside(point, hole))
}

pub data AreaSketch { outline: Sketch, holes: List<Sketch> }

// More than two holes would seldom leave anything of the area.
pub fn drawn_area(sketch: AreaSketch) -> Area {
  Area { region: drawn(sketch.outline), holes: sketch.holes.first_items(2).map(drawn) }
}

pub type DemandSketch = requires(Coordinate) | forbids
pub data RuleSketch { demand: DemandSketch, rank: Coordinate, area: AreaSketch }

pub fn drawn_rules(sketches: [RuleSketch]) -> List<Rule> {
  List.filled_by(sketches.size, at => Rule {
    id: "{at}",
    demand: if sketches[at].demand is :requires(minutes) { :requires(minutes) } else { :forbids },
    rank: sketches[at].rank,
    area: drawn_area(sketches[at].area),
  })
}
