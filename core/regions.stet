// Sets of connections, as geometry. Each of a connection's details is numbered along an axis,
// so a fully known connection is a point. An entry's conditions are a box, and so is a connection
// that has details missing.

import ./axes { Axis }

pub type Point = [Int; axes.count]

// Both ends are included.
pub data Span { first: Int, last: Int } where first <= last

pub fn Span.contains(self, other: Span) -> Bool {
  claim result == every n in other.first..=other.last { @first <= n <= @last }

  @first <= other.first and other.last <= @last
}

pub fn Span.intersection(self, other: Span) -> Span? {
  first = max(@first, other.first)
  last = min(@last, other.last)
  if first <= last { Span { first, last } } else { none }
}

pub data Region { spans: [Span; axes.count] }

pub spec fn Region.has(self, point: Point) -> Bool {
  every axis in 0..axes.count { @spans[axis].first <= point[axis] <= @spans[axis].last }
}

pub spec fn Region.meets(self, other: Region) -> Bool {
  every axis in 0..axes.count {
    other.spans[axis].first <= @spans[axis].last and @spans[axis].first <= other.spans[axis].last
  }
}

pub spec fn Region.encloses(self, other: Region) -> Bool {
  every axis in 0..axes.count {
    @spans[axis].first <= other.spans[axis].first and other.spans[axis].last <= @spans[axis].last
  }
}

// The sum of the region's widths, which every split makes smaller.
pub spec fn Region.girth(self) -> Int {
  claim result >= 0

  @spans.sum(span => span.last - span.first)
}

pub fn Region.volume(self) -> F64 {
  var product = 1.0
  for span in @spans { product *= F64(span.last) - F64(span.first) + 1.0 }
  product
}

pub fn Region.corner(self) -> Point {
  claim @has(result)
  claim every axis in 0..axes.count { result[axis] == @spans[axis].first }

  var corner: Point = [0; axes.count]
  for axis, span in @spans { corner[axis] = span.first }
  corner
}

spec fn Region.far_corner(self) -> Point {
  [
    @spans[0].last,
    @spans[1].last,
    @spans[2].last,
    @spans[3].last,
    @spans[4].last,
    @spans[5].last,
    @spans[6].last,
    @spans[7].last,
    @spans[8].last,
  ]
}

pub fn Region.overlaps(self, other: Region) -> Bool {
  claim result == @meets(other)

  for axis, span in @spans {
    if span.last < other.spans[axis].first or other.spans[axis].last < span.first { return false }
  }

  true
}

pub fn Region.contains(self, other: Region) -> Bool {
  claim result == @encloses(other)

  for axis, span in @spans {
    if not span.contains(other.spans[axis]) { return false }
  }

  true
}

pub fn Region.intersection(self, other: Region) -> Region? {
  claim (result is not none) == @meets(other)
  claim every point: Point {
    (@has(point) and other.has(point)) == (result is some(both) and both.has(point))
  }

  if not @overlaps(other) { return none }

  var both = self
  for axis, span in other.spans {
    both.spans[axis] = Span {
      first: max(span.first, @spans[axis].first),
      last: min(span.last, @spans[axis].last),
    }
  }

  both
}

// Returns the smallest region that contains both.
pub fn Region.hull(self, other: Region) -> Region {
  claim result.encloses(self) and result.encloses(other)

  var hull = self
  for axis, span in other.spans {
    hull.spans[axis] = Span {
      first: min(span.first, @spans[axis].first),
      last: max(span.last, @spans[axis].last),
    }
  }

  hull
}

// Returns the part that's before `edge` on the axis, and the rest.
pub fn Region.split(self, axis: Axis, edge: Int) -> (Region, Region) {
  require @spans[axis].first < edge <= @spans[axis].last
  claim every point: Point { @has(point) == (result.0.has(point) or result.1.has(point)) }
  claim result.0.girth() < @girth() and result.1.girth() < @girth()

  var before = self, rest = self
  before.spans[axis].last = edge - 1
  rest.spans[axis].first = edge
  (before, rest)
}

// Returns the part that differs from the point only on the axis, or none if that's the whole
// region.
pub fn Region.line_through(self, point: Point, axis: Axis) -> Region? {
  proved require @has(point)
  claim if result is some(line) { @encloses(line) and line.girth() < @girth() }

  var line = self
  for other in 0..axes.count {
    if other != axis {
      line.spans[other] = Span { first: point[other], last: point[other] }
    }
  }

  if line == self { none } else { line }
}

// A region with holes in it, as an exception is once its cancellations are taken out.
pub data Area { region: Region, holes: List<Region> = [] }

pub spec fn Area.has(self, point: Point) -> Bool {
  @region.has(point) and every hole in @holes { not hole.has(point) }
}

// Whether the area is inside `bounds`, and each hole takes up some of it but not all.
pub spec fn Area.is_cut_to(self, bounds: Region) -> Bool {
  bounds.encloses(@region)
    and every hole in @holes { hole.meets(@region) and not hole.encloses(@region) }
}

// Whether every point of `bounds` is in this area.
pub fn Area.fills(self, bounds: Region) -> Bool {
  claim result == every point: Point {
    if bounds.has(point) { @has(point) }
  }

  prove bounds.has(bounds.corner()) and bounds.has(bounds.far_corner())
  prove every hole in @holes {
    if hole.intersection(bounds) is some(both) {
      hole.has(both.corner()) and bounds.has(both.corner())
    }
  }

  @region.contains(bounds) and not @holes.any(hole => hole.overlaps(bounds))
}

// Returns the part of this area that's inside `bounds`, with just the holes that touch it. Returns
// none if the area misses `bounds`, or a single hole takes up all that they share.
pub fn Area.within(self, bounds: Region) -> Area? {
  claim every point: Point {
    (@has(point) and bounds.has(point)) == (result is some(part) and part.has(point))
  }

  claim if result is some(part) { part.is_cut_to(bounds) }

  region = try @region.intersection(bounds)
  if @holes.any(hole => hole.contains(region)) { return none }
  Area { region, holes: @holes.filter(hole => hole.overlaps(region)) }
}
