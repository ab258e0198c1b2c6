// Searches a region for a point that none of some areas covers. Both of the library's hard
// questions come down to this: whether an entry can govern, and whether two entries really tie.

import ./regions { Area, Axis, Point, Region, Span }

// Each level halves the number of edges on one axis, so the recursion stays shallow.
pub fn find_gap(region: Region, covers: [Area]) -> Point? {
  decreases region.girth()
  claim if result is some(gap) {
    region.has(gap) and every cover in covers { not cover.has(gap) }
  }

  claim if result is none {
    every point: Point {
      if region.has(point) {
        any cover in covers { cover.has(point) }
      }
    }
  }

  nearby = covers.filter_map(cover => cover.within(region))
  if nearby.any(cover => cover.fills(region)) { return none }
  if nearby.is_empty() { return region.corner() }

  axis = axis_to_split(region, nearby)
  (before, rest) = region.split(axis, median_edge(region, nearby, axis))
  find_gap(before, nearby) else find_gap(rest, nearby)
}

// Whether the cover, or one of its holes, begins or ends inside the region on this axis.
spec fn has_edge(region: Region, cover: Area, axis: Axis) -> Bool {
  not cover.region.spans[axis].contains(region.spans[axis])
    or any hole in cover.holes { not hole.spans[axis].contains(region.spans[axis]) }
}

// Any axis with an edge would give the right answer. Working toward the largest cover means that a
// few broad entries settle the matter before the region is cut up around many narrow ones.
fn axis_to_split(region: Region, covers: [Area]) -> Axis {
  proved require not covers.is_empty()
  proved require every cover in covers { cover.is_cut_to(region) and not cover.fills(region) }
  claim any cover in covers { has_edge(region, cover, result) }
  claim never panics

  largest = covers.max_by(cover => volume(cover.region)) else panic("there's a cover")
  for axis in 0..regions.axis_count {
    if largest.region.spans[axis] != region.spans[axis] { return axis }
  }

  for axis in 0..regions.axis_count {
    invariant every hole in largest.holes {
      every done in 0..axis { hole.spans[done].contains(region.spans[done]) }
    }

    span = region.spans[axis]
    if largest.holes.any(hole => not hole.spans[axis].contains(span)) { return axis }
  }

  prove largest.region.encloses(region)
  panic("a cover that doesn't fill the region has an edge inside it")
}

fn volume(region: Region) -> F64 {
  var product = 1.0
  for span in region.spans { product *= F64(span.last) - F64(span.first) + 1.0 }
  product
}

fn median_edge(region: Region, covers: [Area], axis: Axis) -> Int {
  proved require every cover in covers { cover.is_cut_to(region) }
  proved require any cover in covers { has_edge(region, cover, axis) }
  claim region.spans[axis].first < result <= region.spans[axis].last

  var found = edges(region, covers, axis)
  found.sort_by_int(edge => edge)
  found[found.size / 2]
}

// Returns the places inside the region where a cover or a hole begins, or has just ended.
fn edges(region: Region, covers: [Area], axis: Axis) -> List<Int> {
  proved require every cover in covers { cover.is_cut_to(region) }
  claim every edge in result { region.spans[axis].first < edge <= region.spans[axis].last }
  claim every cover in covers {
    if has_edge(region, cover, axis) { not result.is_empty() }
  }

  var found = List<Int>()
  for cover in covers {
    add_edges(edit found, region.spans[axis], cover.region.spans[axis])
    for hole in cover.holes { add_edges(edit found, region.spans[axis], hole.spans[axis]) }
  }

  found
}

fn add_edges(edit found: List<Int>, bounds: Span, span: Span) {
  if bounds.first < span.first { found.push(span.first) }
  if span.last < bounds.last { found.push(span.last + 1) }
}
