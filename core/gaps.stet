// Searches a region for a point that none of some areas covers. Both of the library's hard
// questions come down to this: whether an entry can govern, and whether two entries really tie.
//
// `find_gap` settles the easy cases, where one cover fills the region or none touches it. Otherwise
// it looks at the most promising cover, and hands the work to one of three searches:
// - `search_halves` splits the region in two, and calls `find_gap` on each half. It's used when
//   that cover doesn't span the region, and there are few covers.
// - `search_crowd` is used in its place when there are many. It tries two shortcuts, and then calls
//   `search_halves`.
// - `search_holes` is used when that cover spans the region, so any gap is in one of its holes. It
//   calls `search_halves` for each group of them.
//
// Each `decreases` shows why this ends. A call has a smaller region, or else fewer covers, or else
// goes to a function with a lower last number. That number only ranks the functions by who hands
// work to whom: `find_gap`, `search_crowd`, `search_holes` and then `search_halves`. The last two
// have 0 in place of a count, since `search_holes` adds covers and `search_halves` always goes on
// to a smaller region.

import ./axes { Axis }
import ./regions { Area, Point, Region, Span }

// Cutting a region up around this many covers is faster than trying to do without some of them.
const max_few_covers = 16

// Returns a point of the region that's in none of the covers, or none if they leave no gap.
pub fn find_gap(region: Region, covers: [Area]) -> Point? {
  decreases (region.girth(), covers.size, 3)
  claim if result is some(gap) { is_gap(gap, region, covers) } else { has_no_gap(region, covers) }

  if covers.any(cover => cover.fills(region)) { return none }

  var nearby = covers.filter_map(cover => cover.within(region))
  best = nearby.find_max_by(worth) else return region.corner()
  if narrow_axis(region, nearby[best].region) is some(axis) {
    if nearby.size <= max_few_covers { return search_halves(region, nearby, axis) }
    return search_crowd(region, nearby, busiest_axis(region, nearby, axis))
  }

  spec all = nearby
  pierced = nearby.remove(best)

  // A gap has to miss the other covers, and this one too.
  prove every point: Point {
    is_gap(point, region, all) == (is_gap(point, region, nearby) and not pierced.has(point))
  }

  search_holes(region, pierced.holes, nearby)
}

pub spec fn is_gap(point: Point, region: Region, covers: [Area]) -> Bool {
  region.has(point) and every cover in covers { not cover.has(point) }
}

pub spec fn has_no_gap(region: Region, covers: [Area]) -> Bool {
  every point: Point {
    if region.has(point) {
      any cover in covers { cover.has(point) }
    }
  }
}

// Tries to do without the covers that have an edge on the axis. A tiling of terminals may leave no
// gap by itself, and cutting around thousands of exceptions for carriers would only show that again
// in each piece.
fn search_crowd(region: Region, covers: [Area], axis: Axis) -> Point? {
  decreases (region.girth(), covers.size, 2)
  proved require every cover in covers { cover.is_cut_to(region) }
  proved require any cover in covers { has_edge(region, cover, axis) }
  claim if result is some(gap) { is_gap(gap, region, covers) } else { has_no_gap(region, covers) }

  broad = covers.filter(cover => not has_edge(region, cover, axis))
  lead = try find_gap(region, broad)

  // There's usually a real gap in line with theirs, which saves searching them again in each half.
  if broad.size > max_few_covers
      and region.line_through(lead, axis) is some(line)
      and find_gap(line, covers) is some(gap) {
    return gap
  }

  search_halves(region, covers, axis)
}

// Returns the axis on which the most covers have an edge. Some have one on `start`.
fn busiest_axis(region: Region, covers: [Area], start: Axis) -> Axis {
  proved require any cover in covers { has_edge(region, cover, start) }
  claim any cover in covers { has_edge(region, cover, result) }

  var busiest = start, most = 0
  for axis in 0..axes.count {
    invariant most >= 0 and any cover in covers { has_edge(region, cover, busiest) }

    count = covers.count(cover => has_edge(region, cover, axis))
    if count > most { (busiest, most) = (axis, count) }
  }

  busiest
}

// Splitting at the median halves the number of edges on the axis, so the recursion stays shallow.
fn search_halves(region: Region, covers: [Area], axis: Axis) -> Point? {
  decreases (region.girth(), 0, 0)
  proved require every cover in covers { cover.is_cut_to(region) }
  proved require any cover in covers { has_edge(region, cover, axis) }
  claim if result is some(gap) { is_gap(gap, region, covers) } else { has_no_gap(region, covers) }

  (before, rest) = region.split(axis, median_edge(region, covers, axis))
  find_gap(before, covers) else find_gap(rest, covers)
}

// Looks for a gap inside the holes of a cover that spans the region. It takes one axis's holes at a
// time, since cutting around them all at once would make a grid with a cell for each mix of them.
fn search_holes(region: Region, holes: [Region], take others: List<Area>) -> Point? {
  decreases (region.girth(), 0, 1)
  proved require every hole in holes { hole.meets(region) and not hole.encloses(region) }
  proved require every cover in others { cover.is_cut_to(region) }
  claim if result is some(gap) {
    is_gap(gap, region, others) and any hole in holes { hole.has(gap) }
  } else {
    every hole in holes { is_patched(hole, region, others) }
  }

  // Holes that have been searched count as covers, so that their crossings aren't searched again.
  var covers = others
  for axis in 0..axes.count {
    invariant every hole in holes {
      if narrow_axis(region, hole) is some(own) and own < axis {
        is_patched(hole, region, old others)
      }
    }

    invariant every point: Point {
      is_gap(point, region, covers) == is_gap(point, region, old others)
    }

    group = holes.filter(hole => narrow_axis(region, hole) == axis)
    if group.is_empty() { continue }

    covers.push(Area { region, holes: group })
    if search_halves(region, covers, axis) is some(gap) { return gap }
    _ = covers.pop()
    covers += group.filter_map(hole => Area { region: hole }.within(region))
  }

  none
}

spec fn is_patched(hole: Region, region: Region, covers: [Area]) -> Bool {
  every point: Point { not (hole.has(point) and is_gap(point, region, covers)) }
}

// Whether the cover, or one of its holes, begins or ends inside the region on this axis.
fn has_edge(region: Region, cover: Area, axis: Axis) -> Bool {
  not cover.region.spans[axis].contains(region.spans[axis])
    or cover.holes.any(hole => not hole.spans[axis].contains(region.spans[axis]))
}

// Returns the first axis on which `part` doesn't span the region.
fn narrow_axis(region: Region, part: Region) -> Axis? {
  claim if result is some(axis) {
    not part.spans[axis].contains(region.spans[axis])
  } else {
    part.encloses(region)
  }

  for axis in 0..axes.count {
    if not part.spans[axis].contains(region.spans[axis]) { return axis }
  }

  none
}

// Working toward any cover would give the right answer. Choosing a large one with few holes means
// that a few broad entries settle the matter before the region is cut up around many narrow ones.
fn worth(cover: Area) -> F64 { cover.region.volume() / F64(1 + cover.holes.size) }

fn median_edge(region: Region, covers: [Area], axis: Axis) -> Int {
  proved require every cover in covers { cover.is_cut_to(region) }
  proved require any cover in covers { has_edge(region, cover, axis) }
  claim region.spans[axis].first < result <= region.spans[axis].last

  var found = edges(region, covers, axis)
  found.sort_by_int(edge => edge)
  found[found.size / 2]
}

// Returns the places inside the region where a cover or a hole begins, or has just ended.
fn edges(region: Region, covers: [Area], axis: Axis) -> List<Int> {
  proved require every cover in covers { cover.is_cut_to(region) }
  claim every edge in result { region.spans[axis].first < edge <= region.spans[axis].last }
  claim every cover in covers {
    if has_edge(region, cover, axis) { not result.is_empty() }
  }

  var found = List<Int>()
  for cover in covers {
    add_edges(edit found, region.spans[axis], cover.region.spans[axis])
    for hole in cover.holes { add_edges(edit found, region.spans[axis], hole.spans[axis]) }
  }

  found
}

fn add_edges(edit found: List<Int>, bounds: Span, span: Span) {
  if bounds.first < span.first { found.push(span.first) }
  if span.last < bounds.last { found.push(span.last + 1) }
}
