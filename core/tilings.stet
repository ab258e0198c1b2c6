// A shortcut for lookups that have many candidates.
//
// A tiling is a set of rules of one rank that cover a region between them, as a time for each pair
// of terminals does. No later rule can govern there, so finding the tiling saves ruling those out
// one at a time. The figures below decide only when it's worth looking, and never change an answer.

import ./gaps
import ./regions { Point, Region }
import ./rules { Rule }

// Ruling out up to this many candidates one at a time is quick, even if a tiling hides them all.
pub const max_few_candidates = 256

// Checking a tiling takes time for each tile, and saves some for each rule that it hides. This is a
// rough ratio of the two. With no limit, checking 32,000 tiles that could hide only the default
// made a lookup ten times slower.
const max_tiles_per_hidden_rule = 100

// Tiles can't cover a region unless their volumes add up to at least its own. This is a little
// under 1, since the volumes are floats and are rounded.
const min_coverage = 0.99

// Tiles may overlap a little, as where one patches another that's canceled. Rules that cover a
// region twice over could be slow to search, and the answer may not need that search.
const max_coverage = 2.0

// Returns the position after the first tiling that's found among the candidates, or else after all
// the rules. The candidates are positions in `all`, which is in order of precedence.
pub fn first_hidden(all: [Rule], candidates: [Size], region: Region) -> Size {
  proved require every at in candidates { at < all.size }
  claim every point: Point {
    if result < all.size and region.has(point) {
      any at in 0..result { all[at].area.has(point) }
    }
  }

  var end: Size = all.size
  if candidates.size <= max_few_candidates { return end }

  for _, tiles in candidates.group_by(at => all[at].rank) {
    last = tiles.max() else continue
    hidden_count = end - (last + 1)
    if tiles.size / max_tiles_per_hidden_rule < hidden_count and is_tiling(all, tiles, region) {
      end = last + 1
    }
  }

  end
}

fn is_tiling(all: [Rule], tiles: [Size], region: Region) -> Bool {
  proved require every at in tiles { at < all.size }
  claim every point: Point {
    if result and region.has(point) {
      any at in tiles { all[at].area.has(point) }
    }
  }

  var volume = 0.0
  for at in tiles {
    volume += all[at].area.region.intersection(region)?.volume() else 0.0
  }

  min_coverage < volume / region.volume() < max_coverage
    and gaps.find_gap(region, tiles.map(at => all[at].area)) is none
}
