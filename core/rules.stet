// One airport's entries, once they've been compiled to areas, and which of them governs where.

import ./gaps
import ./index { Index }
import ./regions { Area, Point, Region }

// Scanning up to this many candidates is faster than searching a large index again.
const max_scanned_candidates = 2048

// A higher rank wins. The area's holes are where the entry is canceled.
pub data Rule { id: Text, minutes: Int, rank: Int, area: Area }

// The rules are in order of precedence.
pub type RuleSet { pub readonly rules: List<Rule>, index: Index }
  claim every at, rule in @rules {
    every earlier in 0..at {
      @rules[earlier].rank > rule.rank
        or (@rules[earlier].rank == rule.rank and @rules[earlier].id <= rule.id)
    }
  }
  claim @index.items.size == @rules.size
    and every at, rule in @rules { @index.items[at] == rule.area.region }

pub fn RuleSet.new(take rules: List<Rule>) -> RuleSet {
  claim is_permutation(result.rules, rules)

  // Ids settle equal ranks, so that the order of the input never shows in an answer.
  var sorted = rules
  sorted.sort_by(rule => rule.id[..])
  sorted.sort_with((a, b) => a.rank > b.rank)
  index = Index.new(sorted.map(rule => rule.area.region))
  RuleSet { rules: sorted, index }
}

// The rule at a position governs a point if it's the first that's in force there.
pub spec fn RuleSet.governs(self, at: Int, point: Point) -> Bool {
  0 <= at < @rules.size
    and @rules[at].area.has(point)
    and every earlier in 0..at { not @rules[earlier].area.has(point) }
}

pub spec fn RuleSet.governs_some_of(self, at: Int, region: Region) -> Bool {
  any point: Point { region.has(point) and @governs(at, point) }
}

// Whether the positions include each rule that comes before `at` and may apply in the region.
spec fn RuleSet.has_rivals_in(self, positions: [Size], at: Int, region: Region) -> Bool {
  opaque
  (every position in positions { position < @rules.size }) and every earlier, rule in @rules {
    if earlier < at and rule.area.region.meets(region) { positions.has(earlier) }
  }
}

fn RuleSet.can_govern(self, at: Size, region: Region, candidates: [Size]) -> Bool {
  proved require at < @rules.size, @has_rivals_in(candidates, at, region)
  claim result == @governs_some_of(at, region)

  own = @rules[at].area.within(region) else return false
  covers = own.holes.map(hole => Area { region: hole }) + @rivals(at, own.region, candidates)
  gaps.find_gap(own.region, covers) is not none
}

// Returns the areas of the rules that come before a position and may apply in the region.
fn RuleSet.rivals(self, at: Size, region: Region, candidates: [Size]) -> List<Area> {
  proved require at < @rules.size, @has_rivals_in(candidates, at, region)
  claim every area in result {
    any earlier in 0..at { area == @rules[earlier].area }
  }

  claim every earlier in 0..at {
    if @rules[earlier].area.region.meets(region) { result.has(@rules[earlier].area) }
  }

  found = if candidates.size <= max_scanned_candidates {
    candidates.filter(rival => rival < at and @rules[rival].area.region.overlaps(region))
  } else {
    @index.overlapping(region).filter(rival => rival < at)
  }

  found.map(rival => @rules[rival].area)
}

// Returns the positions of the rules that overlap the region, up to the first that fills it.
fn RuleSet.candidates(self, region: Region) -> List<Size> {
  claim every at in result { at < @rules.size and @has_rivals_in(result, at, region) }
  claim every at in 0..@rules.size {
    if @governs_some_of(at, region) { result.has(at) }
  }

  nearby = @index.overlapping(region)
  last = nearby.filter(at => @rules[at].area.fills(region)).min() else return nearby
  nearby.filter(at => at <= last)
}

// The positions of two rules. They're the same only if no other rule can govern.
pub data Extremes { shortest: Size, longest: Size }

// Finds the rules with the least and the most minutes, of those that govern some of the region.
// Returns none if no rule does.
pub fn RuleSet.extremes(self, region: Region) -> Extremes? {
  claim terminates
  claim never panics except ["deep recursion"]
  claim if result is some(found) {
    @governs_some_of(found.shortest, region) and @governs_some_of(found.longest, region)
  }

  claim every at, rule in @rules {
    if @governs_some_of(at, region) {
      result is some(found)
        and @rules[found.shortest].minutes <= rule.minutes <= @rules[found.longest].minutes
        and (found.shortest != found.longest or at == found.shortest)
    }
  }

  var candidates = @candidates(region)
  candidates.sort_by(at => (@rules[at].minutes, at))
  prove every at in candidates { at < @rules.size and @has_rivals_in(candidates, at, region) }

  // Searching from each end usually stops long before every candidate has been tried.
  first = try candidates.find_where(at => @can_govern(at, region, candidates))
  shortest = candidates[first]
  prove every earlier in 0..first { not @governs_some_of(candidates[earlier], region) }
  for place in reverse first..candidates.size {
    invariant every later in place..candidates.size {
      candidates[later] == shortest or not @governs_some_of(candidates[later], region)
    }

    longest = candidates[place]
    if longest != shortest and @can_govern(longest, region, candidates) {
      return Extremes { shortest, longest }
    }
  }

  Extremes { shortest, longest: shortest }
}
