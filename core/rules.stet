// One airport's entries, once they've been compiled to areas, and which of them governs where.

import ./gaps
import ./index { Index }
import ./regions { Area, Point, Region }
import ./tilings

// Scanning up to this many candidates is faster than searching a large index again.
const max_scanned_candidates = 2048

// What a rule says about a layover. These are the effects of the entries that aren't cancellations.
pub type Demand = requires(minutes: Int) | forbids

// A higher rank wins. The area's holes are where the entry is canceled.
pub data Rule { id: Text, demand: Demand, rank: Int, area: Area }

pub fn Rule.minutes(self) -> Int? {
  match @demand {
    :requires(minutes) => minutes
    :forbids => none
  }
}

// The rules are in order of precedence.
pub type RuleSet { pub readonly rules: List<Rule>, index: Index }
  claim every at, rule in @rules {
    every earlier in 0..at {
      @rules[earlier].rank > rule.rank
        or (@rules[earlier].rank == rule.rank and @rules[earlier].id <= rule.id)
    }
  }
  claim @index.items.size == @rules.size
    and every at, rule in @rules { @index.items[at] == rule.area.region }

pub fn RuleSet.new(take rules: List<Rule>) -> RuleSet {
  claim is_permutation(result.rules, rules)

  // Ids settle equal ranks, so that the order of the input never shows in an answer.
  var sorted = rules
  sorted.sort_by(rule => rule.id[..])
  sorted.sort_with((a, b) => a.rank > b.rank)
  index = Index.new(sorted.map(rule => rule.area.region))
  RuleSet { rules: sorted, index }
}

// The rule at a position governs a point if it's the first that's in force there.
pub spec fn RuleSet.governs(self, at: Int, point: Point) -> Bool {
  0 <= at < @rules.size
    and @rules[at].area.has(point)
    and every earlier in 0..at { not @rules[earlier].area.has(point) }
}

pub spec fn RuleSet.governs_some_of(self, at: Int, region: Region) -> Bool {
  any point: Point { region.has(point) and @governs(at, point) }
}

// Whether the positions include each rule that comes before `at` and may apply in the region.
spec fn RuleSet.has_rivals_in(self, positions: [Size], at: Int, region: Region) -> Bool {
  opaque
  (every position in positions { position < @rules.size }) and every earlier, rule in @rules {
    if earlier < at and rule.area.region.meets(region) { positions.has(earlier) }
  }
}

fn RuleSet.can_govern(self, at: Size, region: Region, candidates: [Size]) -> Bool {
  proved require at < @rules.size, @has_rivals_in(candidates, at, region)
  claim result == @governs_some_of(at, region)

  own = @rules[at].area.within(region) else return false
  covers = @rivals(at, own.region, candidates) + own.holes.map(hole => Area { region: hole })
  gaps.find_gap(own.region, covers) is not none
}

// Returns the areas of the rules that come before a position and may apply in the region.
fn RuleSet.rivals(self, at: Size, region: Region, candidates: [Size]) -> List<Area> {
  proved require at < @rules.size, @has_rivals_in(candidates, at, region)
  claim every area in result {
    any earlier in 0..at { area == @rules[earlier].area }
  }

  claim every earlier in 0..at {
    if @rules[earlier].area.region.meets(region) { result.has(@rules[earlier].area) }
  }

  found = if candidates.size <= max_scanned_candidates {
    candidates.filter(rival => rival < at and @rules[rival].area.region.overlaps(region))
  } else {
    @index.overlapping(region).filter(rival => rival < at)
  }

  found.map(rival => @rules[rival].area)
}

spec fn RuleSet.are_candidates(self, positions: [Size], region: Region) -> Bool {
  (every at in positions { at < @rules.size and @has_rivals_in(positions, at, region) })
    and every at in 0..@rules.size {
      if @governs_some_of(at, region) { positions.has(at) }
    }
}

// Returns the positions of the rules that overlap the region, up to the first rule or tiling that
// fills it. They're in order of precedence, which is also the fastest order to read the rules in.
fn RuleSet.candidates(self, region: Region) -> List<Size> {
  claim @are_candidates(result, region) and result.is_sorted()

  var nearby = @index.overlapping(region)
  if nearby.filter(at => @rules[at].area.fills(region)).min() is some(last) {
    nearby.retain(at => at <= last)
  }

  nearby.sort_by_int(at => at)
  end = tilings.first_hidden(@rules, nearby, region)
  proof hidden_rules_can_go(self, nearby, end, region)
  nearby.retain(at => at < end)
  nearby
}

proof fn hidden_rules_can_go(set: RuleSet, candidates: [Size], end: Size, region: Region) {
  require set.are_candidates(candidates, region)
  require every at in end..set.rules.size { not set.governs_some_of(at, region) }

  spec kept = candidates.filter(at => at < end)
  claim set.are_candidates(kept, region)
}

// A rule's position, and its minutes.
pub data Timed { at: Size, minutes: Int }

// These are the same only if no other rule with minutes can govern.
pub data Extremes { shortest: Timed, longest: Timed }

// What governs a region. Each `forbidding` is the position of the first rule that governs and
// forbids some of it.
pub type Survey =
  | timed(extremes: Extremes, forbidding: Size?)
  // Every rule that governs forbids.
  | forbidden(forbidding: Size, is_alone: Bool)

// Returns none if no rule governs any of the region.
pub fn RuleSet.survey(self, region: Region) -> Survey? {
  claim terminates
  claim never panics except ["deep recursion"]
  claim match result {
    some(:timed(extremes, forbidding)) =>
      @are_extremes(extremes, region) and @is_first_forbidding(forbidding, 0, region)
    some(:forbidden(forbidding, is_alone)) => @are_extremes(none, region)
      and @is_first_forbidding(forbidding, 0, region)
      and is_alone == @is_first_forbidding(none, forbidding + 1, region)
    none => @are_extremes(none, region) and @is_first_forbidding(none, 0, region)
  }

  candidates = @candidates(region)
  forbidding = @first_forbidding(0, region, candidates)
  if @extremes(region, candidates) is some(extremes) { return :timed(extremes, forbidding) }

  first = try forbidding
  :forbidden(first, @first_forbidding(first + 1, region, candidates) is none)
}

// Whether these have the least and the most minutes, of the rules that govern some of the region.
// They have to be none just if no such rule has minutes.
pub spec fn RuleSet.are_extremes(self, extremes: Extremes?, region: Region) -> Bool {
  (if extremes is some(found) {
    @is_possible(found.shortest, region) and @is_possible(found.longest, region)
  })
    and every at, rule in @rules {
      if @governs_some_of(at, region) and rule.demand is :requires(minutes) {
        extremes is some(found)
          and found.shortest.minutes <= minutes <= found.longest.minutes
          and (found.shortest.at != found.longest.at or at == found.shortest.at)
      }
    }
}

spec fn RuleSet.is_possible(self, timed: Timed, region: Region) -> Bool {
  @governs_some_of(timed.at, region) and @rules[timed.at].demand == :requires(timed.minutes)
}

fn RuleSet.extremes(self, region: Region, candidates: [Size]) -> Extremes? {
  proved require @are_candidates(candidates, region), candidates.is_sorted()
  claim @are_extremes(result, region)

  timed = @by_minutes(candidates)

  // Each rule that has to be within the bounds is somewhere in the list.
  prove every at, rule in @rules {
    if @governs_some_of(at, region) and rule.demand is :requires(minutes) {
      any place in 0..timed.size { timed[place].at == at and timed[place].minutes == minutes }
    }
  }

  // Searching from each end usually stops long before every candidate has been tried.
  first = try timed.find_where(each => @can_govern(each.at, region, candidates))
  shortest = timed[first]
  for place in reverse first..timed.size {
    // No other rule that's later in the list governs.
    invariant every later in place..timed.size {
      timed[later].at == shortest.at or not @governs_some_of(timed[later].at, region)
    }

    longest = timed[place]
    if longest.at != shortest.at and @can_govern(longest.at, region, candidates) {
      // A rule that governs is between these two in the list, and so its time is between theirs.
      prove every each in timed {
        if @governs_some_of(each.at, region) { shortest.minutes <= each.minutes <= longest.minutes }
      }

      return Extremes { shortest, longest }
    }
  }

  Extremes { shortest, longest: shortest }
}

// Returns the candidates that have minutes, with the shortest time first. Those with the same time
// stay in order of precedence, which settles the one that a bound names.
fn RuleSet.by_minutes(self, candidates: [Size]) -> List<Timed> {
  proved require candidates.is_sorted(), every at in candidates { at < @rules.size }
  claim every each in result {
    candidates.has(each.at) and @rules[each.at].demand == :requires(each.minutes)
  }

  claim every at in candidates {
    if @rules[at].demand is :requires(minutes) { result.has(Timed { at, minutes }) }
  }

  claim every place, each in result {
    every earlier in 0..place { result[earlier].minutes <= each.minutes }
  }

  var timed = candidates.filter_map(at => Timed { at, minutes: try @rules[at].minutes() })
  timed.sort_by_int(each => each.minutes)
  timed
}

// Whether this is the first rule from `start` on that governs and forbids some of the region. It
// has to be none just if there's no such rule.
pub spec fn RuleSet.is_first_forbidding(
  self,
  forbidding: Size?,
  start: Int,
  region: Region,
) -> Bool {
  (if forbidding is some(at) {
    start <= at and @governs_some_of(at, region) and @rules[at].demand == :forbids
  })
    and every at, rule in @rules {
      if start <= at and @governs_some_of(at, region) and rule.demand == :forbids {
        forbidding is some(first) and first <= at
      }
    }
}

fn RuleSet.first_forbidding(self, start: Int, region: Region, candidates: [Size]) -> Size? {
  proved require @are_candidates(candidates, region), candidates.is_sorted()
  claim @is_first_forbidding(result, start, region)

  try candidates.first_where(at => {
    start <= at and @rules[at].demand == :forbids and @can_govern(at, region, candidates)
  })
}
