// Why the compiled rules say just what their entries do.

part of compile

spec fn is_region_for(region: Region, entry: Entry, numbering: Numbering) -> Bool {
  (every trip: Trip {
    region.has(numbering.point(trip))
      == (trip.is_within(numbering.terminals) and trip.matches(entry.conditions))
  })
    and every point: Point {
      if region.has(point) {
        any trip: Trip { numbering.point(trip) == point }
      }
    }
}

spec fn are_regions_for(by_id: Map<Text, Region>, local: [Entry], numbering: Numbering) -> Bool {
  every entry in local {
    if by_id.get(entry.id) is some(region) { is_region_for(region, entry, numbering) }
  }
}

spec fn has_hole(holes: Map<Text, List<Region>>, id: Text, point: Point) -> Bool {
  holes.get(id) is some(own) and any hole in own { hole.has(point) }
}

// Each entry's holes are just where the cancellations that are `done` switch it off.
spec fn are_holes_for(
  holes: Map<Text, List<Region>>,
  done: [Entry],
  local: [Entry],
  numbering: Numbering,
) -> Bool {
  every entry in local {
    every trip: Trip {
      if trip.is_within(numbering.terminals) and trip.matches(entry.conditions) {
        has_hole(holes, entry.id, numbering.point(trip)) == is_canceled(done, entry.id, trip)
      }
    }
  }
}

spec fn is_rule_for(
  rule: Rule,
  entry: Entry,
  importance: Importance,
  local: [Entry],
  numbering: Numbering,
) -> Bool {
  rule.id == entry.id
    and entry.effect is :requires(minutes)
    and rule.minutes == minutes
    and rule.rank == importance.rank_of(entry.conditions)
    and is_region_for(rule.area.region, entry, numbering)
    and every trip: Trip {
      if trip.is_within(numbering.terminals) {
        rule.area.has(numbering.point(trip)) == is_in_force(local, entry, trip)
      }
    }
}

// No entry is dropped, and no rule is made up.
spec fn are_rules_for(
  compiled: [Rule],
  importance: Importance,
  local: [Entry],
  numbering: Numbering,
) -> Bool {
  (every rule in compiled {
    any entry in local { is_rule_for(rule, entry, importance, local, numbering) }
  })
    and every entry in local {
      if entry.effect is :requires(_) {
        any rule in compiled { is_rule_for(rule, entry, importance, local, numbering) }
      }
    }
}
