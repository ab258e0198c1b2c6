// Why the compiled rules say just what their entries do.

part of compile

spec fn is_region_for(region: Region, entry: Entry, numbering: Numbering) -> Bool {
  (every trip: Trip {
    if trip.can_exist(numbering.hub()) {
      region.has(numbering.point(trip)) == trip.matches(entry.conditions)
    }
  })
    and every point: Point {
      if region.has(point) {
        any trip: Trip {
          trip.can_exist(numbering.hub()) and numbering.point(trip) == point
        }
      }
    }
}

proof fn regions_meet_at_a_trip(
  a: Region,
  a_entry: Entry,
  b: Region,
  b_entry: Entry,
  numbering: Numbering,
) {
  require is_region_for(a, a_entry, numbering), is_region_for(b, b_entry, numbering)
  claim a.meets(b) == can_both_match(a_entry, b_entry, numbering.hub())

  if a.intersection(b) is some(both) { prove a.has(both.corner()) and b.has(both.corner()) }
}

spec fn are_regions_for(by_id: Map<Text, Region>, local: [Entry], numbering: Numbering) -> Bool {
  every id, region in by_id {
    any entry in local {
      entry.id == id and is_exception(entry) and is_region_for(region, entry, numbering)
    }
  }
}

spec fn has_hole(holes: Map<Text, List<Region>>, id: Text, point: Point) -> Bool {
  holes.get(id) is some(own) and any hole in own { hole.has(point) }
}

// Each entry's holes are just where the cancellations that are `done` switch it off.
spec fn are_holes_for(
  holes: Map<Text, List<Region>>,
  done: [Entry],
  local: [Entry],
  numbering: Numbering,
) -> Bool {
  every entry in local {
    every trip: Trip {
      if trip.can_exist(numbering.hub()) and trip.matches(entry.conditions) {
        has_hole(holes, entry.id, numbering.point(trip)) == is_canceled(done, entry.id, trip)
      }
    }
  }
}

spec fn is_rule_for(
  rule: Rule,
  entry: Entry,
  importance: Importance,
  local: [Entry],
  numbering: Numbering,
) -> Bool {
  rule.id == entry.id
    and (if entry.effect is :requires(minutes) {
      rule.demand == :requires(minutes)
    } else {
      entry.effect == :forbids and rule.demand == :forbids
    })
    and is_ranked(importance.fields, entry.conditions)
    and rule.rank == importance.rank_of(entry.conditions)
    and is_region_for(rule.area.region, entry, numbering)
    and every trip: Trip {
      if trip.can_exist(numbering.hub()) {
        rule.area.has(numbering.point(trip)) == is_in_force(local, entry, trip)
      }
    }
}

// No entry is dropped, and no rule is made up.
spec fn are_rules_for(
  compiled: [Rule],
  importance: Importance,
  local: [Entry],
  numbering: Numbering,
) -> Bool {
  (every rule in compiled {
    any entry in local { is_rule_for(rule, entry, importance, local, numbering) }
  })
    and every entry in local {
      if entry.effect is not :cancels(_) {
        any rule in compiled { is_rule_for(rule, entry, importance, local, numbering) }
      }
    }
}

proof fn rules_agree_with_entries(
  set: RuleSet,
  importance: Importance,
  numbering: Numbering,
  listing: Listing,
  trip: Trip,
) {
  require listing.order == importance.fields, have_distinct_ids(listing.local)
  require are_rules_for(set.rules, importance, listing.local, numbering)
  require trip.can_exist(numbering.hub())
  require any entry in listing.local { is_default(entry) }
  require references_hold(listing.local, numbering.hub())
  claim agree_about(set, numbering.point(trip), listing, trip)

  local = listing.local
  point = numbering.point(trip)
  prove every entry in local {
    if is_default(entry) { is_in_force(local, entry, trip) }
  }

  if set.rules.find_where(rule => rule.area.has(point)) is some(at)
      and local.first_where(each => is_rule_for(set.rules[at], each, importance, local, numbering))
        is some(entry) {
    prove every other in local {
      if is_in_force(local, other, trip) { other == entry or precedes(listing.order, entry, other) }
    } by {
      ranks_follow_the_order(importance, entry.conditions, other.conditions)
    }

    meaning.only_one_governs(listing, entry, trip)
  }
}

proof fn rules_conflict_as_entries_do(
  a: Rule,
  a_entry: Entry,
  b: Rule,
  b_entry: Entry,
  importance: Importance,
  numbering: Numbering,
  listing: Listing,
) {
  require is_rule_for(a, a_entry, importance, listing.local, numbering)
  require is_rule_for(b, b_entry, importance, listing.local, numbering)
  require numbering.hub() == listing.hub

  about is_rule_for(a, a_entry, importance, listing.local, numbering),
    is_rule_for(b, b_entry, importance, listing.local, numbering)
  claim ties.never_conflict(a, b) == not listing.conflict(a_entry, b_entry)

  ranks_follow_the_order(importance, a_entry.conditions, b_entry.conditions)
}

proof fn conflicts_correspond(
  compiled: [Rule],
  importance: Importance,
  numbering: Numbering,
  listing: Listing,
) {
  require are_rules_for(compiled, importance, listing.local, numbering)
  require numbering.hub() == listing.hub
  claim every a in compiled {
    every b in compiled {
      ties.never_conflict(a, b) or listing.has_conflict_between(a.id, b.id)
    }
  }

  claim if listing.has_conflict() {
    any a in compiled {
      any b in compiled { not ties.never_conflict(a, b) }
    }
  }
}
