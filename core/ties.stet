// Finds rules that the order of importance can't choose between, and that disagree.

import ./gaps
import ./index { Index, sort_key }
import ./regions { Area, Point }
import ./rules { Rule }

pub data Tie { first: Rule, second: Rule, point: Point }

pub spec fn conflict(a: Rule, b: Rule, point: Point) -> Bool {
  a.rank == b.rank and a.demand != b.demand and a.area.has(point) and b.area.has(point)
}

pub spec fn never_conflict(a: Rule, b: Rule) -> Bool {
  every point: Point { not conflict(a, b, point) }
}

pub fn find_tie(rules: [Rule]) -> Tie? {
  claim if result is some(tie) {
    rules.has(tie.first) and rules.has(tie.second) and conflict(tie.first, tie.second, tie.point)
  }

  claim if result is none {
    every a in rules {
      every b in rules { never_conflict(a, b) }
    }
  }

  // Each rank gets an index of its own, since a broad rule may overlap most of the other ranks.
  by_rank = rules.group_by(rule => rule.rank)
  for _, peers in by_rank {
    if find_tie_among(peers) is some(tie) { return tie }
  }

  none
}

fn find_tie_among(peers: [Rule]) -> Tie? {
  claim if result is some(tie) {
    peers.has(tie.first) and peers.has(tie.second) and conflict(tie.first, tie.second, tie.point)
  }

  claim if result is none {
    every a in peers {
      every b in peers { never_conflict(a, b) }
    }
  }

  index = Index.of_peers(peers.map(rule => rule.area.region))
  for first in peers {
    if find_tie_with(first, peers, index) is some(tie) { return tie }
  }

  none
}

fn find_tie_with(first: Rule, peers: [Rule], index: Index) -> Tie? {
  proved require index.items.size == peers.size
  proved require every at, peer in peers { index.items[at] == peer.area.region }
  claim if result is some(tie) {
    tie.first == first and peers.has(tie.second) and conflict(first, tie.second, tie.point)
  } else {
    every other in peers { never_conflict(first, other) }
  }

  var nearby = index.overlapping(first.area.region)
  nearby.retain(position => peers[position].demand != first.demand)

  // Which tie is reported mustn't depend on where the index happened to cut.
  nearby.sort_by(position => (sort_key(peers[position].area.region), position))
  prove every position, other in peers { nearby.has(position) or never_conflict(first, other) }
  for done, position in nearby {
    invariant every tried in nearby[..done] { never_conflict(first, peers[tried]) }

    second = peers[position]
    if conflict_point(first, second) is some(point) { return Tie { first, second, point } }
  }

  none
}

// Two rules may overlap freely where either of them is canceled.
fn conflict_point(a: Rule, b: Rule) -> Point? {
  claim if result is some(point) { conflict(a, b, point) } else { never_conflict(a, b) }

  if a.rank != b.rank or a.demand == b.demand { return none }
  a_part = try a.area.within(b.area.region)
  b_part = try b.area.within(a.area.region)
  gaps.find_gap(a_part.region, (a_part.holes + b_part.holes).map(hole => Area { region: hole }))
}
