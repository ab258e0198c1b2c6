// Finds the regions that overlap a query without looking at most of the others.
//
// The regions are sorted so that similar ones are neighbors, and laid out as a binomial tree in one
// list. Each node begins a run of nodes and holds a hull around them all, so a search skips the
// whole run if it misses the hull.

import ./axes { Axis }
import ./cuts
import ./regions { Region }

type Node { position: Size, hull: Region, run_end: Size }

pub type Index { pub readonly items: List<Region>, nodes: List<Node> }
  claim every node in @nodes { node.position < @items.size }
  claim every position in 0..@items.size {
    any node in @nodes { node.position == position }
  }
  claim every at, node in @nodes {
    at < node.run_end <= @nodes.size
      and every inner in at..node.run_end { node.hull.encloses(@items[@nodes[inner].position]) }
  }

// Sorts the regions one axis after another, which is fastest for looking up a connection.
pub fn Index.new(take items: List<Region>) -> Index {
  claim result.items == items

  var order = List<Size>.filled_by(items.size, position => position)
  order.sort_by(position => sort_key(items[position]))
  laid_out(items, order)
}

// Suits regions that name the same fields, and are looked up by each other. Sorted one axis after
// another, wide ranges on an early axis would scatter the narrow ones that tell them apart.
pub fn Index.of_peers(take items: List<Region>) -> Index {
  claim result.items == items

  order = cuts.arranged(items, List.filled_by(items.size, position => position))
  laid_out(items, order)
}

fn laid_out(take items: List<Region>, order: [Size]) -> Index {
  proved require every position in order { position < items.size }
  proved require every position in 0..items.size { order.has(position) }
  claim result.items == items

  nodes = List.filled_by(order.size, at => node_at(items, order, at))
  Index { items, nodes }
}

// The routes' axes come first. Behind ranges of flights or dates, which can all differ, they would
// never bring one route's regions together.
const sort_order: [Axis; axes.count] = [
  axes.origin,
  axes.destination,
  axes.inbound_carrier,
  axes.outbound_carrier,
  axes.inbound_terminal,
  axes.outbound_terminal,
  axes.inbound_flight,
  axes.outbound_flight,
  axes.date,
]

pub fn sort_key(region: Region) -> [(Int, Int); axes.count] {
  var key = [(0, 0); axes.count]
  for at, axis in sort_order {
    key[at] = (region.spans[axis].first, region.spans[axis].last)
  }

  key
}

fn node_at(items: [Region], order: [Size], at: Size) -> Node {
  proved require at < order.size and every position in order { position < items.size }
  claim result.position == order[at] and at < result.run_end <= order.size
  claim every inner in at..result.run_end { result.hull.encloses(items[order[inner]]) }

  // A run's length is the largest power of two that divides its start, so runs nest in each other.
  run_end = min(at + max(1, at & -at), order.size)
  var hull = items[order[at]]
  for next in at..run_end { hull = hull.hull(items[order[next]]) }

  Node { position: order[at], hull, run_end }
}

// Returns the positions of the items that overlap `query`, in no particular order.
pub fn Index.overlapping(self, query: Region) -> List<Size> {
  claim every position in result { position < @items.size }
  claim every position, item in @items {
    if item.meets(query) { result.has(position) }
  }

  var found = List<Size>(), at = 0
  while at < @nodes.size {
    // Skipping a run keeps this true, since nothing inside a hull can meet a query that misses it.
    invariant every done in 0..at {
      if @items[@nodes[done].position].meets(query) { found.has(@nodes[done].position) }
    }

    node = @nodes[at]
    if node.hull.overlaps(query) {
      if @items[node.position].overlaps(query) { found.push(node.position) }
      at += 1
    } else {
      at = node.run_end
    }
  }

  found
}
