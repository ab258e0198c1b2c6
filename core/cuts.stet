// Orders regions so that neighbors are close together, whichever axes tell them apart.

import ./axes { Axis }
import ./regions { Region }

// A cut is chosen by looking at this many regions. Any fewer are left in the order that they have.
const sample_size = 16

data Cut { axis: Axis, edge: Int }
type Side = before | across | after

fn Cut.side(self, region: Region) -> Side {
  span = region.spans[@axis]
  if span.last < @edge { :before } else if span.first < @edge { :across } else { :after }
}

// Returns the positions of the items that are before a cut, across it and after it, with each part
// arranged in the same way. Those across it are kept apart, since they'd stretch either side's
// hull.
pub fn arranged(items: [Region], take positions: List<Size>) -> List<Size> {
  decreases positions.size
  proved require every position in positions { position < items.size }
  claim every position: Size { result.has(position) == positions.has(position) }

  if positions.size <= sample_size { return positions }

  sample = List.filled_by(sample_size, at => items[positions[at * positions.size / sample_size]])
  cut = best_cut(sample) else return positions
  before = positions.filter(position => cut.side(items[position]) == :before)
  across = positions.filter(position => cut.side(items[position]) == :across)
  after = positions.filter(position => cut.side(items[position]) == :after)
  if max(before.size, max(across.size, after.size)) == positions.size { return positions }

  arranged(items, before) + arranged(items, across) + arranged(items, after)
}

// Returns the cut that comes between the most pairs, or none if all the regions overlap.
fn best_cut(sample: [Region]) -> Cut? {
  proved require sample.size == sample_size

  var best: Cut? = none, most = 0
  for axis in 0..axes.count {
    for region in sample {
      cut = Cut { axis, edge: region.spans[axis].first }
      pairs = sample.count(each => cut.side(each) == :before)
        * sample.count(each => cut.side(each) == :after)
      if pairs > most { (best, most) = (cut, pairs) }
    }
  }

  best
}
