// Finds a point that's beyond a plane, without trying every point. Checking that a solid is convex
// asks this once for each face.

import ./geometry { Point, Vector }

// Trying this many points takes about as long as ruling out a few more boxes.
const leaf_size = 32

// The points are in nested boxes, each of which is split in half across its longest side.
pub type PointTree { low: Point, high: Point, contents: Contents }

type Contents = points(List<Entry>) | halves(List<PointTree>)
data Entry { point: Point, index: Int }

pub fn PointTree.new(points: [Point]) -> PointTree {
  require not points.is_empty()

  var entries = List.filled_by(points.size, index => Entry { point: points[index], index })
  tree_of(edit entries)
}

// Returns the position of some point p for which `normal.dot(p - anchor) > limit`, if there is one.
pub fn PointTree.find_beyond(self, anchor: Point, normal: Vector, limit: F64) -> Int? {
  if @is_ruled_out(anchor, normal, limit) { return none }

  match @contents {
    :points(entries) =>
      entries.first_where(entry => normal.dot(entry.point - anchor) > limit)?.index
    :halves(halves) =>
      halves[0].find_beyond(anchor, normal, limit) else halves[1].find_beyond(anchor, normal, limit)
  }
}

fn PointTree.is_ruled_out(self, anchor: Point, normal: Vector, limit: F64) -> Bool {
  // Rounding keeps numbers in order, so no point in the box can get a greater result than this.
  farthest = (normal * (@low - anchor)).max(normal * (@high - anchor))
  farthest.x + farthest.y + farthest.z <= limit
}

// allow(deep-input): each level halves the entries.
fn tree_of(edit entries: [Entry]) -> PointTree {
  decreases entries.size

  var low = entries[0].point, high = entries[0].point
  for entry in entries { (low, high) = (low.min(entry.point), high.max(entry.point)) }
  if entries.size <= leaf_size {
    return PointTree { low, high, contents: :points(copy entries) }
  }

  axis = (high - low).dominant_axis()
  entries.sort_by(entry => entry.point.component(axis))
  middle = entries.size / 2
  halves: List<PointTree> = [tree_of(edit entries[..middle]), tree_of(edit entries[middle..])]
  PointTree { low, high, contents: :halves(halves) }
}
