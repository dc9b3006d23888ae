// Finds a point that's beyond a plane, without trying every point. Checking that a solid is convex
// asks this once for each face.

import vectors { vec3 }
import ./geometry { Point, Vector }

// Trying this many points takes about as long as ruling out a few more boxes.
const leaf_size = 32

// The points are in nested groups, each of which is split in half across its length. A group has
// two boxes. The upright one, from `low` to `high`, fits better where two sides of an upright solid
// meet.
pub type PointTree { low: Point, high: Point, turned: TurnedBox, contents: Contents }

type Contents = points(List<Entry>) | halves(List<PointTree>)
data Entry { point: Point, index: Int }

// An upright box sticks out through any side of a solid that's tilted, so each face in that side
// would have to try all of the side's points. This box is thin if its points are flat or in a line.
data TurnedBox {
  origin: Point,
  axes: [Vector; 3],  // They're square to each other, and 1 long. The first runs along the box.
  low: Vector,        // The box's ends, measured from the origin along those axes.
  high: Vector,
}

pub fn PointTree.new(points: [Point]) -> PointTree {
  require not points.is_empty()

  var entries = List.filled_by(points.size, index => Entry { point: points[index], index })
  tree_of(edit entries)
}

// Returns the position of some point p for which `normal.dot(p - anchor) > limit`, if there is one.
pub fn PointTree.find_beyond(self, anchor: Point, normal: Vector, limit: F64) -> Int? {
  if @is_ruled_out(anchor, normal, limit) { return none }

  match @contents {
    :points(entries) =>
      entries.first_where(entry => normal.dot(entry.point - anchor) > limit)?.index
    :halves(halves) =>
      halves[0].find_beyond(anchor, normal, limit) else halves[1].find_beyond(anchor, normal, limit)
  }
}

fn PointTree.is_ruled_out(self, anchor: Point, normal: Vector, limit: F64) -> Bool {
  // Rounding keeps numbers in order, so no point in the box can get a greater result than this.
  farthest = (normal * (@low - anchor)).max(normal * (@high - anchor))
  farthest.x + farthest.y + farthest.z <= limit or @turned.greatest_height(anchor, normal) <= limit
}

// allow(deep-input): each level halves the entries.
fn tree_of(edit entries: [Entry]) -> PointTree {
  decreases entries.size

  var low = entries[0].point, high = entries[0].point
  for entry in entries { (low, high) = (low.min(entry.point), high.max(entry.point)) }
  turned = TurnedBox.around(entries)
  if entries.size <= leaf_size {
    return PointTree { low, high, turned, contents: :points(copy entries) }
  }

  entries.sort_by(entry => turned.axes[0].dot(entry.point - turned.origin))
  middle = entries.size / 2
  halves: List<PointTree> = [tree_of(edit entries[..middle]), tree_of(edit entries[middle..])]
  PointTree { low, high, turned, contents: :halves(halves) }
}

fn TurnedBox.around(entries: [Entry]) -> TurnedBox {
  // The axes follow a large triangle of the points.
  origin = farthest_by(entries, point => point - entries[0].point)
  second = farthest_by(entries, point => point - origin) - origin
  along = geometry.unit(second) else vec3(1.0, 0.0, 0.0)
  third = farthest_by(entries, point => along.cross(point - origin)) - origin

  // This is square to `along` even if the points are in a line, and all that's off it is rounding.
  u = along.unit_perpendicular() else panic("it isn't zero")
  v = along.cross(u)
  across = geometry.unit(u * u.dot(third) + v * v.dot(third)) else u
  axes = [along, across, along.cross(across)]

  var low = Vector.zero(), high = Vector.zero()
  for entry in entries {
    place = parts_along(axes, entry.point - origin)
    (low, high) = (low.min(place), high.max(place))
  }

  rounding = vec3(1.0, 1.0, 1.0) * (16.0 * F64.epsilon() * (high - low).max_abs_component())
  TurnedBox { origin, axes, low: low - rounding, high: high + rounding }
}

// No point in the box has a greater `normal.dot(point - anchor)` than this, even by rounding.
fn TurnedBox.greatest_height(self, anchor: Point, normal: Vector) -> F64 {
  (offset, slopes) = (@origin - anchor, parts_along(@axes, normal))
  rise = (slopes * @low).max(slopes * @high)
  rounding = 4.0 * F64.epsilon() * normal.abs().dot(offset.abs())
  normal.dot(offset) + (rise.x + rise.y + rise.z + rounding)
}

fn farthest_by(entries: [Entry], offset: fn(Point) -> Vector) -> Point {
  entries.max_by(entry => offset(entry.point).length_squared())?.point else panic("there's a point")
}

fn parts_along(axes: [Vector; 3], vector: Vector) -> Vector {
  vec3(axes[0].dot(vector), axes[1].dot(vector), axes[2].dot(vector))
}
