// Points, and the polygons that are made of them.

import math
import vectors { Axis, Vec2, Vec3, vec2 }
import ./float_order
import ./mesh { next }

pub type Point = Vec3<F64>
pub type Vector = Vec3<F64>

// A face lists its corners as positions in a list of vertices.
pub type Face = List<Int>

// The points p for which `normal.dot(p) == height`. In a plane that this package returns, the
// normal's length is 1.
pub data Plane { normal: Vector, height: F64 }

// Returns the height that goes with `unit(normal)`. It divides in the same two steps, since the
// normal's own length may overflow, or be too small to have any digits.
pub fn unit_height(plane: Plane) -> F64 {
  largest = plane.normal.max_abs_component()
  plane.height / largest / (plane.normal / largest).length()
}

// Returns a vector's direction, or none if it's zero or isn't finite.
pub fn unit(vector: Vector) -> Vector? {
  claim (result is not none) == is_direction(vector)
  claim if result is some(found) { has_unit_parts(found) and keeps_signs(vector, found) }

  largest = vector.max_abs_component()
  if not vector.is_finite() or largest == 0.0 { return none }
  scaled = vector / largest
  proof float_order.of_ratio_to_one(vector.x, largest)
  proof float_order.of_ratio_to_one(vector.y, largest)
  proof float_order.of_ratio_to_one(vector.z, largest)
  proof shortening_keeps_unit_parts(scaled)
  scaled / scaled.length()
}

pub spec fn is_direction(vector: Vector) -> Bool {
  vector.x.is_finite()
    and vector.y.is_finite()
    and vector.z.is_finite()
    and (vector.x != 0.0 or vector.y != 0.0 or vector.z != 0.0)
}

pub spec fn has_unit_parts(vector: Vector) -> Bool {
  -1.0 <= vector.x <= 1.0 and -1.0 <= vector.y <= 1.0 and -1.0 <= vector.z <= 1.0
}

// No part points the other way, though one that's tiny may have become zero.
pub spec fn keeps_signs(vector: Vector, found: Vector) -> Bool {
  keeps_sign(vector.x, found.x) and keeps_sign(vector.y, found.y) and keeps_sign(vector.z, found.z)
}

spec fn keeps_sign(part: F64, found: F64) -> Bool {
  (part < 0.0 or found >= 0.0) and (part > 0.0 or found <= 0.0)
}

pub proof fn scaling_keeps_order(normal: Vector, lower: F64, higher: F64) {
  require is_direction(normal), lower <= higher
  claim unit_height(Plane { normal, height: lower })
    <= unit_height(Plane { normal, height: higher })

  largest = normal.max_abs_component()
  float_order.of_ratio_to_one(normal.x, largest)
  float_order.of_ratio_to_one(normal.y, largest)
  float_order.of_ratio_to_one(normal.z, largest)
  prove 1.0 <= (normal / largest).length_squared() <= 3.0
  prove lower / largest <= higher / largest
}

proof fn shortening_keeps_unit_parts(scaled: Vector) {
  require has_unit_parts(scaled)
  require scaled.x.abs() == 1.0 or scaled.y.abs() == 1.0 or scaled.z.abs() == 1.0
  claim has_unit_parts(scaled / scaled.length())

  prove 1.0 <= scaled.length_squared() <= 3.0
}

// Unlike Vec3.length, this doesn't square the parts, which could overflow or round to zero.
pub fn length(vector: Vector) -> F64 { vector.x.hypot(vector.y).hypot(vector.z) }

pub fn perimeter(vertices: [Point], face: [Int]) -> F64 {
  var sum = 0.0
  for i, from in face {
    sum += length(vertices[face[next(i, face.size)]] - vertices[from])
  }

  sum
}

// Returns a vector that's as long as the face is large. Seen from its tip, the corners run
// counterclockwise.
pub fn area_vector(vertices: [Point], face: [Int]) -> Vector {
  var sum = Vector.zero()
  for i in 2..face.size {
    sum += triangle_area_vector(vertices, face[0], face[i - 1], face[i])
  }

  sum
}

// Returns the area over which a warp in a face can change a volume. For a convex face that's its
// own area. A narrow V has little of its own, but its triangles reach across the gap between its
// arms.
pub fn swept_area(vertices: [Point], face: [Int]) -> F64 {
  // Triangles from the tip of a V miss the gap, but those from the corner farthest away don't.
  first = vertices[face[0]]
  farthest = face.max_by(corner => (vertices[corner] - first).length_squared())
    else panic("a face has corners")
  max(fan_area(vertices, face, face[0]), fan_area(vertices, face, farthest))
}

// Adds up the triangles from one corner to each edge, whichever way they face.
fn fan_area(vertices: [Point], face: [Int], hub: Int) -> F64 {
  var sum = 0.0
  for i, from in face {
    sum += length(triangle_area_vector(vertices, hub, from, face[next(i, face.size)]))
  }

  sum
}

pub fn triangle_area_vector(vertices: [Point], a: Int, b: Int, c: Int) -> Vector {
  (vertices[b] - vertices[a]).cross(vertices[c] - vertices[b]) / 2.0
}

// Returns the corners of the least convex polygon around some points of a plane. Seen from the tip
// of the plane's normal, they run counterclockwise. There are none if the points are all in a line.
pub fn convex_hull(points: [Point], normal: Vector) -> List<Point> {
  axis = normal.dominant_axis()
  in_order = points.sorted_by(point => (shadow(point, axis).x, shadow(point, axis).y))
  hull = half_hull(in_order, axis) + half_hull(in_order.reversed(), axis)
  if hull.size < 3 { return [] }
  if normal.component(axis) > 0.0 { hull } else { hull.reversed() }
}

// Goes from the first point to the last, turning only left. The last is left for the other half.
//
// The turns are those of the same shadows that were sorted. If the two could disagree by a rounding
// error, a corner at the end of a straight side might pass for one in its middle.
fn half_hull(points: [Point], axis: Axis) -> List<Point> {
  var path = List<Point>()
  for point in points {
    while path is [.., before, last]
        and shadow(last - before, axis).cross(shadow(point - last, axis)) <= 0.0 {
      decreases path.size

      path.truncate(path.size - 1)
    }

    path.push(point)
  }

  _ = path.pop()
  path
}

// Returns what's seen of a vector from the tip of an axis.
fn shadow(vector: Vector, axis: Axis) -> Vec2<F64> {
  vec2(vector.component((axis + 1) % 3), vector.component((axis + 2) % 3))
}

// Returns the volume inside a closed surface. It's negative if the faces run clockwise.
pub fn enclosed_volume(vertices: [Point], faces: [Face]) -> F64 {
  var sum = math.ExactSum.new()
  for face in faces {
    // Measuring from a vertex, and not from the origin, keeps the digits of a distant solid.
    offset = vertices[face[0]] - vertices[0]
    for i in 2..face.size {
      sum.add(offset.dot(triangle_area_vector(vertices, face[0], face[i - 1], face[i])))
    }
  }

  sum.value() / 3.0
}

// The two lengths that decide how much rounding costs.
pub data Extent {
  size: F64,   // The diagonal of the bounding box.
  reach: F64,  // The distance from the origin to that box's farthest corner.
}

pub fn Extent.of(points: [Point]) -> Extent {
  require not points.is_empty()

  var low = points[0], high = points[0]
  for point in points { (low, high) = (low.min(point), high.max(point)) }
  Extent { size: length(high - low), reach: length(low.abs().max(high.abs())) }
}

// Returns how far rounding may have moved a point, or its height along a direction.
pub fn Extent.length_rounding(self) -> F64 { 8.0 * F64.epsilon() * @reach }

// Returns the most that rounding is expected to change a volume of this extent. The second term is
// for volumes so small that their last digits underflow.
pub fn Extent.volume_rounding(self) -> F64 {
  1e-14 * @reach * @size * @size + F64.smallest_normal() / F64.epsilon()
}
