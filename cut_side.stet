// Finds the side that a cut made, when a piece is laid on it again.
//
// That side's corners were rounded at the scale of the solid that was cut, so they can be off its
// plane by far more than the piece's own rounding. No one allowance could cover that, since a piece
// of a piece can be smaller than the first solid's rounding. So a piece remembers the planes that
// made its faces, and this measures how far off their corners really are.

import ./geometry { Extent, Point, Vector }
import ./polyhedron { Polyhedron }

// A normal that's worked out from uneven corners can lean by a few times their unevenness.
const max_lean = 4.0

pub data CutSide {
  points: List<Point>,  // The vertices that are in it.

  // A plane lies on it at these heights along the outward direction, and at all between them.
  low: F64,
  high: F64,
}

// Returns the side that faces along `outward`, whose length is 1, if a cut made one.
pub fn facing(solid: Polyhedron, outward: Vector, extent: Extent) -> CutSide? {
  normal = (try solid.cut_planes.min_by(plane => (plane.normal - outward).length_squared())).normal
  var corners = List<Point>(), on_plane = List<Point>()
  for at, plane in solid.cut_planes {
    if (plane.normal - normal).max_abs_component() > 8.0 * F64.epsilon() { continue }
    for corner in solid.cut_faces()[at] {
      vertex = solid.vertices[corner]
      corners.push(vertex)
      on_plane.push(vertex + plane.normal * (plane.height - vertex.dot(plane.normal)))
    }
  }

  rounding = extent.length_rounding()
  (lowest, highest) = height_range(corners, normal)
  lean = (normal - outward).length() * extent.size
  if lean > max_lean * (highest - lowest + rounding) or normal.dot(outward) <= 0.0 { return none }

  (inner, outer) = height_range(corners, outward)
  (low, high) = height_range(corners + on_plane, outward)
  CutSide {
    points: solid.vertices.filter(vertex => vertex.dot(outward) >= min(inner, outer - rounding)),
    low: low - rounding,
    high: high + rounding,
  }
}

// Returns the cut face of a plane that's at `low` or over it. It has no corners if the plane
// misses.
pub fn CutSide.face_at(self, height: F64, up: Vector) -> List<Point> {
  if height <= @high { geometry.convex_outline(@points, up) } else { [] }
}

fn height_range(points: [Point], up: Vector) -> (F64, F64) {
  var low = F64.infinity(), high = -F64.infinity()
  for point in points {
    (low, high) = (min(low, point.dot(up)), max(high, point.dot(up)))
  }

  (low, high)
}
