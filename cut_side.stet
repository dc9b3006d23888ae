// Finds the side that a cut made, when a piece is laid on it again.
//
// That side's corners were rounded at the scale of the solid that was cut, so they can be off its
// plane by far more than the piece's own rounding. No one allowance could cover that, since a piece
// of a piece can be smaller than the first solid's rounding. So a piece remembers the planes that
// made its faces, and this measures how far off their corners really are.

import ./geometry { Extent, Plane, Point, Vector }
import ./polyhedron { CutFace, Polyhedron }

// A normal that's worked out from uneven corners can lean by a few times their unevenness.
const max_lean = 4.0

// One direction that's given at two lengths can come out as two unit normals, whose parts differ by
// a few units in the last place. Cuts whose normals are this close make one side.
const max_normal_gap = 8.0 * F64.epsilon()

// The lowest or the highest part of a solid, along a plane's normal.
pub table End | fraction: F64 | outward: F64 {
  floor       | 0.0           | -1.0
  lid         | 1.0           | 1.0
}

// Returns the end where the plane for this fraction is, if it's at one.
pub fn End.of(fraction: F64) -> End? {
  if fraction == 0.0 { :floor } else if fraction == 1.0 { :lid } else { none }
}

pub type CutSide {
  end: End,
  up: Vector,
  points: List<Point>,  // The vertices that are in it.

  // A plane lies on it at these heights along `up`, and at all between them.
  low: F64,
  high: F64,
}

// Returns the side at one end of a solid, if a cut made one there. The length of `up` has to be 1.
pub fn at_end(solid: Polyhedron, end: End, up: Vector, extent: Extent) -> CutSide? {
  outward = up * end.outward
  var faces = solid.cut_faces()
  normal = (try faces.min_by(face => (face.plane.normal - outward).length_squared())).plane.normal
  faces.retain(face => (face.plane.normal - normal).max_abs_component() <= max_normal_gap)

  rounding = extent.length_rounding()
  (lowest, highest) = height_range(solid, faces, (corner, _) => corner.dot(normal))
  lean = (normal - outward).length() * extent.size
  if lean > max_lean * (highest - lowest + rounding) or normal.dot(outward) <= 0.0 { return none }

  (inner, outer) = height_range(solid, faces, (corner, _) => corner.dot(outward))
  (low, high) = height_range(solid, faces, (corner, _) => corner.dot(up))

  // Rounding may have left every corner on one side of the plane that made them. That plane still
  // has to lie on the side, so its range also takes in the corners as they'd be on the plane.
  (true_low, true_high) = height_range(solid, faces, (corner, plane) => {
    (corner + plane.normal * (plane.height - corner.dot(plane.normal))).dot(up)
  })

  CutSide {
    end,
    up,
    points: solid.vertices.filter(vertex => vertex.dot(outward) >= min(inner, outer - rounding)),
    low: min(low, true_low) - rounding,
    high: max(high, true_high) + rounding,
  }
}

// Says whether a plane at this height lies on the side, or is past it.
pub fn CutSide.is_reached_at(self, height: F64) -> Bool {
  match @end {
    :floor => height <= @high
    :lid => height >= @low
  }
}

pub fn CutSide.is_touched_at(self, height: F64) -> Bool { @low <= height <= @high }

// Returns its corners, counterclockwise when seen from above.
pub fn CutSide.face(self) -> List<Point> { geometry.convex_hull(@points, @up) }

// Returns the least and the greatest height of the faces' corners.
fn height_range(
  solid: Polyhedron,
  faces: [CutFace],
  height_of: fn(Point, Plane) -> F64,
) -> (F64, F64) {
  var low = F64.infinity(), high = -F64.infinity()
  for face in faces {
    for corner in face.corners {
      height = height_of(solid.vertices[corner], face.plane)
      (low, high) = (min(low, height), max(high, height))
    }
  }

  (low, high)
}
