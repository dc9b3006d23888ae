// Cuts a solid into two pieces at a given fraction of its volume or at a given plane.

import ./clip { Clipped }
import ./contact { Contact }
import ./gauge { BadPlane, BadRequest, Gauge }
import ./geometry { Plane, Point, Vector }
import ./polyhedron { Polyhedron }

pub data Cut {
  plane: Plane,
  fraction: F64,  // How much of the solid is below the plane.

  // A piece is none if it's empty, or too thin to tell from empty. The other is then the whole
  // solid.
  below: Polyhedron?,
  above: Polyhedron?,

  // The corners of the cut face, counterclockwise when seen from above. There are none if the plane
  // only touches a vertex or an edge.
  face: List<Point>,
}

pub fn cut(solid: Polyhedron, direction: Vector, fraction: F64) -> Cut fails BadRequest {
  claim succeeds == (geometry.is_direction(direction) and 0.0 <= fraction <= 1.0)
  claim if succeeds {
    identical(result.plane, Gauge.new(solid, direction).plane_at(fraction))
  }

  claim if succeeds { identical(result.fraction, fraction) }

  // The solid is never lost: if one piece is missing, the other is all of it.
  claim if succeeds and result.below is none { identical(result.above, some(solid)) }
  claim if succeeds and result.above is none { identical(result.below, some(solid)) }

  plane = Gauge.new(solid, direction).plane_at(fraction)
  split(solid, plane, fraction, contact.at_fraction(solid, plane, fraction))
}

pub fn cut_at(solid: Polyhedron, given: Plane) -> Cut fails BadPlane {
  claim succeeds == (geometry.is_direction(given.normal) and given.height.is_finite())
  claim if succeeds { geometry.keeps_signs(given.normal, result.plane.normal) }
  claim if succeeds { 0.0 <= result.fraction <= 1.0 }
  claim if succeeds and result.below is none { identical(result.above, some(solid)) }
  claim if succeeds and result.above is none { identical(result.below, some(solid)) }

  measured = Gauge.new(solid, given.normal) catch _ { fail BadPlane.bad_normal }
  if not given.height.is_finite() { fail BadPlane.bad_height }
  plane = Plane { normal: measured.up, height: geometry.unit_height(given) }
  found = contact.at_plane(solid, plane)

  // Taking the fraction from the contact keeps it in agreement with the pieces.
  fraction = match found {
    :outside(end, _) => end.fraction
    :through(_) => measured.fraction_at(plane.height) catch _ {
      panic("a plane whose height overflows misses")
    }
  }

  split(solid, plane, fraction, found)
}

fn split(solid: Polyhedron, plane: Plane, fraction: F64, take found: Contact) -> Cut {
  match take found {
    :outside(_, face) => uncut(solid, plane, fraction, face)
    :through(depths) => split_through(solid, plane, fraction, depths)
  }
}

fn split_through(solid: Polyhedron, plane: Plane, fraction: F64, depths: [F64]) -> Cut {
  lower = clip.clip(solid.vertices, solid.faces, depths)
  heights = depths.map(depth => -depth)
  upper = clip.clip(solid.vertices, solid.faces, heights)

  // The smaller piece may be missing, so the larger one gives the cut face.
  face = if fraction >= 0.5 {
    cap_corners(lower, plane.normal)
  } else {
    cap_corners(upper, -plane.normal).reversed()
  }

  below = solid.piece(lower, depths, plane)
  above = solid.piece(upper, heights, Plane { normal: -plane.normal, height: -plane.height })
  if below is none or above is none { return uncut(solid, plane, fraction, face) }
  Cut { plane, fraction, below, above, face }
}

// Leaves the whole solid on the side that should have most of it.
fn uncut(solid: Polyhedron, plane: Plane, fraction: F64, take face: List<Point>) -> Cut {
  if fraction >= 0.5 {
    return Cut { plane, fraction, below: solid, above: none, face }
  }

  Cut { plane, fraction, below: none, above: solid, face }
}

// A plane that grazes a dent, even one that's only a rounding error, can meet the solid in several
// places. The solid stands for a convex one, whose cut face would span them all.
fn cap_corners(piece: Clipped, outward: Vector) -> List<Point> {
  rim = piece.vertices[..piece.rim_size]
  if piece.caps is [cap] and cap.size == rim.size { return cap.map(corner => rim[corner]) }
  geometry.convex_hull(rim, outward)
}
