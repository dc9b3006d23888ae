// Cuts a solid into two pieces at a given fraction of its volume or at a given plane.

import ./clip { Clipped }
import ./cut_side
import ./gauge { BadPlane, BadRequest, Gauge }
import ./geometry { Extent, Plane, Point, Vector }
import ./links
import ./mesh
import ./polyhedron { Polyhedron }

pub data Cut {
  plane: Plane,
  fraction: F64,  // How much of the solid is below the plane.

  // A piece is none if it's empty, or too thin to tell from empty. The other is then the whole
  // solid.
  below: Polyhedron?,
  above: Polyhedron?,

  // The corners of the cut face, counterclockwise when seen from above. There are none if the plane
  // only touches a vertex or an edge.
  face: List<Point>,
}

pub fn cut(solid: Polyhedron, direction: Vector, fraction: F64) -> Cut fails BadRequest {
  claim succeeds == (geometry.is_direction(direction) and 0.0 <= fraction <= 1.0)
  claim if succeeds {
    identical(result.plane, Gauge.new(solid, direction).plane_at(fraction))
  }

  claim if succeeds { identical(result.fraction, fraction) }

  // The solid is never lost: if one piece is missing, the other is all of it.
  claim if succeeds and result.below is none { identical(result.above, some(solid)) }
  claim if succeeds and result.above is none { identical(result.below, some(solid)) }

  plane = Gauge.new(solid, direction).plane_at(fraction)
  extent = Extent.of(solid.vertices)
  if fraction == 0.0 or fraction == 1.0 {
    outward = if fraction == 0.0 { -plane.normal } else { plane.normal }
    if cut_side.facing(solid, outward, extent) is some(side) {
      return uncut(solid, plane, fraction, geometry.convex_outline(side.points, plane.normal))
    }
  }

  rounding = extent.length_rounding()
  split(solid, plane, fraction, depths_under(plane, solid.vertices, rounding), rounding)
}

pub fn cut_at(solid: Polyhedron, given: Plane) -> Cut fails BadPlane {
  claim succeeds == (geometry.is_direction(given.normal) and given.height.is_finite())
  claim if succeeds { geometry.keeps_signs(given.normal, result.plane.normal) }
  claim if succeeds { 0.0 <= result.fraction <= 1.0 }
  claim if succeeds and result.below is none { identical(result.above, some(solid)) }
  claim if succeeds and result.above is none { identical(result.below, some(solid)) }

  measured = Gauge.new(solid, given.normal) catch _ { fail BadPlane.bad_normal }
  if not given.height.is_finite() { fail BadPlane.bad_height }
  plane = Plane { normal: measured.up, height: geometry.unit_height(given) }
  extent = Extent.of(solid.vertices)
  if cut_side.facing(solid, -plane.normal, extent) is some(floor) and -plane.height >= floor.low {
    return uncut(solid, plane, 0.0, floor.face_at(-plane.height, plane.normal))
  }

  if cut_side.facing(solid, plane.normal, extent) is some(lid) and plane.height >= lid.low {
    return uncut(solid, plane, 1.0, lid.face_at(plane.height, plane.normal))
  }

  rounding = extent.length_rounding()
  depths = depths_under(plane, solid.vertices, rounding)
  split(solid, plane, fraction_under(measured, plane.height, depths), depths, rounding)
}

// The depths decide whether the plane only touches, so that the fraction agrees with the pieces.
fn fraction_under(measured: Gauge, height: F64, depths: [F64]) -> F64 {
  if depths.all(depth => depth <= 0.0) { return 0.0 }
  if depths.all(depth => depth >= 0.0) { return 1.0 }
  measured.fraction_at(height) catch _ { panic("a plane whose height overflows misses") }
}

fn split(solid: Polyhedron, plane: Plane, fraction: F64, depths: [F64], rounding: F64) -> Cut {
  lower = clip.clip(solid.vertices, solid.faces, depths)
  heights = depths.map(depth => -depth)
  upper = clip.clip(solid.vertices, solid.faces, heights)

  // The smaller piece may be missing, so the larger one gives the cut face.
  face = if depths.all(depth => depth >= 0.0) or depths.all(depth => depth <= 0.0) {
    touched_side(solid.vertices, depths, plane.normal, rounding)
  } else if fraction >= 0.5 {
    cap_corners(lower, plane.normal)
  } else {
    cap_corners(upper, -plane.normal).reversed()
  }

  below = piece_of(solid, lower, depths, plane)
  above = piece_of(solid, upper, heights, Plane { normal: -plane.normal, height: -plane.height })
  if below is none or above is none { return uncut(solid, plane, fraction, face) }
  Cut { plane, fraction, below, above, face }
}

// Leaves the whole solid on the side that should have most of it.
fn uncut(solid: Polyhedron, plane: Plane, fraction: F64, take face: List<Point>) -> Cut {
  if fraction >= 0.5 {
    return Cut { plane, fraction, below: solid, above: none, face }
  }

  Cut { plane, fraction, below: none, above: solid, face }
}

// `clipped` is the part that's under the plane, at these depths.
fn piece_of(solid: Polyhedron, take clipped: Clipped, depths: [F64], plane: Plane) -> Polyhedron? {
  proved require mesh.is_closed(clipped.vertices.size, clipped.faces + clipped.caps)

  // The faces that have anything left stay in order, and the caps follow them.
  var planes = List<Plane>()
  for at, face in solid.cut_faces() {
    if face.any(corner => links.is_kept(depths, corner)) { planes.push(solid.cut_planes[at]) }
  }

  planes.grow_by(clipped.caps.size, plane)
  polyhedron.piece_of(solid, clipped.vertices, clipped.faces + clipped.caps, planes)
}

// A vertex that's within rounding of the plane is put on it, or the pieces would have edges of no
// length beside it.
fn depths_under(plane: Plane, vertices: [Point], rounding: F64) -> List<F64> {
  vertices.map(vertex => {
    depth = plane.height - vertex.dot(plane.normal)
    if depth.abs() <= rounding { 0.0 } else { depth }
  })
}

// Returns the outline of what a plane touches without going in. It has no corners if that's a point
// or a line, to within rounding.
fn touched_side(vertices: [Point], depths: [F64], up: Vector, rounding: F64) -> List<Point> {
  var touched = List<Point>()
  for at, vertex in vertices {
    if depths[at] == 0.0 { touched.push(vertex) }
  }

  corners = geometry.convex_outline(touched, up)
  side = List.filled_by(corners.size, at => at)
  area = geometry.area_vector(corners, side).dot(up)
  if area > rounding * geometry.perimeter(corners, side) { corners } else { [] }
}

// A plane that grazes a dent, even one that's only a rounding error, can meet the solid in several
// places. The solid stands for a convex one, whose cut face would span them all.
fn cap_corners(piece: Clipped, outward: Vector) -> List<Point> {
  rim = piece.vertices[..piece.rim_size]
  if piece.caps is [cap] and cap.size == rim.size { return cap.map(corner => rim[corner]) }
  geometry.convex_outline(rim, outward)
}

// This is only here for its proof.
pub fn higher_plane_never_cuts_off_a_smaller_fraction(
  solid: Polyhedron,
  normal: Vector,
  lower: F64,
  higher: F64,
) -> Bool {
  require lower <= higher
  claim if succeeds { result }

  less = cut_at(solid, Plane { normal, height: lower })
  more = cut_at(solid, Plane { normal, height: higher })
  measured = Gauge.new(solid, normal)
  proof geometry.scaling_keeps_order(normal, lower, higher)
  prove less.plane.height <= more.plane.height
  rounding = Extent.of(solid.vertices).length_rounding()
  prove every vertex in solid.vertices { vertex.dot(measured.up).is_finite() }
  proof depths_keep_order(
    measured.up, less.plane.height, more.plane.height, solid.vertices, rounding,
  )
  proof if less.plane.height.is_finite() and more.plane.height.is_finite() {
    gauge.higher_level_never_gives_a_smaller_fraction(
      measured, less.plane.height, more.plane.height,
    )
  }

  less.fraction <= more.fraction
}

proof fn depths_keep_order(up: Vector, lower: F64, higher: F64, vertices: [Point], rounding: F64) {
  require lower <= higher, every vertex in vertices { vertex.dot(up).is_finite() }

  spec shallow = depths_under(Plane { normal: up, height: lower }, vertices, rounding)
  spec deep = depths_under(Plane { normal: up, height: higher }, vertices, rounding)
  claim every i in 0..vertices.size { shallow[i] <= deep[i] }

  prove every i in 0..vertices.size { lower - vertices[i].dot(up) <= higher - vertices[i].dot(up) }
}
