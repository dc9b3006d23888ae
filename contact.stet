// Decides whether a plane goes through a solid, or only touches it or misses it.
//
// A side that a cut made is asked first, since it was rounded more coarsely than the piece's own
// size would explain. Anywhere else, the depths of the vertices decide.

part proofs/contact

import ./cut_side { End }
import ./geometry { Extent, Plane, Point, Vector }
import ./polyhedron { Polyhedron }

pub type Contact =
  // It has how far each vertex is under the plane.
  | through(List<F64>)

  // It has the end that the plane is at or past, and the corners of any side that it lies on.
  | outside(End, List<Point>)

// The plane is one that was placed to have this fraction below it.
pub fn at_fraction(solid: Polyhedron, plane: Plane, fraction: F64) -> Contact {
  extent = Extent.of(solid.vertices)
  if End.of(fraction) is some(end)
      and cut_side.at_end(solid, end, plane.normal, extent) is some(side) {
    return :outside(end, side.face())
  }

  by_depths(solid.vertices, plane, extent.length_rounding())
}

// The plane may be at any height, and its normal's length has to be 1.
pub fn at_plane(solid: Polyhedron, plane: Plane) -> Contact {
  extent = Extent.of(solid.vertices)
  by_cut_side(solid, :floor, plane, extent)
    else by_cut_side(solid, :lid, plane, extent)
    else by_depths(solid.vertices, plane, extent.length_rounding())
}

// Returns none unless a cut made the side at that end, and the plane has reached it.
fn by_cut_side(solid: Polyhedron, end: End, plane: Plane, extent: Extent) -> Contact? {
  side = try cut_side.at_end(solid, end, plane.normal, extent)
  if not side.is_reached_at(plane.height) { return none }
  Contact.outside(end, if side.is_touched_at(plane.height) { side.face() } else { [] })
}

fn by_depths(vertices: [Point], plane: Plane, rounding: F64) -> Contact {
  depths = depths_under(plane, vertices, rounding)
  end: End = if depths.all(depth => depth <= 0.0) {
    :floor
  } else if depths.all(depth => depth >= 0.0) {
    :lid
  } else {
    return :through(depths)
  }

  :outside(end, touched_side(vertices, depths, plane.normal, rounding))
}

// A vertex that's within rounding of the plane is put on it, or the pieces would have edges of no
// length beside it.
fn depths_under(plane: Plane, vertices: [Point], rounding: F64) -> List<F64> {
  vertices.map(vertex => {
    depth = plane.height - vertex.dot(plane.normal)
    if depth.abs() <= rounding { 0.0 } else { depth }
  })
}

// Returns the convex hull of what a plane touches without going in. It has no corners if that's a
// point or a line, to within rounding.
fn touched_side(vertices: [Point], depths: [F64], up: Vector, rounding: F64) -> List<Point> {
  var touched = List<Point>()
  for at, vertex in vertices {
    if depths[at] == 0.0 { touched.push(vertex) }
  }

  corners = geometry.convex_hull(touched, up)
  side = List.filled_by(corners.size, at => at)
  area = geometry.area_vector(corners, side).dot(up)
  if area > rounding * geometry.perimeter(corners, side) { corners } else { [] }
}
