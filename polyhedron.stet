// A convex solid, which is checked once, when it's made.

import math
import vectors { vec3 }
import ./blur { Blur, max_dent, max_warp }
import ./checks { BadSolid }
import ./clip { Clipped }
import ./geometry { Extent, Face, Plane, Point }
import ./mesh
import ./triangles
import ./winding

pub type Polyhedron {
  pub readonly vertices: List<Point>,

  // Seen from outside, each face's corners run counterclockwise.
  pub readonly faces: List<Face>,
  pub readonly volume: F64,

  // How far a vertex may be from its true place, beyond the rounding of an F64.
  pub readonly precision: F64,

  // The planes of the faces that cuts made, which are the last faces. Read them by `cut_faces`, and
  // pass them on by `cut_planes_of_parts`.
  cut_planes: List<Plane> = [],
} where not vertices.is_empty() and volume > 0.0 and cut_planes.size <= faces.size
  claim mesh.is_closed(@vertices.size, @faces)

  // A gauge divides what these very faces hold by this, so it can't come from another listing,
  // unless they're triangles that hold nothing. Only `triangulated` makes such a solid.
  claim is_own_volume(@volume, @vertices, @faces)
    or (triangles.are_triangles(@faces) and holds_nothing(@vertices, @faces))

pub Polyhedron is Equal

// A face that a cut made, and that cut's plane, with its normal pointing out.
internal data CutFace { corners: [Int], plane: Plane }

// Makes a solid from its vertices, and from faces that list their corners by position in
// `vertices`. The faces may all run counterclockwise, or all clockwise.
//
// Rounded coordinates leave faces a little warped and dented. For those, give a `precision`, such
// as 0.001 if they have three decimals.
pub fn Polyhedron.new(
  take vertices: List<Point>,
  take faces: List<Face>,
  precision: F64 = 0.0,
) -> Polyhedron fails BadSolid {
  // An open surface is always refused, and a closed one never for being open.
  claim if not mesh.is_closed(old vertices.size, old faces) { fails }
  claim if fails :bad_face(_) or fails :unmatched_edge(_, _) {
    not mesh.is_closed(old vertices.size, old faces)
  }

  claim if succeeds { is_own_volume(result.volume, result.vertices, result.faces) }

  if not (precision >= 0.0 and precision.is_finite()) { fail BadSolid.bad_precision }
  if vertices.find_where(vertex => not vertex.is_finite()) is some(at) {
    fail BadSolid.not_finite(at)
  }

  if faces.is_empty() { fail BadSolid.no_volume }
  checks.check_corners(vertices.size, faces)
  edges = checks.paired_edges(vertices.size, faces)
  checks.check_euler_formula(vertices.size, edges.size, faces.size)

  // This bounds every product that measures the solid or any piece of it, so none can overflow.
  extent = Extent.of(vertices)
  if not extent.size.powi(3).is_finite() { fail BadSolid.too_large }

  var volume = geometry.enclosed_volume(vertices, faces)
  if volume < 0.0 {
    for edit face in faces { face.reverse() }
    proof mesh.turning_over_keeps_it_closed(vertices.size, old faces, faces)

    // A warped face now splits into other triangles, so it's not just the sign that has changed.
    volume = geometry.enclosed_volume(vertices, faces)
  }

  if not is_measurable(volume, extent) { fail BadSolid.no_volume }
  blur = Blur.new(precision, extent)
  checks.check_convex(vertices, faces, blur, extent)
  if winding.count(vertices, faces, volume) > 1 { fail BadSolid.wound_twice }

  // This comes late, since a solid that's listed twice has a better reason.
  checks.check_joined(faces.size, edges)
  checks.check_uncrossed(vertices, faces, blur)
  Polyhedron { vertices, faces, volume, precision }
}

// Makes the box that has these two points as opposite corners, with its edges along the axes.
pub fn Polyhedron.box(a: Point, b: Point) -> Polyhedron fails BadSolid {
  vertices = List.filled_by(
    8,
    i => vec3(
      if (i & 1) == 0 { a.x } else { b.x },
      if (i & 2) == 0 { a.y } else { b.y },
      if (i & 4) == 0 { a.z } else { b.z },
    ),
  )

  Polyhedron.new(vertices, [
    [0, 2, 3, 1],
    [4, 5, 7, 6],
    [0, 1, 5, 4],
    [2, 6, 7, 3],
    [0, 4, 6, 2],
    [1, 3, 7, 5],
  ])
}

// Returns how far a cut may be from the fraction that was asked for. It's about 5e-13 for a unit
// cube, and grows if the solid is thin, is far from the origin or has a `precision`.
pub fn Polyhedron.tolerance(self) -> F64 {
  area = math.sum_of(@faces, face => geometry.swept_area(@vertices, face))
  extent = Extent.of(@vertices)

  // The first is the greater, unless there are very many faces that aren't convex.
  rounding = max(10.0 * extent.volume_rounding(), max_dent * Blur.new(0.0, extent).leeway * area)
  (rounding + max_warp * @precision * area) / @volume
}

// Returns the same solid with each face replaced by its triangles, as viewers and STL files need.
pub fn Polyhedron.triangulated(self) -> Polyhedron {
  claim identical(result.vertices, @vertices) and identical(result.precision, @precision)
  claim triangles.are_triangles(result.faces) and triangles.keeps_edges(@faces, result.faces)
  claim if every face in @faces { face.size == 3 } { result.faces == @faces }
  claim if holds_nothing(result.vertices, result.faces) {
    identical(result.volume, @volume)
  } else {
    is_own_volume(result.volume, result.vertices, result.faces)
  }

  faces = triangles.split(@vertices, @faces, @precision)

  // If a solid is no thicker than its faces are warped, other diagonals can take all of its volume.
  measured = geometry.enclosed_volume(@vertices, faces)
  volume = if measured > 0.0 { measured } else { @volume }
  cut_planes = @cut_planes_of_parts(face => face.size - 2)
  Polyhedron { vertices: @vertices, faces, volume, precision: @precision, cut_planes }
}

// Makes a piece from what's under a plane, or returns none if that has no volume to speak of.
// `clipped` is this solid's surface, clipped at these depths. It's still convex, so that isn't
// checked again.
internal fn Polyhedron.piece(
  self,
  take clipped: Clipped,
  depths: [F64],
  plane: Plane,
) -> Polyhedron? {
  proved require mesh.is_closed(clipped.vertices.size, clipped.faces + clipped.caps)
  claim if result is some(piece) { is_own_volume(piece.volume, piece.vertices, piece.faces) }

  if clipped.vertices.is_empty() { return none }
  var cut_planes = @cut_planes_of_parts(face => Int(clip.has_remains(face, depths)))
  cut_planes.grow_by(clipped.caps.size, plane)

  (vertices, faces) = (clipped.vertices, clipped.faces + clipped.caps)
  volume = geometry.enclosed_volume(vertices, faces)
  if not is_measurable(volume, Extent.of(vertices)) { return none }

  // The new vertices were rounded at the scale of the whole, which may be far larger than the
  // piece.
  precision = @precision + Extent.of(@vertices).length_rounding()
  Polyhedron { vertices, faces, volume, precision, cut_planes }
}

internal fn Polyhedron.cut_faces(self) -> List<CutFace> {
  first = @faces.size - @cut_planes.size
  List.filled_by(@cut_planes.size, i => CutFace {
    corners: @faces[first + i],
    plane: @cut_planes[i],
  })
}

// Returns the cut planes for a solid that has each of these faces replaced by its parts, in order.
fn Polyhedron.cut_planes_of_parts(self, part_count: fn([Int]) -> Int) -> List<Plane> {
  var planes = List<Plane>()
  for face in @cut_faces() { planes.grow_by(part_count(face.corners), face.plane) }
  planes
}

// No fraction can be taken of a volume that's lost in rounding.
fn is_measurable(volume: F64, extent: Extent) -> Bool { volume > extent.volume_rounding() }

spec fn is_own_volume(volume: F64, vertices: [Point], faces: [Face]) -> Bool {
  identical(volume, geometry.enclosed_volume(vertices, faces))
}

spec fn holds_nothing(vertices: [Point], faces: [Face]) -> Bool {
  not (geometry.enclosed_volume(vertices, faces) > 0.0)
}
