// A convex solid, which is checked once, when it's made.

import math
import vectors { vec3 }
import ./blur { Blur, max_dent }
import ./clip { Clipped }
import ./crossing
import ./geometry { Extent, Face, Plane, Point }
import ./mesh
import ./outline
import ./point_tree { PointTree }
import ./support
import ./triangles
import ./winding

// If the corners of a flat, convex face each move by some distance, they stay within this many
// times that distance of its new plane.
const max_warp = 8.0

pub type Polyhedron {
  pub readonly vertices: List<Point>,

  // Seen from outside, each face's corners run counterclockwise.
  pub readonly faces: List<Face>,
  pub readonly volume: F64,

  // How far a vertex may be from its true place, beyond the rounding of an F64.
  pub readonly precision: F64,

  // The planes of the faces that cuts made, which are the last faces. Read them by `cut_faces`, and
  // pass them on by `cut_planes_of_parts`.
  cut_planes: List<Plane> = [],
} where not vertices.is_empty() and volume > 0.0 and cut_planes.size <= faces.size
  claim mesh.is_closed(@vertices.size, @faces)

  // A gauge divides what these very faces hold by this, so it can't come from another listing,
  // unless they're triangles that hold nothing. Only `triangulated` makes such a solid.
  claim is_own_volume(@volume, @vertices, @faces)
    or (triangles.are_triangles(@faces) and holds_nothing(@vertices, @faces))

pub Polyhedron is Equal

// A face that a cut made, and that cut's plane, with its normal pointing out.
internal data CutFace { corners: [Int], plane: Plane }

pub type BadSolid =
  | not_finite(Int)  // The vertex.
  | bad_face(Int)    // The face.
  | unused_vertex(Int)
  | unmatched_edge(Int, Int)  // The vertices at its ends.
  | not_one_surface
  | no_volume
  | too_large
  | bad_precision
  | warped_face(Int)
  | not_convex(Int, Int)  // A face, and a vertex that's outside it.
  | wound_twice
  | detached_face(Int)
  | crossed_face(Int)

BadSolid is Shown {
  fn text(self) -> Text {
    match self {
      :not_finite(vertex) => "vertex {vertex} isn't finite"
      :bad_face(face) => "face {face} has to list three or more of the vertices, once each"
      :unused_vertex(vertex) => "vertex {vertex} isn't a corner of any face"
      :unmatched_edge(from, to) =>
        "the edge from vertex {from} to {to} needs exactly two faces, which run opposite ways"
      :not_one_surface => "the faces don't form one surface with no tunnel through it"
      :no_volume => "the solid's volume can't be told from a rounding error"
      :too_large => "the solid is too large to measure with an F64"
      :bad_precision => "the precision has to be finite, and can't be negative"
      :warped_face(face) => "face {face} isn't flat, to within the precision that was given"
      :not_convex(face, vertex) =>
        "vertex {vertex} is outside face {face}, by more than the precision that was given"
      :wound_twice => "the faces go round the solid more than once"
      :detached_face(face) =>
        "faces 0 and {face} aren't joined by way of edges, so one is in a fin or a loose part"
      :crossed_face(face) => "face {face} crosses itself, by more than the precision that was given"
    }
  }
}

// Makes a solid from its vertices, and from faces that list their corners by position in
// `vertices`. The faces may all run counterclockwise, or all clockwise.
//
// Rounded coordinates leave faces a little warped and dented. For those, give a `precision`, such
// as 0.001 if they have three decimals.
pub fn Polyhedron.new(
  take vertices: List<Point>,
  take faces: List<Face>,
  precision: F64 = 0.0,
) -> Polyhedron fails BadSolid {
  // An open surface is always refused, and a closed one never for being open.
  claim if not mesh.is_closed(old vertices.size, old faces) { fails }
  claim if fails :bad_face(_) or fails :unmatched_edge(_, _) {
    not mesh.is_closed(old vertices.size, old faces)
  }

  claim if succeeds { is_own_volume(result.volume, result.vertices, result.faces) }

  if not (precision >= 0.0 and precision.is_finite()) { fail BadSolid.bad_precision }
  if vertices.find_where(vertex => not vertex.is_finite()) is some(at) {
    fail BadSolid.not_finite(at)
  }

  if faces.is_empty() { fail BadSolid.no_volume }
  check_corners(vertices.size, faces)
  detached = find_detached(faces, check_closed(vertices.size, faces))

  // This bounds every product that measures the solid or any piece of it, so none can overflow.
  extent = Extent.of(vertices)
  if not extent.size.powi(3).is_finite() { fail BadSolid.too_large }

  var volume = geometry.enclosed_volume(vertices, faces)
  if volume < 0.0 {
    for edit face in faces { face.reverse() }
    proof mesh.turning_over_keeps_it_closed(vertices.size, old faces, faces)

    // A warped face now splits into other triangles, so it's not just the sign that has changed.
    volume = geometry.enclosed_volume(vertices, faces)
  }

  if not is_measurable(volume, extent) { fail BadSolid.no_volume }
  blur = Blur.new(precision, extent)
  check_convex(vertices, faces, blur, extent)
  if winding.count(vertices, faces, volume) > 1 { fail BadSolid.wound_twice }

  // This comes late, since a solid that's listed twice has a better reason.
  if detached is some(at) { fail BadSolid.detached_face(at) }

  for at, face in faces {
    if face.size > 3 and crossing.is_crossed(outline.spots_of(vertices, face), blur.leeway) {
      fail BadSolid.crossed_face(at)
    }
  }

  Polyhedron { vertices, faces, volume, precision }
}

// Makes the box that has these two points as opposite corners, with its edges along the axes.
pub fn Polyhedron.box(a: Point, b: Point) -> Polyhedron fails BadSolid {
  vertices = List.filled_by(
    8,
    i => vec3(
      if (i & 1) == 0 { a.x } else { b.x },
      if (i & 2) == 0 { a.y } else { b.y },
      if (i & 4) == 0 { a.z } else { b.z },
    ),
  )

  Polyhedron.new(vertices, [
    [0, 2, 3, 1],
    [4, 5, 7, 6],
    [0, 1, 5, 4],
    [2, 6, 7, 3],
    [0, 4, 6, 2],
    [1, 3, 7, 5],
  ])
}

// Returns how far a cut may be from the fraction that was asked for. It's about 5e-13 for a unit
// cube, and grows if the solid is thin, is far from the origin or has a `precision`.
pub fn Polyhedron.tolerance(self) -> F64 {
  area = math.sum_of(@faces, face => geometry.swept_area(@vertices, face))
  extent = Extent.of(@vertices)

  // The first is the greater, unless there are very many faces that aren't convex.
  rounding = max(10.0 * extent.volume_rounding(), max_dent * Blur.new(0.0, extent).leeway * area)
  (rounding + max_warp * @precision * area) / @volume
}

// Returns the same solid with each face replaced by its triangles, as viewers and STL files need.
pub fn Polyhedron.triangulated(self) -> Polyhedron {
  claim identical(result.vertices, @vertices) and identical(result.precision, @precision)
  claim triangles.are_triangles(result.faces) and triangles.keeps_edges(@faces, result.faces)
  claim if every face in @faces { face.size == 3 } { result.faces == @faces }
  claim if holds_nothing(result.vertices, result.faces) {
    identical(result.volume, @volume)
  } else {
    is_own_volume(result.volume, result.vertices, result.faces)
  }

  faces = triangles.split(@vertices, @faces, @precision)

  // If a solid is no thicker than its faces are warped, other diagonals can take all of its volume.
  measured = geometry.enclosed_volume(@vertices, faces)
  volume = if measured > 0.0 { measured } else { @volume }
  cut_planes = @cut_planes_of_parts(face => face.size - 2)
  Polyhedron { vertices: @vertices, faces, volume, precision: @precision, cut_planes }
}

// Makes a piece from what's under a plane, or returns none if that has no volume to speak of.
// `clipped` is this solid's surface, clipped at these depths. It's still convex, so that isn't
// checked again.
internal fn Polyhedron.piece(
  self,
  take clipped: Clipped,
  depths: [F64],
  plane: Plane,
) -> Polyhedron? {
  proved require mesh.is_closed(clipped.vertices.size, clipped.faces + clipped.caps)
  claim if result is some(piece) { is_own_volume(piece.volume, piece.vertices, piece.faces) }

  if clipped.vertices.is_empty() { return none }
  var cut_planes = @cut_planes_of_parts(face => Int(clip.has_remains(face, depths)))
  cut_planes.grow_by(clipped.caps.size, plane)

  (vertices, faces) = (clipped.vertices, clipped.faces + clipped.caps)
  volume = geometry.enclosed_volume(vertices, faces)
  if not is_measurable(volume, Extent.of(vertices)) { return none }

  // The new vertices were rounded at the scale of the whole, which may be far larger than the
  // piece.
  precision = @precision + Extent.of(@vertices).length_rounding()
  Polyhedron { vertices, faces, volume, precision, cut_planes }
}

internal fn Polyhedron.cut_faces(self) -> List<CutFace> {
  first = @faces.size - @cut_planes.size
  List.filled_by(@cut_planes.size, i => CutFace {
    corners: @faces[first + i],
    plane: @cut_planes[i],
  })
}

// Returns the cut planes for a solid that has each of these faces replaced by its parts, in order.
fn Polyhedron.cut_planes_of_parts(self, part_count: fn([Int]) -> Int) -> List<Plane> {
  var planes = List<Plane>()
  for face in @cut_faces() { planes.grow_by(part_count(face.corners), face.plane) }
  planes
}

// No fraction can be taken of a volume that's lost in rounding.
fn is_measurable(volume: F64, extent: Extent) -> Bool { volume > extent.volume_rounding() }

spec fn is_own_volume(volume: F64, vertices: [Point], faces: [Face]) -> Bool {
  identical(volume, geometry.enclosed_volume(vertices, faces))
}

spec fn holds_nothing(vertices: [Point], faces: [Face]) -> Bool {
  not (geometry.enclosed_volume(vertices, faces) > 0.0)
}

fn check_corners(vertex_count: Size, faces: [Face]) {
  claim (fails :bad_face(_)) == not mesh.are_polygons(vertex_count, faces)
  claim never fails :unmatched_edge(_, _)

  var last_face = List<Int?>.filled(vertex_count, none)
  for at, face in faces {
    if face.size < 3 { fail BadSolid.bad_face(at) }
    for i, corner in face {
      invariant every seen in last_face { seen is not some(last) or last <= at }
      invariant every vertex in 0..vertex_count {
        if last_face[vertex] == at {
          any j in 0..i { face[j] == vertex }
        }
      }

      invariant every j in 0..i {
        every k in 0..i { j == k or face[j] != face[k] }
      }

      if not (0 <= corner < vertex_count) or last_face[corner] == at { fail BadSolid.bad_face(at) }
      last_face[corner] = at
    }
  }

  if last_face.find_where(face => face is none) is some(at) { fail BadSolid.unused_vertex(at) }
}

// Returns the face that runs along each edge.
fn check_closed(vertex_count: Size, faces: [Face]) -> Map<(Int, Int), Int> {
  claim if mesh.are_polygons(vertex_count, faces) {
    (fails :unmatched_edge(_, _)) == not mesh.has_paired_edges(faces)
  }

  claim never fails :bad_face(_)

  var edges = Map<(Int, Int), Int>()
  for at, face in faces {
    for i, from in face {
      invariant every a: Int {
        every b: Int {
          mesh.uses_of(faces[..at], a, b) + Int(mesh.has_edge_before(face, i, a, b))
            == Int(edges.has((a, b)))
        }
      }

      to = face[(i + 1) % face.size]
      if edges.has((from, to)) {
        prove if mesh.are_polygons(vertex_count, faces) {
          mesh.uses_of(faces[..at + 1], from, to) == 2
        }

        fail BadSolid.unmatched_edge(from, to)
      }

      edges[(from, to)] = at
    }
  }

  prove every a: Int {
    every b: Int { mesh.uses_of(faces, a, b) == Int(edges.has((a, b))) }
  }

  for (from, to), _ in edges {
    if not edges.has((to, from)) { fail BadSolid.unmatched_edge(from, to) }
  }

  // This is Euler's formula. Without it, a solid that was listed twice would count double.
  if vertex_count - edges.size / 2 + faces.size != 2 { fail BadSolid.not_one_surface }
  edges
}

// Returns a face that can't be reached from the first by crossing edges. A part that only shares
// vertices, as a fin does, can meet Euler's formula, or make up for a tunnel. With no such part,
// the formula leaves only a surface that's like a ball's.
fn find_detached(faces: [Face], owners: Map<(Int, Int), Int>) -> Int? {
  var is_reached = List.filled(faces.size, false), waiting: List<Int> = [0]
  is_reached[0] = true
  while waiting.pop() is some(at) {
    face = faces[at]
    for i, from in face {
      neighbor = owners[(face[(i + 1) % face.size], from)]
      if not is_reached[neighbor] { waiting.push(neighbor) }
      is_reached[neighbor] = true
    }
  }

  is_reached.find(false)
}

fn check_convex(vertices: [Point], faces: [Face], blur: Blur, extent: Extent) {
  tree = PointTree.new(vertices)
  var last_support = vec3(0.0, 0.0, 1.0)
  for at, face in faces {
    // Most faces have every vertex behind their own plane, which settles it.
    area = geometry.area_vector(vertices, face)
    normal = geometry.unit(area) else last_support
    above =
      support.find_above(tree, vertices, face, normal, max_dent * blur.with_precision) else continue

    // This catches a face that's folded back over its neighbors, which does have a supporting
    // plane. A sliver of a face has no reliable normal, so it uses the area vector as it is, and
    // allows for how much the blur can change that.
    area_blur = blur.with_precision * geometry.perimeter(vertices, face)
    if tree.find_beyond(vertices[face[0]], area, 2.0 * area_blur * extent.size) is some(outside) {
      fail fault_of(vertices, face, blur, at, outside)
    }

    // A neighbor's plane often saves the search its trouble.
    last_support = support.find_normal(tree, vertices, face, blur.leeway, guess: last_support)
      else fail fault_of(vertices, face, blur, at, above)
  }
}

// Names the likelier reason that a face was refused. This can't be what refuses it, since a narrow
// face that isn't convex can seem warped when it has a supporting plane, and so is flat.
fn fault_of(vertices: [Point], face: [Int], blur: Blur, at: Int, outside: Int) -> BadSolid {
  area = geometry.area_vector(vertices, face)
  perimeter = geometry.perimeter(vertices, face)
  rounding = F64.epsilon() * perimeter * perimeter * perimeter
  shift = blur.with_precision
  limit = max_warp * shift * (geometry.length(area) + shift * perimeter) + rounding
  is_warped = face.any(corner => area.dot(vertices[corner] - vertices[face[0]]).abs() > limit)
  if is_warped { :warped_face(at) } else { :not_convex(at, outside) }
}
