// The checks that a solid has to pass, and the reasons that it can be refused.

import graph { UnionFind }
import vectors { vec3 }
import ./blur { Blur, max_dent, max_warp }
import ./crossing
import ./flat_face
import ./geometry { Extent, Face, Point }
import ./mesh
import ./point_tree { PointTree }
import ./support

pub type BadSolid =
  | not_finite(Int)  // The vertex.
  | bad_face(Int)    // The face.
  | unused_vertex(Int)
  | unmatched_edge(Int, Int)  // The vertices at its ends.
  | not_one_surface
  | no_volume
  | too_large
  | bad_precision
  | warped_face(Int)
  | not_convex(Int, Int)  // A face, and a vertex that's outside it.
  | wound_twice
  | detached_face(Int)
  | crossed_face(Int)

BadSolid is Shown {
  fn text(self) -> Text {
    match self {
      :not_finite(vertex) => "vertex {vertex} isn't finite"
      :bad_face(face) => "face {face} has to list three or more of the vertices, once each"
      :unused_vertex(vertex) => "vertex {vertex} isn't a corner of any face"
      :unmatched_edge(from, to) =>
        "the edge from vertex {from} to {to} needs exactly two faces, which run opposite ways"
      :not_one_surface => "the faces don't form one surface with no tunnel through it"
      :no_volume => "the solid's volume can't be told from a rounding error"
      :too_large => "the solid is too large to measure with an F64"
      :bad_precision => "the precision has to be finite, and can't be negative"
      :warped_face(face) => "face {face} isn't flat, to within the precision that was given"
      :not_convex(face, vertex) =>
        "vertex {vertex} is outside face {face}, by more than the precision that was given"
      :wound_twice => "the faces go round the solid more than once"
      :detached_face(face) =>
        "faces 0 and {face} aren't joined by way of edges, so one is in a fin or a loose part"
      :crossed_face(face) => "face {face} crosses itself, by more than the precision that was given"
    }
  }
}

// The two faces that meet along an edge.
pub data Edge { left: Size, right: Size }

pub fn check_corners(vertex_count: Size, faces: [Face]) {
  claim (fails :bad_face(_)) == not mesh.are_polygons(vertex_count, faces)
  claim never fails :unmatched_edge(_, _)

  var last_face = List<Int?>.filled(vertex_count, none)
  for at, face in faces {
    if face.size < 3 { fail BadSolid.bad_face(at) }
    for i, corner in face {
      invariant every seen in last_face { seen is not some(last) or last <= at }
      invariant every vertex in 0..vertex_count {
        if last_face[vertex] == at {
          any j in 0..i { face[j] == vertex }
        }
      }

      invariant every j in 0..i {
        every k in 0..i { j == k or face[j] != face[k] }
      }

      if not (0 <= corner < vertex_count) or last_face[corner] == at { fail BadSolid.bad_face(at) }
      last_face[corner] = at
    }
  }

  if last_face.find_where(face => face is none) is some(at) { fail BadSolid.unused_vertex(at) }
}

// Returns each edge once, or fails unless it has exactly two faces that run opposite ways along it.
pub fn paired_edges(vertex_count: Size, faces: [Face]) -> List<Edge> {
  claim if mesh.are_polygons(vertex_count, faces) {
    (fails :unmatched_edge(_, _)) == not mesh.has_paired_edges(faces)
  }

  claim never fails :bad_face(_)

  var owners = Map<(Int, Int), Size>()
  for at, face in faces {
    for i, from in face {
      invariant every a: Int {
        every b: Int {
          mesh.uses_of(faces[..at], a, b) + Int(mesh.has_edge_before(face, i, a, b))
            == Int(owners.has((a, b)))
        }
      }

      to = face[mesh.next(i, face.size)]
      if owners.has((from, to)) {
        prove if mesh.are_polygons(vertex_count, faces) {
          mesh.uses_of(faces[..at + 1], from, to) == 2
        }

        fail BadSolid.unmatched_edge(from, to)
      }

      owners[(from, to)] = at
    }
  }

  prove every a: Int {
    every b: Int { mesh.uses_of(faces, a, b) == Int(owners.has((a, b))) }
  }

  var edges = List<Edge>()
  edges.reserve(owners.size / 2)
  for (from, to), left in owners {
    right = owners.get((to, from)) else fail BadSolid.unmatched_edge(from, to)
    if from < to { edges.push(Edge { left, right }) }
  }

  edges
}

// Without this, a solid that was listed twice would count double.
pub fn check_euler_formula(vertex_count: Size, edge_count: Size, face_count: Size) {
  if vertex_count - edge_count + face_count != 2 { fail BadSolid.not_one_surface }
}

// Every face has to be reachable from the first by way of edges. A part that only shares vertices,
// as a fin does, can meet Euler's formula, or make up for a tunnel. With no such part, the formula
// leaves only a surface that's like a ball's.
pub fn check_joined(face_count: Size, edges: [Edge]) {
  var parts = UnionFind.new()
  for edge in edges { _ = parts.union(edge.left, edge.right) }
  for at in 1..face_count {
    if parts.find(at) != parts.find(0) { fail BadSolid.detached_face(at) }
  }
}

pub fn check_convex(vertices: [Point], faces: [Face], blur: Blur, extent: Extent) {
  tree = PointTree.new(vertices)
  var last_support = vec3(0.0, 0.0, 1.0)
  for at, face in faces {
    // Most faces have every vertex behind their own plane, which settles it.
    area = geometry.area_vector(vertices, face)
    normal = geometry.unit(area) else last_support
    above =
      support.find_above(tree, vertices, face, normal, max_dent * blur.with_precision) else continue

    // This catches a face that's folded back over its neighbors, which does have a supporting
    // plane. A sliver of a face has no reliable normal, so it uses the area vector as it is, and
    // allows for how much the blur can change that.
    area_blur = blur.with_precision * geometry.perimeter(vertices, face)
    if tree.find_beyond(vertices[face[0]], area, 2.0 * area_blur * extent.size) is some(outside) {
      fail fault_of(vertices, face, blur, at, outside)
    }

    // A neighbor's plane often saves the search its trouble.
    last_support = support.find_normal(tree, vertices, face, blur.leeway, guess: last_support)
      else fail fault_of(vertices, face, blur, at, above)
  }
}

// Names the likelier reason that a face was refused. This can't be what refuses it, since a narrow
// face that isn't convex can seem warped when it has a supporting plane, and so is flat.
fn fault_of(vertices: [Point], face: [Int], blur: Blur, at: Int, outside: Int) -> BadSolid {
  area = geometry.area_vector(vertices, face)
  perimeter = geometry.perimeter(vertices, face)
  rounding = F64.epsilon() * perimeter * perimeter * perimeter
  shift = blur.with_precision
  limit = max_warp * shift * (geometry.length(area) + shift * perimeter) + rounding
  is_warped = face.any(corner => area.dot(vertices[corner] - vertices[face[0]]).abs() > limit)
  if is_warped { :warped_face(at) } else { :not_convex(at, outside) }
}

pub fn check_uncrossed(vertices: [Point], faces: [Face], blur: Blur) {
  for at, face in faces {
    if face.size > 3 and crossing.is_crossed(flat_face.spots_of(vertices, face), blur.leeway) {
      fail BadSolid.crossed_face(at)
    }
  }
}
