// Splits the faces of a closed surface into triangles, and keeps it closed.
//
// A face loses one corner at a time, along the diagonal between that corner's neighbors. Two faces
// can share both of those, so a diagonal is only drawn if it isn't an edge already.

import ./blur { Blur }
import ./ears
import ./flat_face { FlatFace }
import ./geometry { Extent, Face, Point }
import ./mesh { Edges, next, previous }

data Round {
  faces: List<Face>,
  strays: List<F64>,  // How far each old face's triangles are outside it.
}

pub fn split(vertices: [Point], faces: [Face], precision: F64) -> List<Face> {
  proved require mesh.is_closed(vertices.size, faces)
  claim mesh.is_closed(vertices.size, result) and keeps_edges(faces, result)
  claim are_triangles(result)
  claim if are_triangles(faces) { result == faces }

  blur = Blur.new(precision, Extent.of(vertices))
  plain = split_some(vertices, faces, blur, List.filled(faces.size, true))
  if plain.strays.all(stray => stray == 0.0) { return plain.faces }

  // An earlier face may have taken a diagonal that those faces needed, so they get the first pick.
  early = split_some(vertices, faces, blur, plain.strays.map(stray => stray > 0.0))
  late = split_some(vertices, early.faces, blur, List.filled(early.faces.size, true))
  if early.strays.sum() + late.strays.sum() < plain.strays.sum() { late.faces } else { plain.faces }
}

fn split_some(vertices: [Point], faces: [Face], blur: Blur, is_wanted: [Bool]) -> Round {
  require is_wanted.size == faces.size
  proved require mesh.is_closed(vertices.size, faces)
  claim mesh.is_closed(vertices.size, result.faces) and keeps_edges(faces, result.faces)
  claim if every flag in is_wanted { flag } { are_triangles(result.faces) }
  claim if are_triangles(faces) {
    result.faces == faces and every stray in result.strays { stray == 0.0 }
  }

  var edges = edges_of(faces), made = List<Face>(), strays = List.filled(faces.size, 0.0)
  for at, face in faces {
    invariant mesh.are_polygons(vertices.size, made) and go_both_ways(edges)
    invariant every a: Int {
      every b: Int {
        mesh.uses_of(made, a, b) + mesh.uses_of(faces[at..], a, b) == Int(edges.has((a, b)))
          and mesh.uses_of(faces, a, b) <= Int(edges.has((a, b)))
      }
    }

    invariant if are_triangles(faces) {
      made == faces[..at] and every stray in strays { stray == 0.0 }
    }

    if face.size == 3 or not is_wanted[at] {
      made.push(face)
      continue
    }

    choice = ears.choose(FlatFace.new(vertices, face, edges, blur))
    strays[at] = choice.stray
    made.append(split_face(vertices.size, face, choice.order, edit edges))
  }

  Round { faces: made, strays }
}

fn edges_of(faces: [Face]) -> Edges {
  claim every a: Int {
    every b: Int { result.has((a, b)) == (mesh.uses_of(faces, a, b) > 0) }
  }

  var edges = Edges()
  for at, face in faces {
    for i, from in face {
      invariant every a: Int {
        every b: Int {
          edges.has((a, b))
            == (mesh.uses_of(faces[..at], a, b) > 0 or mesh.has_edge_before(face, i, a, b))
        }
      }

      edges.add((from, face[next(i, face.size)]))
    }
  }

  edges
}

// `order` has the corners to cut off, each by its position among those that are left by then.
fn split_face(vertex_count: Size, face: [Int], order: [Int], edit edges: Edges) -> List<Face> {
  require order.size == face.size - 3
  proved require mesh.is_polygon(vertex_count, face), go_both_ways(edges)
  claim mesh.are_polygons(vertex_count, result) and go_both_ways(edges)
  claim every a: Int {
    every b: Int {
      adds_only_diagonals(mesh.uses_of(result, a, b), face, old edges, edges, a, b)
    }
  }

  claim are_triangles(result)

  var rest = copy face, made = List<Face>()
  for done, wanted in order {
    invariant rest.size == face.size - done
      and mesh.is_polygon(vertex_count, rest)
      and go_both_ways(edges)
    invariant every part in made { part.size == 3 and mesh.is_polygon(vertex_count, part) }
    invariant every a: Int {
      every b: Int {
        adds_only_diagonals(
          mesh.uses_of(made, a, b) + Int(mesh.has_edge(rest, a, b)),
          face,
          old edges,
          edges,
          a,
          b,
        )
      }
    }

    // Two diagonals that cross inside the face can't both be edges outside it, unless the surface
    // has a fin or a tunnel. No solid has either, and a cut doesn't make one.
    at = free_corner(rest, wanted, edges) else panic("a face has a diagonal that isn't an edge")
    (from, to) = mesh.neighbors(rest, at)
    proof cutting_an_ear(vertex_count, rest, at)
    made.push([to, from, rest[at]])
    edges.add((from, to))
    edges.add((to, from))
    rest.remove(at)
  }

  made.push(rest)
  made
}

// Returns a corner whose neighbors have no edge between them. It's the wanted one, if it can be.
fn free_corner(face: [Int], wanted: Int, edges: Edges) -> Int? {
  require 0 <= wanted < face.size
  claim if result is some(at) {
    0 <= at < face.size and not edges.has(mesh.neighbors(face, at))
  }

  if not edges.has(mesh.neighbors(face, wanted)) { return wanted }
  for at in 0..face.size {
    if not edges.has(mesh.neighbors(face, at)) { return at }
  }

  none
}

pub spec fn keeps_edges(faces: [Face], made: [Face]) -> Bool {
  every a: Int {
    every b: Int { mesh.uses_of(faces, a, b) <= mesh.uses_of(made, a, b) }
  }
}

pub spec fn are_triangles(faces: [Face]) -> Bool {
  every face in faces { face.size == 3 }
}

spec fn go_both_ways(edges: Edges) -> Bool {
  every a: Int {
    every b: Int { edges.has((a, b)) == edges.has((b, a)) }
  }
}

// A face's parts use an edge once more than the face did if it's new, and otherwise as often.
spec fn adds_only_diagonals(
  uses: Int,
  face: [Int],
  before: Edges,
  after: Edges,
  a: Int,
  b: Int,
) -> Bool {
  uses - Int(mesh.has_edge(face, a, b)) == Int(after.has((a, b))) - Int(before.has((a, b)))
    and (after.has((a, b)) or not before.has((a, b)))
}

proof fn cutting_an_ear(vertex_count: Int, face: [Int], at: Int) {
  require mesh.is_polygon(vertex_count, face), face.size > 3, 0 <= at < face.size

  spec (from, to) = (face[previous(at, face.size)], face[next(at, face.size)])
  claim mesh.is_polygon(vertex_count, face.without(at))
    and mesh.is_polygon(vertex_count, [to, from, face[at]])
  claim every a: Int {
    every b: Int {
      Int(mesh.has_edge(face.without(at), a, b)) + Int(mesh.has_edge([to, from, face[at]], a, b))
        == Int(mesh.has_edge(face, a, b)) + Int(a == from and b == to) + Int(a == to and b == from)
    }
  }
}
