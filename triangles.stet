// Splits the faces of a closed surface into triangles, and keeps it closed.
//
// A face loses one corner at a time, along the diagonal between that corner's neighbors. Two faces
// can share both of those, so a diagonal is only drawn if it isn't an edge already.

import ./ears
import ./geometry { Extent, Face, Point }
import ./mesh { Edges, next }
import ./outline { Blur, Outline }

data Round {
  faces: List<Face>,
  strays: List<F64>,  // How far each old face's triangles are outside it.
}

pub fn split(vertices: [Point], faces: [Face], precision: F64) -> List<Face> {
  rounding = Extent.of(vertices).length_rounding()
  blur = Blur { rounding, with_precision: rounding + precision }
  plain = split_some(vertices, faces, blur, List.filled(faces.size, true))
  if plain.strays.all(stray => stray == 0.0) { return plain.faces }

  // An earlier face may have taken a diagonal that those faces needed, so they get the first pick.
  early = split_some(vertices, faces, blur, plain.strays.map(stray => stray > 0.0))
  late = split_some(vertices, early.faces, blur, List.filled(early.faces.size, true))
  if early.strays.sum() + late.strays.sum() < plain.strays.sum() { late.faces } else { plain.faces }
}

fn split_some(vertices: [Point], faces: [Face], blur: Blur, is_wanted: [Bool]) -> Round {
  require is_wanted.size == faces.size

  var edges = edges_of(faces), made = List<Face>(), strays = List.filled(faces.size, 0.0)
  for at, face in faces {
    if face.size == 3 or not is_wanted[at] {
      made.push(face)
      continue
    }

    choice = ears.choose(Outline.new(vertices, face, edges, blur))
    strays[at] = choice.stray
    made.append(split_face(face, choice.order, edit edges))
  }

  Round { faces: made, strays }
}

fn edges_of(faces: [Face]) -> Edges {
  var edges = Edges()
  for face in faces {
    for i, from in face { edges.add((from, face[next(i, face.size)])) }
  }

  edges
}

// `order` has the corners to cut off, each by its position among those that are left by then.
fn split_face(face: [Int], order: [Int], edit edges: Edges) -> List<Face> {
  require order.size == face.size - 3

  var rest = copy face, made = List<Face>()
  for wanted in order {
    // One is always free, unless the surface has a fin or a tunnel. Then staying closed comes
    // first.
    at = free_corner(rest, wanted, edges) else break
    (from, to) = mesh.neighbors(rest, at)
    made.push([to, from, rest[at]])
    edges.add((from, to))
    edges.add((to, from))
    rest.remove(at)
  }

  made.push(rest)
  made
}

// Returns a corner whose neighbors have no edge between them. It's the wanted one, if it can be.
fn free_corner(face: [Int], wanted: Int, edges: Edges) -> Int? {
  require 0 <= wanted < face.size

  if not edges.has(mesh.neighbors(face, wanted)) { return wanted }
  for at in 0..face.size {
    if not edges.has(mesh.neighbors(face, at)) { return at }
  }

  none
}
