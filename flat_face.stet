// A face as it's drawn in its own plane, where its diagonals are chosen.

import vectors { Vec2, vec2 }
import ./blur { Blur }
import ./geometry { Point }
import ./mesh { Edges }

pub type Spot = Vec2<F64>

pub data FlatFace {
  face: [Int],
  spots: List<Spot>,  // One for each corner. They run counterclockwise.
  edges: read Edges,  // Those that the whole surface has so far.
  blur: Blur,

  // If the face's area is lost in the blur, they may really run the other way.
  has_clear_side: Bool,
}

pub fn FlatFace.new(vertices: [Point], face: [Int], edges: Edges, blur: Blur) -> FlatFace {
  (along, across) = axes_of(vertices, face)
  area = geometry.area_vector(vertices, face).dot(along.cross(across))
  FlatFace {
    face,
    spots: spots_along(vertices, face, along, if area < 0.0 { -across } else { across }),
    edges,
    blur,
    has_clear_side: area.abs() > blur.with_precision * geometry.perimeter(vertices, face),
  }
}

// Returns a face's corners in its own plane, where they may run either way.
pub fn spots_of(vertices: [Point], face: [Int]) -> List<Spot> {
  (along, across) = axes_of(vertices, face)
  spots_along(vertices, face, along, across)
}

fn spots_along(vertices: [Point], face: [Int], along: Point, left: Point) -> List<Spot> {
  face.map(corner => {
    offset = vertices[corner] - vertices[face[0]]
    vec2(offset.dot(along), offset.dot(left))
  })
}

// The plane is that of a large triangle of the corners. The area vector wouldn't do, since a narrow
// V has almost none.
fn axes_of(vertices: [Point], face: [Int]) -> (Point, Point) {
  first = vertices[face[0]]
  along = longest_direction(face, corner => vertices[corner] - first)
  across = longest_direction(face, corner => {
    offset = vertices[corner] - first
    offset - along * along.dot(offset)
  })

  (along, across)
}

// It's zero if all of the offsets are.
fn longest_direction(face: [Int], offset_of: fn(Int) -> Point) -> Point {
  longest =
    face.max_by(corner => offset_of(corner).length_squared()) else panic("a face has corners")
  geometry.unit(offset_of(longest)) else Point.zero()
}

pub fn FlatFace.turned_over(self) -> FlatFace {
  FlatFace { ..self, spots: @spots.map(spot => vec2(spot.x, -spot.y)) }
}

// Says whether there's already an edge between two corners.
pub fn FlatFace.is_joined(self, a: Int, b: Int) -> Bool { @edges.has((@face[a], @face[b])) }

// Returns a triangle's height over its longest side. It's negative if the corners run clockwise.
pub fn FlatFace.width(self, a: Int, b: Int, c: Int) -> F64 {
  (ab, bc, ca) = (@spots[b] - @spots[a], @spots[c] - @spots[b], @spots[a] - @spots[c])
  longest = max(max(ab.length_squared(), bc.length_squared()), ca.length_squared()).sqrt()
  if longest > 0.0 { ab.cross(bc) / longest } else { 0.0 }
}
