// A face as it's drawn in its own plane, where its diagonals are chosen.

import vectors { Vec2, vec2 }
import ./geometry { Point }
import ./mesh { Edges }

pub type Spot = Vec2<F64>

pub data Outline {
  face: [Int],
  spots: List<Spot>,  // One for each corner. They run counterclockwise.
  edges: read Edges,  // Those that the whole surface has so far.
  blur: Blur,

  // If the face's area is lost in the blur, they may really run the other way.
  has_clear_side: Bool,
}

// How far a vertex may be from its true place.
pub data Blur { rounding: F64, with_precision: F64 }

pub fn Outline.new(vertices: [Point], face: [Int], edges: Edges, blur: Blur) -> Outline {
  // The plane is that of a large triangle of the corners. The area vector wouldn't do, since a
  // narrow V has almost none.
  offsets = face.map(corner => vertices[corner] - vertices[face[0]])
  along = longest_direction(offsets)
  across = longest_direction(offsets.map(offset => offset - along * along.dot(offset)))
  area = geometry.area_vector(vertices, face).dot(along.cross(across))
  left = if area < 0.0 { -across } else { across }
  Outline {
    face,
    spots: offsets.map(offset => vec2(offset.dot(along), offset.dot(left))),
    edges,
    blur,
    has_clear_side: area.abs() > blur.with_precision * geometry.perimeter(vertices, face),
  }
}

// It's zero if they all are.
fn longest_direction(offsets: [Point]) -> Point {
  longest = offsets.max_by(offset => offset.length_squared()) else panic("a face has corners")
  geometry.unit(longest) else Point.zero()
}

pub fn Outline.turned_over(self) -> Outline {
  Outline { ..self, spots: @spots.map(spot => vec2(spot.x, -spot.y)) }
}

// Says whether there's already an edge between two corners.
pub fn Outline.is_joined(self, a: Int, b: Int) -> Bool { @edges.has((@face[a], @face[b])) }

// Returns a triangle's height over its longest side. It's negative if the corners run clockwise.
pub fn Outline.width(self, a: Int, b: Int, c: Int) -> F64 {
  (ab, bc, ca) = (@spots[b] - @spots[a], @spots[c] - @spots[b], @spots[a] - @spots[c])
  longest = max(max(ab.length_squared(), bc.length_squared()), ca.length_squared()).sqrt()
  if longest > 0.0 { ab.cross(bc) / longest } else { 0.0 }
}
