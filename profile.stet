// Works out how much of a solid lies below each height.
//
// By the divergence theorem, the volume below a plane is a sum over the solid's own triangles. Each
// adds its shadow's area times its mean depth under the plane, with a minus sign if it faces up.
// The cut face is at depth zero and adds nothing, so it never has to be built.
//
// Between two heights, a triangle that has no corner there adds just one cubic. So as a search
// narrows, it sums those once and for all, and goes on with the others. However long a triangle is,
// it's then in at most three of the bands that a search has at one depth.

import ./geometry { Vector }
import ./polyhedron { Polyhedron }

// A triangle of the surface, reduced to the heights of its corners and its part in the sum.
type Triangle { low: F64, middle: F64, high: F64, weight: F64 }

// The part of a solid that's between two heights. `settled` is the sum for all of the triangles
// except those in `open`.
pub type Band { settled: Slice, open: List<Triangle> }

// Between two neighboring vertex heights, the fraction that's below a plane is a cubic.
pub type Slice { low: F64, high: F64, curve: Cubic }

// A polynomial in t, which goes from 0 at the bottom of a slice to 1 at its top.
data Cubic { constant: F64 = 0.0, linear: F64 = 0.0, square: F64 = 0.0, cube: F64 = 0.0 }

Cubic is vector

// This is Kahan's sum, which keeps the error from growing with the number of triangles.
data Sum { curve: Cubic, excess: Cubic = Cubic {} }

// `heights` has each vertex's height along `up`, and they run from `low` to `high`.
pub fn Band.new(solid: Polyhedron, up: Vector, heights: [F64], low: F64, high: F64) -> Band {
  var found = List<Triangle>()
  for face in solid.faces {
    for i in 2..face.size {
      area = geometry.triangle_area_vector(solid.vertices, face[0], face[i - 1], face[i])
      (a, b, c) = (heights[face[0]], heights[face[i - 1]], heights[face[i]])
      found.push(Triangle {
        low: min(min(a, b), c),
        middle: max(min(a, b), min(max(a, b), c)),
        high: max(max(a, b), c),
        weight: -area.dot(up) / solid.volume,
      })
    }
  }

  Band { settled: Slice { low, high, curve: Cubic {} }, open: found }
}

// Returns the part of this band that's between two of its heights.
pub fn Band.part(self, low: F64, high: F64) -> Band { @narrowed(low, high, has_vertices: true) }

// No vertex may be strictly between `low` and `high`.
pub fn Band.slice(self, low: F64, high: F64) -> Slice {
  @narrowed(low, high, has_vertices: false).settled
}

// It's inline so that a slice spends no time on triangles that can't be open.
inline fn Band.narrowed(self, low: F64, high: F64, has_vertices: Bool) -> Band {
  var sum = Sum { curve: @settled.curve_between(low, high) }, open = List<Triangle>()
  if has_vertices { open.reserve(@open.size) }
  for triangle in @open {
    if has_vertices and triangle.has_corner_between(low, high) {
      open.push(triangle)
    } else {
      sum.add(triangle, low, high)
    }
  }

  Band { settled: Slice { low, high, curve: sum.curve }, open }
}

fn Sum.add(edit self, triangle: Triangle, low: F64, high: F64) {
  if triangle.low > low { return }
  term = triangle.mean_depth(low, high - low) * triangle.weight - @excess
  total = @curve + term
  (@curve, @excess) = (total, (total - @curve) - term)
}

// Returns the same curve, with a t that goes from one of this slice's heights to another.
fn Slice.curve_between(self, low: F64, high: F64) -> Cubic {
  (t, scale) = ((low - @low) / (@high - @low), (high - low) / (@high - @low))
  Cubic {
    constant: @fraction_below(low),
    linear: (@curve.linear + t * (2.0 * @curve.square + t * (3.0 * @curve.cube))) * scale,
    square: (@curve.square + t * (3.0 * @curve.cube)) * (scale * scale),
    cube: @curve.cube * (scale * scale * scale),
  }
}

// Returns the fraction of the whole solid that's below a height in this slice.
pub fn Slice.fraction_below(self, height: F64) -> F64 {
  t = (height - @low) / (@high - @low)
  @curve.constant + t * (@curve.linear + t * (@curve.square + t * @curve.cube))
}

fn Triangle.has_corner_between(self, low: F64, high: F64) -> Bool {
  low < @low < high or low < @middle < high or low < @high < high
}

// Returns the triangle's mean depth as a plane rises from `bottom`, which its lowest corner isn't
// above. Whatever is over the plane counts as depth zero.
fn Triangle.mean_depth(self, bottom: F64, rise: F64) -> Cubic {
  span = @high - @low
  if bottom < @middle { return tip_depth(bottom - @low, rise, @middle - @low, span) }

  constant = ((bottom - @low) + (bottom - @middle) + (bottom - @high)) / 3.0
  whole = Cubic { constant, linear: rise }
  if bottom >= @high { return whole }

  // `whole` counted the dry tip's depth as negative.
  whole + tip_depth(@high - bottom, -rise, @high - @middle, span)
}

// Returns (depth + rise t)^3 / (3 near far), which is the mean depth of a triangle that has just
// one corner past the plane. That corner's height differs from the others' by `near` and `far`.
fn tip_depth(depth: F64, rise: F64, near: F64, far: F64) -> Cubic {
  // No ratio here is over 1, so a nearly level edge loses no accuracy.
  (p, q) = (depth / near, rise / near)
  shape = Cubic {
    constant: p * p * p,
    linear: 3.0 * p * p * q,
    square: 3.0 * p * q * q,
    cube: q * q * q,
  }

  shape * (near * (near / far) / 3.0)
}
