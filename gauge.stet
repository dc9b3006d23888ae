// Finds the plane that has a given fraction of a solid below it.
//
// Both searches here are bisections whose probes don't depend on the fraction. Two fractions follow
// the same path until a probe comes between them, and then the greater one goes up. That's why a
// greater fraction never lowers the plane, whatever rounding does to the volumes. Newton's method
// or the cubic formula wouldn't keep that rule.

import ./geometry { Plane, Vector }
import ./polyhedron { Polyhedron }
import ./profile { Slice, Triangle }

// This leaves less of a slice than an F64 can resolve at the slice's own scale.
const halvings = 56

// A solid that has been measured along one direction, and can then place any number of planes.
pub type Gauge {
  pub readonly up: Vector,  // Its length is 1.
  levels: List<F64>,        // The heights of the vertices, in order and without repeats.
  surface: List<Triangle>,
} where not levels.is_empty()

pub type BadRequest = bad_direction | bad_fraction

BadRequest is Shown {
  fn text(self) -> Text {
    match self {
      :bad_direction => "the direction has to be finite, and can't be zero"
      :bad_fraction => "the fraction has to be from 0 to 1"
    }
  }
}

// `direction` points from the filled part to the empty part, and may have any length.
pub fn Gauge.new(solid: Polyhedron, direction: Vector) -> Gauge fails BadRequest {
  up = geometry.unit(direction) else fail BadRequest.bad_direction
  heights = solid.vertices.map(vertex => vertex.dot(up))
  Gauge { up, levels: distinct_in_order(heights), surface: profile.triangles(solid, up, heights) }
}

// Returns the plane that has this fraction of the solid's volume below it.
pub fn Gauge.plane_at(self, fraction: F64) -> Plane fails BadRequest {
  if not (0.0 <= fraction <= 1.0) { fail BadRequest.bad_fraction }
  Plane { normal: @up, height: @height_at(fraction) }
}

fn Gauge.height_at(self, fraction: F64) -> F64 {
  // Near a pointed end the volume hardly changes, so a search could stop short of it.
  top = @levels.size - 1
  if fraction == 0.0 { return @levels[0] }
  if fraction == 1.0 { return @levels[top] }
  @search_levels(fraction, 0, top)
}

// Narrows the answer down to one slice between two levels, and then solves within it.
fn Gauge.search_levels(self, fraction: F64, first: Size, last: Size) -> F64 {
  require first <= last < @levels.size
  decreases last - first

  if last - first <= 1 {
    (low, high) = (@levels[first], @levels[last])
    return search_slice(Slice.new(@surface, low, high), fraction, low, high, halvings)
  }

  middle = (first + last) / 2
  reached =
    Slice.new(@surface, @levels[middle], @levels[middle + 1]).fraction_below(@levels[middle])
  if fraction < reached { return @search_levels(fraction, first, middle) }
  if fraction > reached { return @search_levels(fraction, middle, last) }
  @levels[middle]
}

fn search_slice(slice: Slice, fraction: F64, low: F64, high: F64, steps: Size) -> F64 {
  decreases steps

  middle = low + (high - low) / 2.0
  if steps == 0 or not (low < middle < high) { return high }
  reached = slice.fraction_below(middle)
  if fraction < reached { return search_slice(slice, fraction, low, middle, steps - 1) }
  if fraction > reached {
    return search_slice(slice, fraction, middle, high, steps - 1)
  }

  middle
}

fn distinct_in_order(heights: [F64]) -> List<F64> {
  var levels = heights.sorted_by(height => height)
  levels.dedup()
  levels
}
