// Finds the plane that has a given fraction of a solid below it.
//
// Both searches here are bisections whose probes don't depend on the fraction. Two fractions follow
// the same path until a probe comes between them, and then the greater one goes up. That's why a
// greater fraction never lowers the plane, whatever rounding does to the volumes. Newton's method
// or the cubic formula wouldn't keep that rule.

import ./geometry { Plane, Vector }
import ./polyhedron { Polyhedron }
import ./profile { Slice, Triangle }

// This leaves less of a slice than an F64 can resolve at the slice's own scale.
const halvings = 56

// A solid that has been measured along one direction, and can then place any number of planes.
pub type Gauge {
  pub readonly up: Vector,  // Its length is 1.
  levels: List<F64>,        // The heights of the vertices, in order and without repeats.
  surface: List<Triangle>,
} where not levels.is_empty()
  claim is_in_order(@levels)

pub type BadRequest = bad_direction | bad_fraction

BadRequest is Shown {
  fn text(self) -> Text {
    match self {
      :bad_direction => "the direction has to be finite, and can't be zero"
      :bad_fraction => "the fraction has to be from 0 to 1"
    }
  }
}

// `direction` points from the filled part to the empty part, and may have any length.
pub fn Gauge.new(solid: Polyhedron, direction: Vector) -> Gauge fails BadRequest {
  claim fails == not geometry.is_direction(direction)

  // Heights are measured along `up`, so "never lowers" would mean nothing if it pointed down.
  claim if succeeds { geometry.keeps_signs(direction, result.up) }

  up = geometry.unit(direction) else fail BadRequest.bad_direction
  heights = solid.vertices.map(vertex => vertex.dot(up))
  Gauge { up, levels: distinct_in_order(heights), surface: profile.triangles(solid, up, heights) }
}

// Returns the plane that has this fraction of the solid's volume below it.
pub fn Gauge.plane_at(self, fraction: F64) -> Plane fails BadRequest {
  claim succeeds == (0.0 <= fraction <= 1.0)
  claim if succeeds { identical(result.normal, @up) and result.height.is_finite() }

  if not (0.0 <= fraction <= 1.0) { fail BadRequest.bad_fraction }
  Plane { normal: @up, height: @height_at(fraction) }
}

fn Gauge.height_at(self, fraction: F64) -> F64 {
  // Near a pointed end the volume hardly changes, so a search could stop short of it.
  top = @levels.size - 1
  if fraction == 0.0 { return @levels[0] }
  if fraction == 1.0 { return @levels[top] }
  @search_levels(fraction, 0, top)
}

// Narrows the answer down to one slice between two levels, and then solves within it.
fn Gauge.search_levels(self, fraction: F64, first: Size, last: Size) -> F64 {
  require first <= last < @levels.size
  decreases last - first
  claim @levels[first] <= result <= @levels[last]

  if last - first <= 1 {
    (low, high) = (@levels[first], @levels[last])
    return search_slice(Slice.new(@surface, low, high), fraction, low, high, halvings)
  }

  middle = (first + last) / 2
  reached =
    Slice.new(@surface, @levels[middle], @levels[middle + 1]).fraction_below(@levels[middle])
  if fraction < reached { return @search_levels(fraction, first, middle) }
  if fraction > reached { return @search_levels(fraction, middle, last) }
  @levels[middle]
}

// allow(deep-input): `steps` starts at `halvings`, so this is never deep.
fn search_slice(slice: Slice, fraction: F64, low: F64, high: F64, steps: Size) -> F64 {
  decreases steps
  claim if low <= high { low <= result <= high }

  middle = low + (high - low) / 2.0
  if steps == 0 or not (low < middle < high) { return high }
  reached = slice.fraction_below(middle)
  if fraction < reached { return search_slice(slice, fraction, low, middle, steps - 1) }
  if fraction > reached {
    return search_slice(slice, fraction, middle, high, steps - 1)
  }

  middle
}

fn distinct_in_order(heights: [F64]) -> List<F64> {
  require heights.all(height => height.is_finite())
  claim is_in_order(result)

  var levels = heights.sorted_by(height => height)
  levels.dedup()
  levels
}

spec fn is_in_order(levels: [F64]) -> Bool {
  (every level in levels { level.is_finite() }) and every i in 0..levels.size {
    every j in i..levels.size { levels[i] <= levels[j] }
  }
}

pub proof fn greater_fraction_never_lowers_the_plane(gauge: Gauge, less: F64, more: F64) {
  require 0.0 <= less <= more <= 1.0
  claim gauge.plane_at(less).height <= gauge.plane_at(more).height

  level_search_keeps_order(gauge, less, more, 0, gauge.levels.size - 1)
}

proof fn level_search_keeps_order(gauge: Gauge, less: F64, more: F64, first: Size, last: Size) {
  require less <= more, first <= last < gauge.levels.size
  decreases last - first
  claim gauge.search_levels(less, first, last) <= gauge.search_levels(more, first, last)

  if last - first <= 1 {
    (low, high) = (gauge.levels[first], gauge.levels[last])
    slice_search_keeps_order(Slice.new(gauge.surface, low, high), less, more, low, high, halvings)
  } else {
    level_search_keeps_order(gauge, less, more, first, (first + last) / 2)
    level_search_keeps_order(gauge, less, more, (first + last) / 2, last)
  }
}

proof fn slice_search_keeps_order(
  slice: Slice,
  less: F64,
  more: F64,
  low: F64,
  high: F64,
  steps: Size,
) {
  require less <= more, low <= high
  decreases steps
  claim search_slice(slice, less, low, high, steps) <= search_slice(slice, more, low, high, steps)

  middle = low + (high - low) / 2.0
  if steps > 0 and low < middle < high {
    slice_search_keeps_order(slice, less, more, low, middle, steps - 1)
    slice_search_keeps_order(slice, less, more, middle, high, steps - 1)
  }
}
