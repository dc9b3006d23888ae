// Finds the plane that has a given fraction of a solid below it, and the fraction below a height.
//
// Both searches for a plane are bisections whose probes don't depend on the fraction. Two fractions
// follow the same path until a probe comes between them, and then the greater one goes up. That's
// why a greater fraction never lowers the plane, whatever rounding does to the volumes. Newton's
// method or the cubic formula wouldn't keep that rule.
//
// A height goes through the same probes, and each probe's fraction is held between those of the
// probes around it. Simply working out the cubic at that height would be as accurate, but rounding
// could then give a higher level a smaller fraction.

part proofs/gauge

import ./curve { within }
import ./geometry { Plane, Vector }
import ./polyhedron { Polyhedron }
import ./profile { Band, Slice }

// This leaves less of a slice than an F64 can resolve at the slice's own scale.
const halvings = 56

// A solid that has been measured along one direction, and can then place any number of planes, or
// tell the fraction below any number of heights.
pub type Gauge {
  pub readonly up: Vector,   // Its length is 1.
  pub readonly volume: F64,  // The whole solid's.
  levels: List<F64>,         // The heights of the vertices, in order and without repeats.
  whole: Band,
} where not levels.is_empty()
  claim is_in_order(@levels) and has_no_repeats(@levels)

pub type BadRequest = bad_direction | bad_fraction

BadRequest is Shown {
  fn text(self) -> Text {
    match self {
      :bad_direction => "the direction has to be finite, and can't be zero"
      :bad_fraction => "the fraction has to be from 0 to 1"
    }
  }
}

pub type BadPlane = bad_normal | bad_height

BadPlane is Shown {
  fn text(self) -> Text {
    match self {
      :bad_normal => "the plane's normal has to be finite, and can't be zero"
      :bad_height => "the height has to be finite"
    }
  }
}

// `direction` points from the filled part to the empty part, and may have any length.
pub fn Gauge.new(solid: Polyhedron, direction: Vector) -> Gauge fails BadRequest {
  claim fails == not geometry.is_direction(direction)

  // Heights are measured along `up`, so "never lowers" would mean nothing if it pointed down.
  claim if succeeds { geometry.keeps_signs(direction, result.up) }
  claim if succeeds { identical(result.volume, solid.volume) }
  claim if succeeds { has_levels_of(result, solid) }

  up = geometry.unit(direction) else fail BadRequest.bad_direction
  heights = solid.vertices.map(vertex => vertex.dot(up))
  levels = distinct_in_order(heights)
  whole = Band.new(solid, up, heights, levels[0], levels[levels.size - 1])
  Gauge { up, volume: solid.volume, levels, whole }
}

// Returns the plane that has this fraction of the solid's volume below it.
pub fn Gauge.plane_at(self, fraction: F64) -> Plane fails BadRequest {
  claim succeeds == (0.0 <= fraction <= 1.0)
  claim if succeeds { identical(result.normal, @up) and result.height.is_finite() }

  if not (0.0 <= fraction <= 1.0) { fail BadRequest.bad_fraction }
  Plane { normal: @up, height: @height_at(fraction) }
}

fn Gauge.height_at(self, fraction: F64) -> F64 {
  // Near a pointed end the volume hardly changes, so a search could stop short of it.
  top = @levels.size - 1
  if fraction == 0.0 { return @levels[0] }
  if fraction == 1.0 { return @levels[top] }
  @search_levels(@whole, fraction, 0, top)
}

// Narrows the answer down to one slice between two levels, and then solves within it. `band`
// reaches from the first level to the last.
fn Gauge.search_levels(self, band: Band, fraction: F64, first: Size, last: Size) -> F64 {
  require first <= last < @levels.size
  decreases last - first
  claim @levels[first] <= result <= @levels[last]

  if last - first <= 1 {
    (low, high) = (@levels[first], @levels[last])
    return search_slice(band.slice(low, high), fraction, low, high, halvings)
  }

  middle = (first + last) / 2
  reached = @fraction_at_level(band, middle)
  if fraction < reached {
    return @search_levels(@part(band, first, middle), fraction, first, middle)
  }

  if fraction > reached {
    return @search_levels(@part(band, middle, last), fraction, middle, last)
  }

  @levels[middle]
}

// allow(deep-input): `steps` starts at `halvings`, so this is never deep.
fn search_slice(slice: Slice, fraction: F64, low: F64, high: F64, steps: Size) -> F64 {
  decreases steps
  claim if low <= high { low <= result <= high }

  middle = low + (high - low) / 2.0
  if steps == 0 or not (low < middle < high) { return high }
  reached = slice.fraction_below(middle)
  if fraction < reached { return search_slice(slice, fraction, low, middle, steps - 1) }
  if fraction > reached {
    return search_slice(slice, fraction, middle, high, steps - 1)
  }

  middle
}

// Returns the fraction of the solid's volume that's below a height along `up`.
pub fn Gauge.fraction_at(self, height: F64) -> F64 fails BadPlane {
  claim succeeds == height.is_finite()
  claim if succeeds { 0.0 <= result <= 1.0 }

  if not height.is_finite() { fail BadPlane.bad_height }
  @fraction_between(@whole, height, 0, @levels.size - 1, 0.0, 1.0)
}

// `least` and `most` are the fractions at the first and the last level.
fn Gauge.fraction_between(
  self,
  band: Band,
  height: F64,
  first: Size,
  last: Size,
  least: F64,
  most: F64,
) -> F64 {
  require first <= last < @levels.size
  decreases last - first
  claim if least <= most { least <= result <= most }
  claim if height <= @levels[first] { identical(result, least) }
  claim if height >= @levels[last] and first < last { identical(result, most) }

  if last - first <= 1 {
    (low, high) = (@levels[first], @levels[last])
    slice = band.slice(low, high)
    return fraction_in_slice(slice, height, low, high, least, most, halvings)
  }

  middle = (first + last) / 2
  reached = within(@fraction_at_level(band, middle), least, most)
  if height < @levels[middle] {
    return @fraction_between(@part(band, first, middle), height, first, middle, least, reached)
  }

  @fraction_between(@part(band, middle, last), height, middle, last, reached, most)
}

// Gives each height what `fraction_at` does. They go through the search together, so a level is
// measured once for all the heights that reach it.
internal fn Gauge.fractions_at(self, heights: [F64]) -> List<F64> {
  require heights.all(height => height.is_finite()), heights.is_sorted()
  claim result.size == heights.size
  claim every i in 0..heights.size { identical(result[i], @fraction_at(heights[i])) }

  @fractions_between(@whole, heights, 0, @levels.size - 1, 0.0, 1.0)
}

fn Gauge.fractions_between(
  self,
  band: Band,
  heights: [F64],
  first: Size,
  last: Size,
  least: F64,
  most: F64,
) -> List<F64> {
  require first <= last < @levels.size
  proved require is_in_order(heights)
  decreases last - first
  claim result.size == heights.size
  claim every i in 0..heights.size {
    identical(result[i], @fraction_between(band, heights[i], first, last, least, most))
  }

  if heights.is_empty() { return [] }
  if last - first <= 1 {
    (low, high) = (@levels[first], @levels[last])
    slice = band.slice(low, high)
    return heights.map(height => fraction_in_slice(slice, height, low, high, least, most, halvings))
  }

  middle = (first + last) / 2
  reached = within(@fraction_at_level(band, middle), least, most)
  under = heights.partition_point(height => height < @levels[middle])
  @fractions_between(@part(band, first, middle), heights[..under], first, middle, least, reached)
    + @fractions_between(@part(band, middle, last), heights[under..], middle, last, reached, most)
}

// allow(deep-input): `steps` starts at `halvings`, so this is never deep.
fn fraction_in_slice(
  slice: Slice,
  height: F64,
  low: F64,
  high: F64,
  least: F64,
  most: F64,
  steps: Size,
) -> F64 {
  decreases steps
  claim if least <= most { least <= result <= most }

  if height <= low { return least }
  if height >= high { return most }
  if steps == 0 { return least }
  middle = low + (high - low) / 2.0
  reached = within(slice.fraction_below(middle), least, most)
  if height < middle {
    return fraction_in_slice(slice, height, low, middle, least, reached, steps - 1)
  }

  fraction_in_slice(slice, height, middle, high, reached, most, steps - 1)
}

// These two visit each of the band's open triangles, so they're where a search spends its time.
fn Gauge.fraction_at_level(self, band: Band, at: Size) -> F64 {
  band.slice(@levels[at], @levels[at + 1]).fraction_below(@levels[at])
}

fn Gauge.part(self, band: Band, first: Size, last: Size) -> Band {
  band.part(@levels[first], @levels[last])
}

fn distinct_in_order(heights: [F64]) -> List<F64> {
  require heights.all(height => height.is_finite())
  claim is_in_order(result) and has_no_repeats(result)
  claim every level in result { heights.has(level) }
  claim every height in heights { result.has(height) }

  var levels = heights.sorted_by(height => height)
  levels.dedup()
  levels
}

spec fn is_in_order(levels: [F64]) -> Bool {
  (every level in levels { level.is_finite() }) and every i in 0..levels.size {
    every j in i..levels.size { levels[i] <= levels[j] }
  }
}

// Every level is a vertex's height, and every vertex's height is a level.
pub spec fn has_levels_of(gauge: Gauge, solid: Polyhedron) -> Bool {
  (every level in gauge.levels {
    any vertex in solid.vertices { vertex.dot(gauge.up) == level }
  }) and every vertex in solid.vertices { gauge.levels.has(vertex.dot(gauge.up)) }
}

spec fn has_no_repeats(levels: [F64]) -> Bool {
  every i in 1..levels.size { levels[i - 1] != levels[i] }
}
