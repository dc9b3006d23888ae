// Finds the plane that has a given fraction of a solid below it, and the fraction below a height.
//
// Every search is the same bisection. It halves a span of the vertices' heights until one slice is
// left, and then halves a bracket within that slice. Searches differ only in which half they take.
//
// The probes don't depend on what's sought. Two fractions follow the same path until a probe comes
// between them, and then the greater one goes up. That's why a greater fraction never lowers the
// plane, whatever rounding does to the volumes. Newton's method or the cubic formula wouldn't keep
// that rule.
//
// For a height, each probe's fraction is held between those of the probes around it. Simply working
// out the cubic at that height would be as accurate, but rounding could then give a higher level a
// smaller fraction.

part proofs/gauge

import ./floats { clamped }
import ./geometry { Plane, Vector }
import ./polyhedron { Polyhedron }
import ./profile { Band, Slice }

// This leaves less of a slice than an F64 can resolve at the slice's own scale.
const halvings = 56

// A solid that has been measured along one direction, and can then place any number of planes, or
// tell the fraction below any number of heights.
pub type Gauge {
  pub readonly up: Vector,   // Its length is 1.
  pub readonly volume: F64,  // The whole solid's.
  levels: List<F64>,         // The heights of the vertices, in order and without repeats.
  whole: Span,
} where not levels.is_empty()
  claim is_in_order(@levels) and has_no_repeats(@levels)
  claim is_span_of(@levels, @whole) and @whole.first == 0 and @whole.last == @levels.size - 1
  claim identical(@whole.bracket.low.fraction, 0.0) and identical(@whole.bracket.high.fraction, 1.0)

// A height, and the fraction that's below it.
data Probe { height: F64, fraction: F64 }

// The two probes that a search has its answer between.
data Bracket { low: Probe, high: Probe }

// The levels that a search has left, from the first to the last, and the solid between them.
data Span { first: Size, last: Size, bracket: Bracket, band: Band }

pub type BadRequest = bad_direction | bad_fraction

BadRequest is Shown {
  fn text(self) -> Text {
    match self {
      :bad_direction => "the direction has to be finite, and can't be zero"
      :bad_fraction => "the fraction has to be from 0 to 1"
    }
  }
}

pub type BadPlane = bad_normal | bad_height

BadPlane is Shown {
  fn text(self) -> Text {
    match self {
      :bad_normal => "the plane's normal has to be finite, and can't be zero"
      :bad_height => "the height has to be finite"
    }
  }
}

// `direction` points from the filled part to the empty part, and may have any length.
pub fn Gauge.new(solid: Polyhedron, direction: Vector) -> Gauge fails BadRequest {
  claim fails == not geometry.is_direction(direction)

  // Heights are measured along `up`, so "never lowers" would mean nothing if it pointed down.
  claim if succeeds { geometry.keeps_signs(direction, result.up) }
  claim if succeeds { identical(result.volume, solid.volume) }
  claim if succeeds { has_levels_of(result, solid) }

  up = geometry.unit(direction) else fail BadRequest.bad_direction
  heights = solid.vertices.map(vertex => vertex.dot(up))
  levels = distinct_in_order(heights)
  (last, low, high) = (levels.size - 1, levels[0], levels[levels.size - 1])
  bracket = Bracket {
    low: Probe { height: low, fraction: 0.0 },
    high: Probe { height: high, fraction: 1.0 },
  }

  whole = Span { first: 0, last, bracket, band: Band.new(solid, up, heights, low, high) }
  Gauge { up, volume: solid.volume, levels, whole }
}

// Returns the plane that has this fraction of the solid's volume below it.
pub fn Gauge.plane_at(self, fraction: F64) -> Plane fails BadRequest {
  claim succeeds == (0.0 <= fraction <= 1.0)
  claim if succeeds { identical(result.normal, @up) and result.height.is_finite() }

  if not (0.0 <= fraction <= 1.0) { fail BadRequest.bad_fraction }
  Plane { normal: @up, height: @height_at(fraction) }
}

fn Gauge.height_at(self, fraction: F64) -> F64 {
  // Near a pointed end the volume hardly changes, so a search could stop short of it.
  if fraction == 0.0 { return @whole.bracket.low.height }
  if fraction == 1.0 { return @whole.bracket.high.height }
  @height_in(@whole, fraction)
}

// Returns the fraction of the solid's volume that's below a height along `up`.
pub fn Gauge.fraction_at(self, height: F64) -> F64 fails BadPlane {
  claim succeeds == height.is_finite()
  claim if succeeds { 0.0 <= result <= 1.0 }

  if not height.is_finite() { fail BadPlane.bad_height }
  @fraction_in(@whole, height)
}

// Gives each height what `fraction_at` does. They go through the search together, so a level is
// measured once for all the heights that reach it.
internal fn Gauge.fractions_at(self, heights: [F64]) -> List<F64> {
  require heights.all(height => height.is_finite()), heights.is_sorted()
  claim result.size == heights.size
  claim every i in 0..heights.size { identical(result[i], @fraction_at(heights[i])) }

  @fractions_in(@whole, heights)
}

// allow(deep-input): each call halves the span.
fn Gauge.height_in(self, span: Span, fraction: F64) -> F64 {
  proved require is_span_of(@levels, span)
  decreases span.last - span.first
  claim terminates
  claim span.bracket.low.height <= result <= span.bracket.high.height

  if span.is_one_slice() {
    return span.bracket.height_in(span.slice(), fraction, halvings)
  }

  probe = @probe(span)
  if fraction < probe.fraction { return @height_in(span.under(probe), fraction) }
  if fraction > probe.fraction { return @height_in(span.over(probe), fraction) }
  probe.height
}

// allow(deep-input): each call halves the span.
fn Gauge.fraction_in(self, span: Span, height: F64) -> F64 {
  proved require is_span_of(@levels, span)
  decreases span.last - span.first
  claim terminates

  spec low = span.bracket.low
  spec high = span.bracket.high
  claim if low.fraction <= high.fraction { low.fraction <= result <= high.fraction }
  claim if height <= low.height { identical(result, low.fraction) }
  claim if height >= high.height and span.first < span.last { identical(result, high.fraction) }

  if span.is_one_slice() {
    return span.bracket.fraction_in(span.slice(), height, halvings)
  }

  probe = @probe(span)
  if height < probe.height { return @fraction_in(span.under(probe), height) }
  @fraction_in(span.over(probe), height)
}

// allow(deep-input): each call halves the span.
fn Gauge.fractions_in(self, span: Span, heights: [F64]) -> List<F64> {
  proved require is_span_of(@levels, span), is_in_order(heights)
  decreases span.last - span.first
  claim terminates
  claim result.size == heights.size
  claim every i in 0..heights.size { identical(result[i], @fraction_in(span, heights[i])) }

  if heights.is_empty() { return [] }
  if span.is_one_slice() {
    slice = span.slice()
    return heights.map(height => span.bracket.fraction_in(slice, height, halvings))
  }

  probe = @probe(span)
  under = heights.partition_point(height => height < probe.height)
  @fractions_in(span.under(probe), heights[..under])
    + @fractions_in(span.over(probe), heights[under..])
}

// Measures a span's middle level. This and the span's halves visit each of its open triangles, so
// they're where a search spends its time.
fn Gauge.probe(self, span: Span) -> Probe {
  (height, next) = (@levels[span.middle()], @levels[span.middle() + 1])
  Probe { height, fraction: span.band.slice(height, next).fraction_below(height) }
}

fn Span.is_one_slice(self) -> Bool { @last - @first <= 1 }

fn Span.middle(self) -> Size { (@first + @last) / 2 }

fn Span.under(self, probe: Probe) -> Span { @part(@first, @middle(), @bracket.under(probe)) }

fn Span.over(self, probe: Probe) -> Span { @part(@middle(), @last, @bracket.over(probe)) }

fn Span.part(self, first: Size, last: Size, bracket: Bracket) -> Span {
  Span { first, last, bracket, band: @band.part(bracket.low.height, bracket.high.height) }
}

fn Span.slice(self) -> Slice { @band.slice(@bracket.low.height, @bracket.high.height) }

// allow(deep-input): `steps` starts at `halvings`, so this is never deep.
fn Bracket.height_in(self, slice: Slice, fraction: F64, steps: Size) -> F64 {
  decreases steps
  claim if @low.height <= @high.height { @low.height <= result <= @high.height }

  probe = @probe(slice)
  if steps == 0 or not (@low.height < probe.height < @high.height) { return @high.height }
  if fraction < probe.fraction { return @under(probe).height_in(slice, fraction, steps - 1) }
  if fraction > probe.fraction { return @over(probe).height_in(slice, fraction, steps - 1) }
  probe.height
}

// allow(deep-input): `steps` starts at `halvings`, so this is never deep.
fn Bracket.fraction_in(self, slice: Slice, height: F64, steps: Size) -> F64 {
  decreases steps
  claim if @low.fraction <= @high.fraction { @low.fraction <= result <= @high.fraction }

  if height <= @low.height { return @low.fraction }
  if height >= @high.height { return @high.fraction }
  if steps == 0 { return @low.fraction }
  probe = @probe(slice)
  if height < probe.height { return @under(probe).fraction_in(slice, height, steps - 1) }
  @over(probe).fraction_in(slice, height, steps - 1)
}

fn Bracket.probe(self, slice: Slice) -> Probe {
  height = @low.height + (@high.height - @low.height) / 2.0
  Probe { height, fraction: slice.fraction_below(height) }
}

fn Bracket.under(self, probe: Probe) -> Bracket { Bracket { low: @low, high: @held(probe) } }

fn Bracket.over(self, probe: Probe) -> Bracket { Bracket { low: @held(probe), high: @high } }

// Rounding may have put a probe's fraction outside those of the probes around it.
fn Bracket.held(self, probe: Probe) -> Probe {
  Probe { ..probe, fraction: clamped(probe.fraction, @low.fraction, @high.fraction) }
}

fn distinct_in_order(heights: [F64]) -> List<F64> {
  require heights.all(height => height.is_finite())
  claim is_in_order(result) and has_no_repeats(result)
  claim every level in result { heights.has(level) }
  claim every height in heights { result.has(height) }

  var levels = heights.sorted_by(height => height)
  levels.dedup()
  levels
}

spec fn is_span_of(levels: [F64], span: Span) -> Bool {
  span.first <= span.last < levels.size
    and identical(span.bracket.low.height, levels[span.first])
    and identical(span.bracket.high.height, levels[span.last])
}

spec fn is_in_order(levels: [F64]) -> Bool {
  (every level in levels { level.is_finite() }) and every i in 0..levels.size {
    every j in i..levels.size { levels[i] <= levels[j] }
  }
}

// Every level is a vertex's height, and every vertex's height is a level.
pub spec fn has_levels_of(gauge: Gauge, solid: Polyhedron) -> Bool {
  (every level in gauge.levels {
    any vertex in solid.vertices { vertex.dot(gauge.up) == level }
  }) and every vertex in solid.vertices { gauge.levels.has(vertex.dot(gauge.up)) }
}

spec fn has_no_repeats(levels: [F64]) -> Bool {
  every i in 1..levels.size { levels[i - 1] != levels[i] }
}
