// Solves a rising cubic, so that a greater target never gives a lesser answer.
//
// Newton's method and `cbrt` are off by a few units in the last place, in either direction, so they
// don't keep that rule. This narrows the answer down with probes that don't depend on the target,
// as a Gauge does. It then finishes with one step whose every operation keeps numbers in order.

import ./float_order
import ./floats { clamped }

// After a search among this many spans, one step leaves an error of a few units in the last place.
const spans = 65_536

// linear t + square t^2 + cube (t^3 + (t - knee)^3), where the last term only starts at the knee.
// It's meant to rise as t goes from 0 to 1.
pub data Curve { linear: F64, square: F64, cube: F64, knee: F64 }

// Returns the t at which the curve reaches the target.
pub fn Curve.solve(self, target: F64) -> F64 {
  claim 0.0 <= result <= 1.0

  @solve_in(@search(target, 0, spans), target)
}

// Returns the cube root of a number from 0 to 1.
// allow(deep-input): `halvings` limits the depth.
pub fn cube_root(number: F64, halvings: Size = 40) -> F64 {
  decreases halvings
  claim 0.0 <= result <= 1.0

  if number < 0.125 and halvings > 0 { return cube_root(8.0 * number, halvings - 1) / 2.0 }
  (1.0 + cube_past_one.solve(8.0 * number - 1.0)) / 2.0
}

// (1 + t)^3 - 1
const cube_past_one = Curve { linear: 3.0, square: 3.0, cube: 1.0, knee: 1.0 }

fn Curve.at(self, t: F64) -> F64 {
  past = @past_knee(t)
  (@linear * t + t * t * (@square + @cube * t)) + @cube * past * (past * past)
}

// Returns the span that holds the answer, out of `count` that begin with `first`. Three probes take
// hardly longer than one, since the processor works on them together.
// allow(deep-input): `count` starts at `spans`, so this is never deep.
fn Curve.search(self, target: F64, first: Size, count: Size) -> Size {
  require count > 0, first + count <= spans
  decreases count
  claim first <= result < first + count

  quarter = count / 4
  if quarter == 0 { return first }
  @search(target, first + @quarters_passed(target, first, quarter) * quarter, quarter)
}

fn Curve.quarters_passed(self, target: F64, first: Size, quarter: Size) -> Size {
  Int(@at(start_of(first + quarter)) <= target)
    + Int(@at(start_of(first + 2 * quarter)) <= target)
    + Int(@at(start_of(first + 3 * quarter)) <= target)
}

// This is a step of Halley's method, arranged so that the target appears only once.
fn Curve.solve_in(self, span: Size, target: F64) -> F64 {
  require span < spans
  claim start_of(span) <= result <= start_of(span + 1)

  t = start_of(span)
  clamped(t + 1.0 / max(@slope(t) / @shortfall(t, target) + @bend(t), 1.0), t, start_of(span + 1))
}

// The limits on these three are far beyond what changes an answer. They only keep the step from
// dividing by zero or making a NaN.
fn Curve.shortfall(self, t: F64, target: F64) -> F64 { clamped(target - @at(t), 1e-100, 1e100) }

fn Curve.slope(self, t: F64) -> F64 {
  past = @past_knee(t)
  clamped(@linear + 2.0 * @square * t + 3.0 * @cube * (t * t + past * past), 1e-100, 1e100)
}

// Returns half of the second derivative, over the slope.
fn Curve.bend(self, t: F64) -> F64 {
  clamped((@square + 3.0 * @cube * (t + @past_knee(t))) / @slope(t), -1e100, 1e100)
}

fn Curve.past_knee(self, t: F64) -> F64 {
  if t > @knee { t - @knee } else { 0.0 }
}

fn start_of(span: Int) -> F64 { F64(span) / F64(spans) }

pub proof fn solving_keeps_order(curve: Curve, less: F64, more: F64) {
  require less <= more
  claim curve.solve(less) <= curve.solve(more)

  search_keeps_order(curve, less, more, 0, spans)
  (low, high) = (curve.search(less, 0, spans), curve.search(more, 0, spans))
  if low == high {
    last_step_keeps_order(curve, less, more, low)
  } else {
    // Each answer stays in its own span.
    prove start_of(low + 1) <= start_of(high)
  }
}

pub proof fn cube_root_keeps_order(less: F64, more: F64, halvings: Size) {
  require less <= more
  decreases halvings
  claim cube_root(less, halvings) <= cube_root(more, halvings)

  if halvings > 0 { cube_root_keeps_order(8.0 * less, 8.0 * more, halvings - 1) }
  solving_keeps_order(cube_past_one, 8.0 * less - 1.0, 8.0 * more - 1.0)
}

proof fn search_keeps_order(curve: Curve, less: F64, more: F64, first: Size, count: Size) {
  require less <= more, count > 0, first + count <= spans
  decreases count
  claim curve.search(less, first, count) <= curve.search(more, first, count)

  quarter = count / 4
  if quarter > 0 {
    passed = curve.quarters_passed(less, first, quarter)
    search_keeps_order(curve, less, more, first + passed * quarter, quarter)
  }
}

proof fn last_step_keeps_order(curve: Curve, less: F64, more: F64, span: Size) {
  require less <= more, span < spans
  claim curve.solve_in(span, less) <= curve.solve_in(span, more)

  t = start_of(span)
  (low, high) = (curve.shortfall(t, less), curve.shortfall(t, more))
  (slope, bend) = (curve.slope(t), curve.bend(t))
  float_order.of_difference(less, more, curve.at(t))
  float_order.of_divisor(slope, low, high)
  float_order.of_sum(bend, slope / high, slope / low)
  (greater, lesser) = (max(slope / low + bend, 1.0), max(slope / high + bend, 1.0))
  float_order.of_sum(t, 1.0 / greater, 1.0 / lesser)
}
