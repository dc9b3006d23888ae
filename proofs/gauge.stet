// Why a gauge's searches keep their answers in order, and are exact at the ends.

part of gauge

pub proof fn greater_fraction_never_lowers_the_plane(gauge: Gauge, less: F64, more: F64) {
  require 0.0 <= less <= more <= 1.0
  claim gauge.plane_at(less).height <= gauge.plane_at(more).height

  span_heights_keep_order(gauge, gauge.whole, less, more)
}

proof fn span_heights_keep_order(gauge: Gauge, span: Span, less: F64, more: F64) {
  require less <= more, is_span_of(gauge.levels, span)
  decreases span.last - span.first
  claim gauge.height_in(span, less) <= gauge.height_in(span, more)

  if span.is_one_slice() {
    slice_heights_keep_order(span.bracket, span.slice(), less, more, halvings)
  } else {
    probe = gauge.probe(span)
    span_heights_keep_order(gauge, span.under(probe), less, more)
    span_heights_keep_order(gauge, span.over(probe), less, more)
  }
}

proof fn slice_heights_keep_order(
  bracket: Bracket,
  slice: Slice,
  less: F64,
  more: F64,
  steps: Size,
) {
  require less <= more, bracket.low.height <= bracket.high.height
  decreases steps
  claim bracket.height_in(slice, less, steps) <= bracket.height_in(slice, more, steps)

  probe = bracket.probe(slice)
  if steps > 0 and bracket.low.height < probe.height < bracket.high.height {
    slice_heights_keep_order(bracket.under(probe), slice, less, more, steps - 1)
    slice_heights_keep_order(bracket.over(probe), slice, less, more, steps - 1)
  }
}

pub proof fn higher_level_never_gives_a_smaller_fraction(gauge: Gauge, lower: F64, higher: F64) {
  require lower.is_finite(), higher.is_finite(), lower <= higher
  claim gauge.fraction_at(lower) <= gauge.fraction_at(higher)

  span_fractions_keep_order(gauge, gauge.whole, lower, higher)
}

proof fn span_fractions_keep_order(gauge: Gauge, span: Span, lower: F64, higher: F64) {
  require lower <= higher, is_span_of(gauge.levels, span)
  require span.bracket.low.fraction <= span.bracket.high.fraction
  decreases span.last - span.first
  claim gauge.fraction_in(span, lower) <= gauge.fraction_in(span, higher)

  if span.is_one_slice() {
    slice_fractions_keep_order(span.bracket, span.slice(), lower, higher, halvings)
  } else {
    probe = gauge.probe(span)
    span_fractions_keep_order(gauge, span.under(probe), lower, higher)
    span_fractions_keep_order(gauge, span.over(probe), lower, higher)
  }
}

proof fn slice_fractions_keep_order(
  bracket: Bracket,
  slice: Slice,
  lower: F64,
  higher: F64,
  steps: Size,
) {
  require lower <= higher, bracket.low.fraction <= bracket.high.fraction
  decreases steps
  claim bracket.fraction_in(slice, lower, steps) <= bracket.fraction_in(slice, higher, steps)

  if steps > 0 {
    probe = bracket.probe(slice)
    slice_fractions_keep_order(bracket.under(probe), slice, lower, higher, steps - 1)
    slice_fractions_keep_order(bracket.over(probe), slice, lower, higher, steps - 1)
  }
}

// The `any` only rules out a solid whose vertices all have one height.
pub proof fn ends_are_exact(gauge: Gauge, solid: Polyhedron, height: F64) {
  require has_levels_of(gauge, solid), height.is_finite()
  claim if every vertex in solid.vertices { height <= vertex.dot(gauge.up) } {
    gauge.fraction_at(height) == 0.0
  }

  claim if (every vertex in solid.vertices { height >= vertex.dot(gauge.up) })
      and (any vertex in solid.vertices { height > vertex.dot(gauge.up) }) {
    gauge.fraction_at(height) == 1.0
  }

  prove any vertex in solid.vertices { vertex.dot(gauge.up) == gauge.levels[0] }
  prove any vertex in solid.vertices { vertex.dot(gauge.up) == gauge.levels[gauge.levels.size - 1] }
}
