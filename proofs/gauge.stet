// Why a gauge's searches keep their answers in order, and are exact at the ends.

part of gauge

pub proof fn greater_fraction_never_lowers_the_plane(gauge: Gauge, less: F64, more: F64) {
  require 0.0 <= less <= more <= 1.0
  claim gauge.plane_at(less).height <= gauge.plane_at(more).height

  level_search_keeps_order(gauge, gauge.whole, less, more, 0, gauge.levels.size - 1)
}

proof fn level_search_keeps_order(
  gauge: Gauge,
  band: Band,
  less: F64,
  more: F64,
  first: Size,
  last: Size,
) {
  require less <= more, first <= last < gauge.levels.size
  decreases last - first
  claim gauge.search_levels(band, less, first, last) <= gauge.search_levels(band, more, first, last)

  if last - first <= 1 {
    (low, high) = (gauge.levels[first], gauge.levels[last])
    slice_search_keeps_order(band.slice(low, high), less, more, low, high, halvings)
  } else {
    middle = (first + last) / 2
    level_search_keeps_order(gauge, gauge.part(band, first, middle), less, more, first, middle)
    level_search_keeps_order(gauge, gauge.part(band, middle, last), less, more, middle, last)
  }
}

proof fn slice_search_keeps_order(
  slice: Slice,
  less: F64,
  more: F64,
  low: F64,
  high: F64,
  steps: Size,
) {
  require less <= more, low <= high
  decreases steps
  claim search_slice(slice, less, low, high, steps) <= search_slice(slice, more, low, high, steps)

  middle = low + (high - low) / 2.0
  if steps > 0 and low < middle < high {
    slice_search_keeps_order(slice, less, more, low, middle, steps - 1)
    slice_search_keeps_order(slice, less, more, middle, high, steps - 1)
  }
}

pub proof fn higher_level_never_gives_a_smaller_fraction(gauge: Gauge, lower: F64, higher: F64) {
  require lower.is_finite(), higher.is_finite(), lower <= higher
  claim gauge.fraction_at(lower) <= gauge.fraction_at(higher)

  fractions_keep_order(gauge, gauge.whole, lower, higher, 0, gauge.levels.size - 1, 0.0, 1.0)
}

proof fn fractions_keep_order(
  gauge: Gauge,
  band: Band,
  lower: F64,
  higher: F64,
  first: Size,
  last: Size,
  least: F64,
  most: F64,
) {
  require lower <= higher, first <= last < gauge.levels.size, least <= most
  decreases last - first
  claim gauge.fraction_between(band, lower, first, last, least, most)
    <= gauge.fraction_between(band, higher, first, last, least, most)

  if last - first <= 1 {
    (low, high) = (gauge.levels[first], gauge.levels[last])
    slice = band.slice(low, high)
    slice_fractions_keep_order(slice, lower, higher, low, high, least, most, halvings)
  } else {
    middle = (first + last) / 2
    reached = within(gauge.fraction_at_level(band, middle), least, most)
    (under, over) = (gauge.part(band, first, middle), gauge.part(band, middle, last))
    fractions_keep_order(gauge, under, lower, higher, first, middle, least, reached)
    fractions_keep_order(gauge, over, lower, higher, middle, last, reached, most)
  }
}

proof fn slice_fractions_keep_order(
  slice: Slice,
  lower: F64,
  higher: F64,
  low: F64,
  high: F64,
  least: F64,
  most: F64,
  steps: Size,
) {
  require lower <= higher, least <= most
  decreases steps
  claim fraction_in_slice(slice, lower, low, high, least, most, steps)
    <= fraction_in_slice(slice, higher, low, high, least, most, steps)

  if steps > 0 {
    middle = low + (high - low) / 2.0
    reached = within(slice.fraction_below(middle), least, most)
    slice_fractions_keep_order(slice, lower, higher, low, middle, least, reached, steps - 1)
    slice_fractions_keep_order(slice, lower, higher, middle, high, reached, most, steps - 1)
  }
}

// The `any` only rules out a solid whose vertices all have one height.
pub proof fn ends_are_exact(gauge: Gauge, solid: Polyhedron, height: F64) {
  require has_levels_of(gauge, solid), height.is_finite()
  claim if every vertex in solid.vertices { height <= vertex.dot(gauge.up) } {
    gauge.fraction_at(height) == 0.0
  }

  claim if (every vertex in solid.vertices { height >= vertex.dot(gauge.up) })
      and (any vertex in solid.vertices { height > vertex.dot(gauge.up) }) {
    gauge.fraction_at(height) == 1.0
  }

  prove any vertex in solid.vertices { vertex.dot(gauge.up) == gauge.levels[0] }
  prove any vertex in solid.vertices { vertex.dot(gauge.up) == gauge.levels[gauge.levels.size - 1] }
}
