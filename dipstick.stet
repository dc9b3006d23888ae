// Turns the wet length of a straight stick into how full a solid is, and back.

import ./float_order
import ./floats { clamped }
import ./gauge { BadRequest, Gauge }
import ./geometry { Point, Vector }

const max_rows = 1_000_000

pub type Dipstick {
  gauge: Gauge,
  pub readonly length: F64,
  rounding: F64,  // A reading that's this near the length counts as the length.
  foot: End,
  top: End,
  slope: F64,  // The height that's gained along each unit of the stick.
}
  claim @length.is_finite() and @length > 0.0 and @rounding >= 0.0
  claim @slope.is_finite() and @slope > 0.0
  claim @foot.height.is_finite() and @top.height.is_finite() and @foot.height < @top.height
  claim identical(@foot.fraction, @gauge.fraction_at(@foot.height))
  claim identical(@top.fraction, @gauge.fraction_at(@top.height))

// Where one end of a stick is, along the gauge's direction.
data End { height: F64, fraction: F64 }

// What a reading can mean. The least and the greatest are equal, unless it's at an end of the
// stick.
pub data Contents {
  least_fraction: F64,
  greatest_fraction: F64,
  least_volume: F64,
  greatest_volume: F64,
}

pub data Row { reading: F64, contents: Contents }

// `wet` has the length that's wet, from the foot.
pub type Reading = dry | wet(F64) | covered

pub type BadDipstick = bad_end | not_rising | ends_too_far | bad_reading | bad_step | too_many_rows

BadDipstick is Shown {
  fn text(self) -> Text {
    match self {
      :bad_end => "both ends of the dipstick have to be finite"
      :not_rising =>
        "the dipstick's top has to be higher than its foot, along the gauge's direction"
      :ends_too_far => "the dipstick is too long or too far away to measure with an F64"
      :bad_reading => "the reading has to be from 0 to the dipstick's length"
      :bad_step => "the step has to be positive and finite"
      :too_many_rows => "the step is so small that the table would need over a million rows"
    }
  }
}

// The ends are in the solid's coordinates. The stick may lean, and may reach outside the solid.
pub fn Dipstick.new(take gauge: Gauge, foot: Point, top: Point) -> Dipstick fails BadDipstick {
  claim if succeeds { foot.is_finite() and top.is_finite() }
  claim if succeeds { foot.dot(old gauge.up) < top.dot(old gauge.up) }

  if not (foot.is_finite() and top.is_finite()) { fail BadDipstick.bad_end }
  (span, low, high) = (top - foot, foot.dot(gauge.up), top.dot(gauge.up))
  length = geometry.length(span)
  if not (length.is_finite() and (high - low).is_finite()) { fail BadDipstick.ends_too_far }

  along = geometry.unit(span) else fail BadDipstick.not_rising
  slope = (high - low) / length
  if not (low < high and slope > 0.0 and slope.is_finite()) { fail BadDipstick.not_rising }

  // If the gauge leans, rounding alone can put one end of a level stick over the other.
  if span.dot(gauge.up) <= rounding_along(gauge.up, span) { fail BadDipstick.not_rising }
  prove high - low > 0.0
  prove length > 0.0
  prove foot.abs().max(top.abs()).is_finite()
  Dipstick {
    length,
    rounding: rounding_along(along, foot.abs().max(top.abs())),
    foot: End.new(gauge, low),
    top: End.new(gauge, high),
    slope,
    gauge,
  }
}

fn End.new(gauge: Gauge, height: F64) -> End {
  End { height, fraction: gauge.fraction_at(height) catch _ { panic("the height is finite") } }
}

// Returns how far rounding may have changed a distance along a unit vector, if it was worked out
// from coordinates of these sizes. A coordinate that's square to the vector costs nothing.
fn rounding_along(direction: Vector, sizes: Vector) -> F64 {
  claim if geometry.has_unit_parts(direction) and sizes.is_finite() { result >= 0.0 }

  (sizes.abs() * (8.0 * F64.epsilon())).dot(direction.abs())
}

// Returns what the solid may hold when this much of the stick is wet.
pub fn Dipstick.contents_at(self, reading: F64) -> Contents fails BadDipstick {
  claim if 0.0 <= reading <= @length { succeeds }
  claim succeeds == (reading >= 0.0 and reading - @length <= @rounding)
  claim if succeeds {
    0.0 <= result.least_fraction <= result.greatest_fraction <= 1.0
  }

  claim if succeeds and reading == 0.0 { result.least_fraction == 0.0 }
  claim if succeeds and reading == @length { result.greatest_fraction == 1.0 }
  claim if succeeds and reading > 0.0 and @length - reading > @rounding {
    result.least_fraction == result.greatest_fraction
  }

  // The foot is under the top, so their fractions are in order.
  proof gauge.higher_level_never_gives_a_smaller_fraction(@gauge, @foot.height, @top.height)
  if not (reading >= 0.0 and reading - @length <= @rounding) { fail BadDipstick.bad_reading }
  if reading == 0.0 { return @contents(0.0, @foot.fraction) }
  if not @is_short(reading) { return @contents(@top.fraction, 1.0) }
  fraction = @gauge.fraction_at(@height_at(reading)) catch _ { panic("the height is finite") }
  @contents(fraction, fraction)
}

// Returns what the stick shows when the solid holds this fraction.
pub fn Dipstick.reading_at(self, fraction: F64) -> Reading fails BadRequest {
  claim succeeds == (0.0 <= fraction <= 1.0)
  claim if succeeds { (result is :dry) == (fraction < @foot.fraction) }
  claim if succeeds { (result is :covered) == (fraction > @top.fraction) }
  claim if succeeds and result is :wet(reading) { 0.0 <= reading <= @length }

  proof gauge.higher_level_never_gives_a_smaller_fraction(@gauge, @foot.height, @top.height)
  height = @gauge.plane_at(fraction).height
  if fraction < @foot.fraction { return :dry }
  if fraction > @top.fraction { return :covered }

  // The plane can be past an end by a rounding error, or if the stick is wholly over or under the
  // solid.
  :wet(clamped((height - @foot.height) / @slope, 0.0, @length))
}

// Returns a row at 0, one at each multiple of the step that's under the length, and one at the
// length.
pub fn Dipstick.table(self, step: F64) -> List<Row> fails BadDipstick {
  claim if succeeds { 2 <= result.size <= 1_000_000 }
  claim if succeeds {
    result[0].reading == 0.0 and result[result.size - 1].reading == @length
  }

  claim if succeeds {
    every row in result { identical(row.contents, @contents_at(row.reading)) }
  }

  readings = @inner_readings(step)
  fractions = @gauge.fractions_at(readings.map(reading => @height_at(reading)))
  var rows: List<Row> = [Row { reading: 0.0, contents: @contents_at(0.0) }]
  for at, reading in readings {
    invariant every row in rows { 0.0 <= row.reading <= @length }
    invariant every row in rows { identical(row.contents, @contents_at(row.reading)) }

    rows.push(Row { reading, contents: @contents(fractions[at], fractions[at]) })
  }

  rows.push(Row { reading: @length, contents: @contents_at(@length) })
  rows
}

// Returns the readings of the rows that are between a table's first and its last.
fn Dipstick.inner_readings(self, step: F64) -> List<F64> fails BadDipstick {
  claim if succeeds { result.size + 2 <= max_rows }
  claim if succeeds {
    every reading in result { reading > 0.0 and @is_short(reading) }
  }

  if not (step > 0.0 and step.is_finite()) { fail BadDipstick.bad_step }
  count = max_rows.partition_point(i => @is_short(F64(i + 1) * step))
  if count + 2 > max_rows { fail BadDipstick.too_many_rows }
  List.filled_by(count, i => F64(i + 1) * step)
}

// Says whether a reading is under the length by more than rounding.
fn Dipstick.is_short(self, reading: F64) -> Bool { @length - reading > @rounding }

// Rounding mustn't take this over the top, or a reading could give more than the whole length does.
fn Dipstick.height_at(self, reading: F64) -> F64 {
  clamped(@foot.height + reading * @slope, @foot.height, @top.height)
}

fn Dipstick.contents(self, least: F64, greatest: F64) -> Contents {
  Contents {
    least_fraction: least,
    greatest_fraction: greatest,
    least_volume: least * @gauge.volume,
    greatest_volume: greatest * @gauge.volume,
  }
}

pub proof fn greater_reading_never_gives_a_smaller_fraction(stick: Dipstick, less: F64, more: F64) {
  require 0.0 <= less <= more, more - stick.length <= stick.rounding

  spec (low, high) = (stick.contents_at(less), stick.contents_at(more))
  claim low.least_fraction <= high.least_fraction
  claim low.greatest_fraction <= high.greatest_fraction

  float_order.of_difference(less, more, stick.length)
  prove less - stick.length <= more - stick.length
  prove stick.length - more <= stick.length - less
  (under, over) = (stick.height_at(less), stick.height_at(more))
  prove under <= over

  // The foot, the two readings and the top are in order of height, so their fractions are too.
  gauge.higher_level_never_gives_a_smaller_fraction(stick.gauge, stick.foot.height, over)
  gauge.higher_level_never_gives_a_smaller_fraction(stick.gauge, under, over)
  gauge.higher_level_never_gives_a_smaller_fraction(stick.gauge, under, stick.top.height)
}

pub proof fn greater_fraction_never_gives_a_smaller_reading(stick: Dipstick, less: F64, more: F64) {
  require 0.0 <= less <= more <= 1.0
  claim rank(stick.reading_at(less)) <= rank(stick.reading_at(more))

  gauge.greater_fraction_never_lowers_the_plane(stick.gauge, less, more)
  (low, high) = (stick.gauge.plane_at(less).height, stick.gauge.plane_at(more).height)
  prove low - stick.foot.height <= high - stick.foot.height
  prove (low - stick.foot.height) / stick.slope <= (high - stick.foot.height) / stick.slope
}

// Dry is less than any number, and covered is more.
spec fn rank(reading: Reading) -> F64 {
  match reading {
    :dry => -F64.infinity()
    :wet(length) => length
    :covered => F64.infinity()
  }
}
