import random { Rng }
import vectors { vec3 }
import ./geometry { Plane }
import ./model
import ./polyhedron { Polyhedron }
import ./samples
import ./test/meshes

fn in_the_tank(foot: Point, top: Point) -> Dipstick {
  Dipstick.new(Gauge.new(samples.box_tank(), vec3(3.0, 0.0, 4.0)), foot, top)
}

fn in_the_cube(foot: Point, top: Point) -> Dipstick {
  Dipstick.new(Gauge.new(samples.cube(), vec3(0.0, 0.0, 1.0)), foot, top)
}

fn the_stick() -> Dipstick { in_the_tank(vec3(1.0, 0.5, 0.0), vec3(1.0, 0.5, 1.0)) }

fn Contents.fractions(self) -> (F64, F64) { (@least_fraction, @greatest_fraction) }

fn Contents.is_near(self, least: F64, greatest: F64) -> Bool {
  @least_fraction.is_near(least, 1e-15) and @greatest_fraction.is_near(greatest, 1e-15)
}

// Returns a stick's foot and top. They may be on vertices, inside the solid or well outside it.
fn any_ends(solid: Polyhedron, up: Vector, edit rng: Rng) -> (Point, Point) {
  size = geometry.Extent.of(solid.vertices).size
  ends = List
    .filled_by(2, _ => {
      [from, to] = List.filled_by(2, _ => solid.vertices[rng.below(solid.vertices.size)])
        else panic("there are two")
      away = if rng.chance(0.4) { 2.0 * size * rng.float() } else { 0.0 }
      from.mix(to, samples.awkward_fraction(edit rng)) + samples.any_direction(edit rng) * away
    })
    .sorted_by(end => end.dot(up))

  // A stick that's level to within rounding is refused, which has a test of its own.
  is_rising = (ends[1] - ends[0]).dot(up) > 1e-10 * size
  if is_rising { (ends[0], ends[1]) } else { any_ends(solid, up, edit rng) }
}

fn any_stick(solid: Polyhedron, edit rng: Rng) -> Dipstick {
  measured = Gauge.new(solid, samples.awkward_direction(solid, edit rng))
  (foot, top) = any_ends(solid, measured.up, edit rng)
  Dipstick.new(measured, foot, top)
}

test "a reading gives one fraction and volume, or a range of them at either end" {
  (reading, least, greatest) =
    each((0.25, 1.0 / 3.0, 1.0 / 3.0), (0.0, 0.0, 3.0 / 16.0), (1.0, 13.0 / 16.0, 1.0))
  contents = the_stick().contents_at(reading)
  expect contents.is_near(least, greatest)
  expect contents.least_volume.is_near(2.0 * least, 2e-15)
  expect contents.greatest_volume.is_near(2.0 * greatest, 2e-15)
}

test "a reading that's off the stick is refused" {
  reading = each(-0.01, 1.01, -5e-324, 1.0 + 1e-14, F64.nan(), F64.infinity())
  expect the_stick().contents_at(reading) fails :bad_reading
}

test "a fraction gives its reading, or says that the stick is dry or covered" {
  stick = the_stick()
  expect stick.reading_at(0.5) is :wet(half) and half.is_near(0.5, 1e-15)
  expect stick.reading_at(2.0 / 3.0) is :wet(more) and more.is_near(0.75, 1e-15)
  expect [0.0, 0.1].all(fraction => stick.reading_at(fraction) is :dry)
  expect [0.9, 1.0].all(fraction => stick.reading_at(fraction) is :covered)
  expect stick.reading_at(each(1.2, -0.1, F64.nan())) fails :bad_fraction
}

test "a stick that doesn't rise is refused, even if rounding puts its top higher" {
  (a, b) = (vec3(0.0, 0.5, 3.0), vec3(4.0, 0.5, 0.0))
  (foot, top) = each((vec3(2.0, 0.5, 0.0), vec3(0.0, 0.5, 1.0)), (a, a), (a, b), (b, a))
  expect in_the_tank(foot, top) fails :not_rising
}

test "a stick that an F64 can't measure is refused" {
  bad = vec3(each(F64.nan(), F64.infinity()), 0.0, 0.5)
  expect in_the_cube(bad, vec3(0.0, 0.0, 1.0)) fails :bad_end
  expect in_the_cube(Point.zero(), bad) fails :bad_end
  expect in_the_cube(vec3(0.0, 0.0, -1e308), vec3(0.0, 0.0, 1e308)) fails :ends_too_far
  expect in_the_tank(vec3(1.6e308, 0.0, 1.6e308), vec3(1.6e308, 0.0, 1.7e308)) fails :ends_too_far
}

test "a stick may lean, and reach past both ends of the solid" {
  stick = in_the_cube(vec3(0.0, 0.5, -0.4), vec3(1.5, 0.5, 1.6))
  expect stick.length == 2.5
  expect [0.0, 0.25].all(reading => stick.contents_at(reading).fractions() == (0.0, 0.0))
  expect stick.contents_at(1.0).is_near(0.4, 0.4)
  expect [2.0, 2.5].all(reading => stick.contents_at(reading).fractions() == (1.0, 1.0))
  expect stick.reading_at(0.0) is :wet(empty) and empty.is_near(0.5, 1e-15)
  expect stick.reading_at(1.0) is :wet(full) and full.is_near(1.75, 1e-15)
}

test "a stick that's wholly over or under the solid tells nothing" {
  over = in_the_cube(vec3(0.0, 0.0, 2.0), vec3(0.0, 0.0, 3.0))
  expect over.contents_at(0.0).fractions() == (0.0, 1.0)
  expect (over.reading_at(0.99), over.reading_at(1.0)) == (:dry, :wet(0.0))

  under = in_the_cube(vec3(0.0, 0.0, -3.0), vec3(0.0, 0.0, -2.0))
  expect under.contents_at(1.0).fractions() == (0.0, 1.0)
  expect (under.reading_at(0.0), under.reading_at(0.01)) == (:wet(1.0), :covered)
}

test "a reading within rounding of the length counts as the length, from either side" {
  stick = in_the_cube(vec3(0.5, 0.5, 0.1), vec3(0.5, 0.5, 0.3))
  expect stick.length < 0.2
  expect stick.contents_at(each(0.2, stick.length.nextafter(0.0))).is_near(0.3, 1.0)
}

test "the length's rounding grows with the coordinates along the stick, and with no others" {
  high = in_the_cube(vec3(0.5, 0.5, 1e6 + 0.1), vec3(0.5, 0.5, 1e6 + 0.3))
  expect high.contents_at(0.2) == high.contents_at(high.length)

  aside = in_the_cube(vec3(1.7e308, 1.7e308, 0.0), vec3(1.7e308, 1.7e308, 1.0))
  expect aside.contents_at(0.75).is_near(0.75, 0.75)
  expect aside.contents_at(1.01) fails :bad_reading
}

test "a stick that's shorter than its own rounding still has two ends" {
  stick = in_the_cube(vec3(0.5, 0.5, 0.5), vec3(0.5, 0.5, F64(0.5).nextafter(1.0)))
  expect stick.contents_at(0.0).is_near(0.0, 0.5)
  expect stick.contents_at(stick.length).is_near(0.5, 1.0)
  expect stick.table(1e-17).map(row => row.reading) == [0.0, stick.length]
}

test "a sloping round tank holds about 340 liters before a stick near its high end gets wet" {
  (vertices, faces) = meshes.round_tank(256, [1.0, 1.0])
  slope = F64(2).to_radians()
  measured = Gauge.new(Polyhedron.new(vertices, faces), vec3(slope.sin(), 0.0, slope.cos()))
  contents = Dipstick.new(measured, vec3(5.5, 0.0, -1.0), vec3(5.5, 0.0, 1.0)).contents_at(0.0)
  expect contents.least_volume == 0.0 and contents.greatest_volume.is_near(0.34, 0.005)
}

test "a reading gives what's truly below that point of the stick" (seed: u32) {
  var rng = random.new(seed)
  solid = samples.any_solid(edit rng)
  measured = Gauge.new(solid, samples.awkward_direction(solid, edit rng))
  (foot, top) = any_ends(solid, measured.up, edit rng)
  stick = Dipstick.new(measured, foot, top)
  limit = model.rounding_limit(solid)
  for share in [0.0, 0.001 + 0.998 * rng.float(), 1.0] {
    truth = model.fraction_below(solid, samples.plane_through(foot.mix(top, share), measured.up))
    (least, greatest) =
      (if share == 0.0 { 0.0 } else { truth }, if share == 1.0 { 1.0 } else { truth })
    contents = stick.contents_at(share * (top - foot).length())
    expect contents.least_fraction.is_near(least, limit)
    expect contents.greatest_fraction.is_near(greatest, limit)
    expect (contents.least_volume / model.volume(solid)).is_near(least, limit)
    expect (contents.greatest_volume / model.volume(solid)).is_near(greatest, limit)
  }
}

test "a fraction comes back from its reading within tolerance" (seed: u32) {
  var rng = random.new(seed)
  solid = samples.any_solid(edit rng)
  stick = any_stick(solid, edit rng)
  limit = model.rounding_limit(solid)
  for fraction in [stick.foot.fraction, samples.awkward_fraction(edit rng), stick.top.fraction] {
    contents = stick.contents_at(match stick.reading_at(fraction) {
      :dry => 0.0
      :wet(reading) => reading
      :covered => stick.length
    })

    expect contents.least_fraction - limit <= fraction <= contents.greatest_fraction + limit
  }
}

test "the next greater reading never gives a smaller fraction" (seed: u32) {
  var rng = random.new(seed)
  stick = any_stick(samples.any_solid(edit rng), edit rng)
  last_short = max(stick.length - stick.rounding, 0.0) * (1.0 - 1e-15)
  for start in [0.0, stick.length * samples.awkward_fraction(edit rng), last_short] {
    var reading = start
    for _ in 0..15 {
      next = reading.nextafter(stick.length)
      (less, more) = (stick.contents_at(reading), stick.contents_at(next))
      expect less.greatest_fraction <= more.least_fraction or less == more
      reading = next
    }
  }
}

test "the next greater fraction never gives a smaller reading" (seed: u32) {
  var rng = random.new(seed)
  stick = any_stick(samples.any_solid(edit rng), edit rng)
  for start in [stick.foot.fraction, samples.awkward_fraction(edit rng), stick.top.fraction] {
    var fraction = start, last = -1.0
    for _ in 0..5 { fraction = fraction.nextafter(0.0) }
    for _ in 0..15 {
      rank = match stick.reading_at(fraction) {
        :dry => -1.0
        :wet(reading) => reading
        :covered => F64.infinity()
      }

      expect rank >= last
      (fraction, last) = (fraction.nextafter(1.0), rank)
    }
  }
}

test "a table has a row at 0, at each step and at the length" {
  rows = the_stick().table(0.3)
  expect rows.map(row => row.reading.round_to(15)) == [0.0, 0.3, 0.6, 0.9, 1.0]
  expect rows[0].contents.is_near(0.0, 3.0 / 16.0)
  expect rows[4].contents.is_near(13.0 / 16.0, 1.0)
  (at, fraction) = each((1, 11.0 / 30.0), (2, 17.0 / 30.0), (3, 911.0 / 1200.0))
  expect rows[at].contents.is_near(fraction, fraction)
}

test "a step that's as long as the stick, or longer, leaves just the ends" {
  expect the_stick().table(each(1.0, 5.0, F64.max_value())).map(row => row.reading) == [0.0, 1.0]
}

test "a multiple within rounding of the length is the last row" {
  rows = in_the_tank(vec3(1.0, 0.5, 0.0), vec3(1.0, 0.5, 0.9)).table(0.3)
  expect rows.map(row => row.reading) == [0.0, 0.3, 0.6, 0.9]
  expect rows[3].contents.is_near(911.0 / 1200.0, 1.0)
}

test "a stick of whole centimeters has a row for each, wherever it stands" (low: u16, size: u8) {
  (foot, top) = (F64(low) / 100.0, F64(Int(low) + size + 1) / 100.0)
  expect in_the_cube(vec3(0.0, 0.0, foot), vec3(0.0, 0.0, top)).table(0.01).size == Int(size) + 2
}

test "a step that makes no sense, or needs over a million rows, is refused" {
  expect the_stick().table(each(0.0, -0.3, F64.nan(), F64.infinity())) fails :bad_step

  // The first of these needs just one row too many. test/large.stet makes a table of a million.
  expect the_stick().table(each(1e-6, 1e-7, 5e-324)) fails :too_many_rows
}

test "each row has exactly what its reading gives alone" (seed: u32) {
  var rng = random.new(seed)
  stick = any_stick(samples.any_solid(edit rng), edit rng)
  step = stick.length / (F64(1 + rng.below(40)) - if rng.chance(0.5) { rng.float() } else { 0.0 })
  rows = stick.table(step)
  for at, row in rows {
    expect row.reading == if at == rows.size - 1 { stick.length } else { F64(at) * step }
    expect row.contents == stick.contents_at(row.reading)
  }

  expect 0.0 < stick.length - rows[rows.size - 2].reading <= step + 2.0 * stick.rounding
}
